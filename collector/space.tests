import ./budget { Options }

// Ten blocks of 16 words.
fn small_space() -> Space {
  options = Options { block_bytes: 64, notes_bytes: 0, root_count: 0, mark_stack_size: 0 }
  Space.new(Budget.new(1024 + 10 * (64 + 60), options))
}

fn Space.words_of(self, address: Int) -> List<u32> {
  size = 1 + @ref_count(address) + @payload_words(address)
  List.filled_by(size, offset => @words[@address_in(address, offset)])
}

fn Space.used_by_block(self) -> List<Int> {
  List.filled_by(10, block => @end_of(block) - @start_of(block))
}

test "a large object is blank, whichever block its references end in" {
  var space = small_space()
  space.words.fill(0xdead)
  ref_count = each(0, 14, 15, 16, 31, 40)
  address = space.place_large(u32(ref_count), u32(40 - ref_count))
  blank = List.filled(ref_count, null) + List.filled(40 - ref_count, u32(0))
  expect space.words_of(address) == [object.large_header] + blank
  expect space.used_by_block() == [16, 16, 9, 0, 0, 0, 0, 0, 0, 0] and space.free_count == 7
}

test "a sweep releases the unmarked large objects, and leaves the rest as they were" {
  var space = small_space()
  _ = space.place_large(0, 16)
  _ = space.place_blank(0, 4)
  live = space.place_large(3, 30)
  _ = space.place_large(40, 0)
  for offset in 4..34 {
    at = space.address_in(live, offset)
    space.words[at] = u32(offset)
  }

  before = space.words_of(live)
  space.words[live] |= marked
  expect space.sweep_large() == 34
  expect space.used_by_block() == [0, 0, 5, 16, 16, 2, 0, 0, 0, 0] and space.free_count == 6

  // This takes every free block, from both sides of the survivors.
  _ = space.place_large(0, 95)
  expect space.words_of(live) == before and space.free_count == 0
}
