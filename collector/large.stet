// Objects that are larger than a block. Each has whole blocks to itself, and never moves.

part of space

// How many blocks an object of `size` words takes.
pub fn Space.blocks_for(self, size: Int) -> Int {
  claim result == blocks_for(@layout.shift, size)
  claim (result - 1) * @block_words < size <= result * @block_words

  @block_of(size - 1) + 1
}

// The range of addresses that hold references, in the block at this place in the directory.
pub fn Space.slots_in_piece(self, place: Int) -> (Int, Int) {
  spec block = @directory.piece(place).block
  claim if @is_valid() {
    @layout.start_of(block) <= result.0 <= result.1 <= @layout.start_of(block) + @block_words
      and every at in 0..@layout.size() {
        (result.0 <= at < result.1) == (@layout.block_of(at) == block and @layout.is_slot(at))
      }
  }

  piece = @directory.pieces()[place]
  entry = @directory.entries[piece.head]
  start = @start_of(piece.block)
  slots_end = 1 + Int(entry.ref_count) - @start_of(place - entry.first)
  (start + Int(piece.block == piece.head), start + slots_end.clamp(0, @block_words))
}

// Places a large object whose references are null and whose payload is zeros. Any free blocks will
// do, and the open one stays open.
pub fn Space.place_large(edit self, ref_count: u32, payload_words: u32) -> u32 {
  spec words = 1 + ref_count + payload_words
  spec sound = (old self).is_valid() and words > old @block_words
  claim @free_count == old @free_count - blocks_for(@layout.shift, words)
  claim if sound {
    added = Object { address: result, ref_count, size: words, is_large: true }
    @is_valid()
      and @image().has_added((old self).image(), added)
      and @has_no_new_handed_over(old self)
  }

  size = object.size_for(ref_count, payload_words)
  head = @free[@free_count - 1]
  spec added = Object { address: @layout.start_of(head), ref_count, size, is_large: true }
  for number in 0..@blocks_for(size) {
    invariant @free_count == old @free_count - number and @free == old @free
    invariant if sound {
      @has_pieces(old self, added, number) and @has_blanks(old self, added)
    }

    spec earlier = self
    @add_piece(head, ref_count, payload_words, number)
    proof if sound { blanks_go_on(old self, earlier, self, added, number) }
  }

  @words[@start_of(head)] = object.large_header
  u32(@start_of(head))
}

// Gives a new large object its block with this number, and blanks its words there.
fn Space.add_piece(edit self, head: u32, ref_count: u32, payload_words: u32, number: Int) {
  spec owner = Object {
    address: (old @layout).start_of(head),
    ref_count,
    size: 1 + ref_count + payload_words,
    is_large: true,
  }

  spec portion = Portion { owner, number }
  claim @free_count == old @free_count - 1 and @free == old @free
  claim if (old self).can_add(portion) { @has_added(old self, portion) }

  @free_count -= 1
  block = @free[@free_count]
  @directory.add(Piece { block, head }, ref_count, payload_words)
  @layout = proof_only(@layout.with_portion(block, portion))
  proof if (old self).can_add(portion) {
    piece_is_listed(old @directory, @directory, old @layout, @layout, Piece { block, head })
  }

  (start, before) = (@start_of(block), @start_of(number))
  used = min(@block_words, object.size_for(ref_count, payload_words) - before)
  @used_words[block] = u32(used)
  for at in start..start + used {
    @words[at] = if before + at - start <= ref_count { null } else { 0 }
  }
}

// Releases the large objects that aren't marked, and unmarks the rest. Returns the words in those.
pub fn Space.sweep_large(edit self) -> Int {
  claim @free_count >= old @free_count
  claim if (old self).is_valid() { @has_swept(old self) }

  @release_unmarked()
  @unmark_large()
}

fn Space.release_unmarked(edit self) {
  spec sound = (old self).is_valid()
  claim @free_count >= old @free_count
  claim if sound {
    @is_valid() and (old self).has_left(@layout, old @directory.count)
  }

  for place in 0..@directory.count {
    invariant if sound { @has_tables() and (old self).has_left(@layout, place) }

    piece = @directory.pieces()[place]
    if not object.has(@words[@start_of(piece.head)], marked) { @release(piece.block) }
  }

  proof if sound { whole_objects_are_released(old self, @layout) }
  spec change = Dropping {
    shift: @block_shift,
    before: (old @layout).portions,
    after: @layout.portions,
  }

  @directory.drop_empty(@used_words, proof_only(change))
}

fn Space.unmark_large(edit self) -> Int {
  claim if @is_valid() { @has_unmarked(old @words, @directory.count) }

  var live_words = 0
  for place, piece in @directory.pieces() {
    invariant if @is_valid() { @has_unmarked(old @words, place) }

    live_words += @used_words[piece.block]
    if piece.block == piece.head { @words[@start_of(piece.head)] = object.large_header }
  }

  live_words
}
