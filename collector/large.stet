// Objects that are larger than a block. Each has whole blocks to itself, and never moves.

part of space

// How many blocks an object of `size` words takes.
pub fn Space.blocks_for(self, size: Int) -> Int { @block_of(size - 1) + 1 }

pub inline fn Space.ref_count(self, address: Int) -> Int {
  header = @words[address]
  if object.is_large(header) { @entry(address).ref_count } else { object.ref_count(header) }
}

pub inline fn Space.payload_words(self, address: Int) -> Int {
  header = @words[address]
  if object.is_large(header) { @entry(address).payload_words } else { object.payload_words(header) }
}

// Where one of an object's words is, counting from its header.
pub inline fn Space.address_in(self, address: Int, offset: Int) -> Int {
  if not object.is_large(@words[address]) { return address + offset }
  number = @block_of(offset)
  @start_of(@directory.block(@block_of(address), number)) + offset - @start_of(number)
}

fn Space.entry(self, address: Int) -> Entry { @directory.entries[@block_of(address)] }

// The range of addresses that hold references, in the block at this place in the directory.
pub fn Space.slots_in_piece(self, place: Int) -> (Int, Int) {
  piece = @directory.pieces()[place]
  entry = @directory.entries[piece.head]
  start = @start_of(piece.block)
  slots_end = 1 + Int(entry.ref_count) - @start_of(place - entry.first)
  (start + Int(piece.block == piece.head), start + slots_end.clamp(0, @block_words))
}

// Places a large object whose references are null and whose payload is zeros. Any free blocks will
// do, and the open one stays open.
pub fn Space.place_large(edit self, ref_count: u32, payload_words: u32) -> u32 {
  size = 1 + Int(ref_count) + payload_words
  head = @free[@free_count - 1]
  for number in 0..@blocks_for(size) {
    @free_count -= 1
    block = @free[@free_count]
    @directory.add(Piece { block, head }, ref_count, payload_words)

    (start, before) = (@start_of(block), @start_of(number))
    used = min(@block_words, size - before)
    @used_words[block] = u32(used)
    for i, edit word in @words[start..start + used] {
      word = if before + i <= ref_count { null } else { 0 }
    }
  }

  @words[@start_of(head)] = object.large_header
  u32(@start_of(head))
}

// Releases the large objects that aren't marked, and unmarks the rest. Returns the words in those.
pub fn Space.sweep_large(edit self) -> Int {
  for place in 0..@directory.count {
    piece = @directory.pieces()[place]
    if not object.has(@words[@start_of(piece.head)], marked) { @release(piece.block) }
  }

  @directory.drop_empty(
    @used_words,
    proof_only(
      Dropping { shift: @block_shift, before: (old @layout).portions, after: @layout.portions }
    ),
  )

  var live_words = 0
  for piece in @directory.pieces() {
    live_words += @used_words[piece.block]
    if piece.block == piece.head { @words[@start_of(piece.head)] = object.large_header }
  }

  live_words
}
