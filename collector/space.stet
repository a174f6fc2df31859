// The simulated memory, which is cut into blocks of one size. Objects are packed into one block
// after another, and never span two, unless they're larger than a block.

part large, proofs/space, proofs/large

import ./budget { Budget, Shift, word_bytes }
import ./directory { Directory, Dropping, Entry, Piece, piece_is_listed }
import ./object { marked, null }
import ./resident
import ../promises/image { Image }
import ../promises/layout {
  Block, Layout, Object, Portion, blocks_for, no_object, no_portion, offset_in_portion,
  offsets_are_in_object, block_at, start_at, turn_at, word_at, words_per_block,
}
import ../promises/packing { Left, after_object }

// How far ahead a walk through a block prefetches.
const lookahead_words = 512

// The memory that's left to place objects in: whole blocks, and words at the end of the open one.
pub data Spare { blocks: Size, room: Size }

pub spec fn Spare.left(self) -> Left { Left { blocks: @blocks, room: @room } }

// A place among the filled blocks: which of them, and how many words into it.
pub data Position { index: Size = 0, offset: Size = 0 }

pub spec fn Position.turn(self) -> Int { turn_at(@index, @offset) }

pub type Space {
  pub words: List<u32>,
  pub readonly block_words: Size,
  block_shift: Shift,
  // The first `filled_count` are the blocks that objects were put in, oldest first.
  filled: List<u32>,
  filled_count: Size = 0,
  // The first `free_count` are a stack of the empty blocks.
  free: List<u32>,
  pub readonly free_count: Size,
  // How many words of each block are used. The open block's entry is written when it's closed.
  used_words: List<u32>,
  pub readonly directory: Directory,
  // Where the next object goes in the open block, and where that block ends. Both are 0 if no block
  // is open.
  top: Size = 0,
  end: Size = 0,
  pub readonly layout: ProofOnly<Layout>,
  // The heap as the latest collection found it.
  pub readonly original: ProofOnly<Image>,
}
  claim @top <= @end
  claim @layout.shift == @block_shift and @block_words == words_per_block(@block_shift)

pub spec fn Space.is_valid(self) -> Bool {
  @layout.is_valid() and @has_tables() and @directory.lists(@layout.shift, @layout.portions)
}

// The tables of blocks agree with the layout, so the free blocks are just those with no objects.
spec fn Space.has_tables(self) -> Bool {
  count = @layout.blocks.size
  @words.size == @layout.size()
    and @used_words.size == count
    and @filled.size <= null
    and @filled_count <= @filled.size
    and @free_count <= @free.size
    and (every i in 0..@free_count { @free[i] < count and @layout.block(@free[i]).used_words == 0 })
    and (every i in 0..@free_count {
      every j in 0..i { @free[i] != @free[j] }
    })
    and has_every_empty_block(@free, @free_count, @layout)
    and (every i in 0..@filled_count { @layout.block(@filled[i]).index == i })
    and (every block in 0..count {
      (index, used) = (@layout.block(block).index, @layout.block(block).used_words)
      (index < 0 or (index < @filled_count and @filled[index] == block and used > 0))
        and (used == @used_words[block] or (index >= 0 and index == @filled_count - 1))
    })
    and if @filled_count == 0 {
      @end == 0
    } else {
      open = @filled[@filled_count - 1]
      @top == @layout.end_of(open) and @end == @layout.start_of(open) + @block_words
    }
}

spec fn has_every_empty_block(free: [u32], free_count: Int, layout: Layout) -> Bool {
  opaque
  every block in 0..layout.blocks.size {
    layout.block(block).used_words > 0 or any i, each in free { i < free_count and each == block }
  }
}

pub fn Space.new(budget: Budget) -> Space {
  claim result.is_valid() and result.free_count == budget.block_count
  claim result.words.size * word_bytes == budget.block_count * budget.block_bytes
  claim result.layout == Layout.empty(result.layout.shift, budget.block_count)

  count = budget.block_count
  block_words = budget.block_bytes / word_bytes
  block_shift: Shift = block_words.trailing_zeros()
  free = resident.filled_by(count, i => u32(count - 1 - i))
  prove every block in 0..count {
    any i, each in free { i < count and each == block }
  } by {
    prove free[count - 1 - block] == block
  }

  // Fields are made in the order that they're written here, so keep `words` after the tables. A
  // table that's made after so large an array may be rounded up to a huge page of 2 MiB.
  Space {
    block_words,
    block_shift,
    filled: resident.filled(count, u32(0)),
    free,
    free_count: count,
    used_words: resident.filled(count, u32(0)),
    directory: Directory.new(count),
    words: resident.filled(count * block_words, u32(0)),
    layout: proof_only(Layout.empty(block_shift, count)),
    original: proof_only(Image { layout: Layout.empty(block_shift, 0), words: [], roots: [] }),
  }
}

pub fn Space.block_of(self, address: Int) -> Int {
  claim result == @layout.block_of(address)

  address >> @block_shift
}

pub fn Space.start_of(self, block: Int) -> Int {
  claim result == @layout.start_of(block)

  block << @block_shift
}

// The address just past a block's last object. For a free block, that's its start.
pub fn Space.end_of(self, block: Int) -> Int {
  claim if @is_valid() and 0 <= block < @layout.blocks.size { result == @layout.end_of(block) }

  if @start_of(block + 1) == @end { @top } else { @start_of(block) + @used_words[block] }
}

// Reads a header for a loop that walks through a block. Each step of such a walk waits for the last
// one's size, so the memory further on is fetched meanwhile.
pub inline fn Space.header_in_walk(self, address: Int) -> u32 {
  @words.prefetch(address + lookahead_words)
  @words[address]
}

// There's an object here, and its header hasn't been overwritten by the address of a copy.
pub spec fn Space.has_object_at(self, address: Int) -> Bool {
  @layout.is_object(address) and @layout.owner(address).has_header(word_at(@words, address))
}

pub inline fn Space.ref_count(self, address: Int) -> Int {
  claim if @is_valid() and @has_object_at(address) { result == @layout.owner(address).ref_count }

  header = @words[address]
  if object.is_large(header) { @entry(address).ref_count } else { object.ref_count(header) }
}

pub inline fn Space.payload_words(self, address: Int) -> Int {
  claim if @is_valid() and @has_object_at(address) {
    1 + @layout.owner(address).ref_count + result == @layout.owner(address).size
  }

  header = @words[address]
  if object.is_large(header) { @entry(address).payload_words } else { object.payload_words(header) }
}

// Where one of an object's words is, counting from its header.
pub inline fn Space.address_in(self, address: Int, offset: Int) -> Int {
  claim result == @locate(address, offset)
  claim if @is_valid() and @has_object_at(address) and 0 <= offset < @layout.owner(address).size {
    @layout.has_word_at(address, offset, result)
  }

  proof if @is_valid() and @has_object_at(address) and 0 <= offset < @layout.owner(address).size {
    word_is_located(self, address, offset)
  }

  if not object.is_large(@words[address]) { return address + offset }
  number = @block_of(offset)
  @start_of(@directory.block(@block_of(address), number)) + offset - @start_of(number)
}

// What `address_in` returns, for any heap.
pub spec fn Space.locate(self, address: Int, offset: Int) -> Int {
  if not object.is_large(word_at(@words, address)) { return address + offset }
  number = @layout.block_of(offset)
  block = @directory.piece(@directory.entry(@layout.block_of(address)).first + number).block
  @layout.start_of(block) + offset - @layout.start_of(number)
}

// A large object's counts are here, since its header has no room for them.
fn Space.entry(self, address: Int) -> Entry { @directory.entries[@block_of(address)] }

pub fn Space.filled_blocks(self) -> [u32] { @filled[..@filled_count] }

pub spec fn Space.is_free(self, block: Int) -> Bool {
  any i, each in @free { i < @free_count and each == block }
}

// How many words are left in the open block.
pub fn Space.room(self) -> Int { @end - @top }

pub fn Space.spare(self) -> Spare {
  claim result.left() == @left()

  Spare { blocks: @free_count, room: @room() }
}

pub spec fn Space.left(self) -> Left { Left { blocks: @free_count, room: @end - @top } }

pub spec fn Space.can_place(self, size: Int) -> Bool { size <= @end - @top or @free_count > 0 }

pub spec fn Space.next_turn(self) -> Int {
  if @filled_count == 0 { 0 } else { turn_at(@filled_count - 1, @block_words - (@end - @top)) }
}

// Every object that's placed from now on comes at or after this position.
pub fn Space.position(self) -> Position {
  claim if @is_valid() {
    result.turn() == @next_turn() and result.index <= null and result.offset <= @block_words
  }

  claim if @is_valid() {
    every at in 0..@layout.size() {
      if @layout.is_used(at) { @layout.turn(at) < result.turn() }
    }
  }

  block = @filled_blocks().last() else return Position {}
  Position { index: @filled_count - 1, offset: @top - @start_of(block) }
}

// Returns the address for an object of `size` words. It takes a free block if the open one is too
// full, so the caller has to know that there is one. For the proofs, `from` is the address of the
// object that this is a copy of, or -1.
inline fn Space.place(
  edit self,
  size: Int,
  ref_count: ProofOnly<Int>,
  from: ProofOnly<Int>,
) -> Int {
  require 1 <= size <= @block_words
  proved require @can_place(size)
  claim @left() == after_object((old self).left(), size, @block_words)

  claim if (old self).is_valid() and 0 <= ref_count < size {
    @has_placed(old self, Object { address: result, ref_count, size }, (old @layout).origin(from))
  }

  if size > @room() { @open_block() }
  @layout = proof_only(
    @layout.with_object(
      Object { address: @top, ref_count, size },
      @layout.origin(from),
      @filled_count - 1,
    )
  )
  @top += size
  @top - size
}

// One object has been added, after all the others, in the open block or in one that was free.
pub spec fn Space.has_placed(self, before: Space, added: Object, origin: Int) -> Bool {
  block = @layout.block_of(added.address)
  (was, index) = (before.layout.block(block), @layout.block(block).index)
  @is_valid()
    and before.layout.has_room_for(added)
    and @layout == before.layout.with_object(added, origin, index)
    and index >= 0
    and (was.used_words == 0 or was.index == index)
    and before.next_turn() <= @layout.turn(added.address) <= @next_turn()
}

// Places an object whose references are null and whose payload is zeros.
pub fn Space.place_blank(edit self, ref_count: Size, payload_words: Size) -> u32 {
  proved require @can_place(1 + ref_count + payload_words)

  spec added = Object { address: result, ref_count, size: 1 + ref_count + payload_words }
  claim @left() == after_object((old self).left(), added.size, @block_words)
  claim if (old self).is_valid() { @has_placed(old self, added, -1) }
  claim every at, word in @words {
    word
      == if at < result or at >= added.end() {
        (old @words)[at]
      } else if at == result {
        object.header(ref_count, payload_words)
      } else if at <= result + ref_count {
        null
      } else {
        0
      }
  }

  size = object.size_for(ref_count, payload_words)
  address = @place(size, proof_only(ref_count), proof_only(-1))
  edit words = @words[address..address + size]
  words[0] = object.header(ref_count, payload_words)
  for i in 1..size {
    words[i] = if i <= ref_count { null } else { 0 }
  }

  u32(address)
}

// Copies the object that has this header, without its mark, and overwrites the header with the
// address of the copy.
pub inline fn Space.move_object(edit self, from: Int, header: u32) {
  proved require @can_place(object.size(header))
  claim @left() == after_object((old self).left(), object.size(header), @block_words)
  claim if (old self).is_valid()
      and (old @layout).is_small_object(from)
      and (old @layout).owner(from).has_header(header) {
    @has_moved(old self, from, header)
  }

  size = object.size(header)
  to = @place(size, proof_only(object.ref_count(header)), proof_only(from))
  @words.copy_items(from, to, size)
  @words[to] = header & ~marked
  @words[from] = u32(to)
}

pub spec fn Space.has_moved(self, before: Space, from: Int, header: u32) -> Bool {
  to = word_at(@words, from)
  added = Object { ..before.layout.owner(from), address: to }
  @has_placed(before, added, before.layout.origin(from))
    and word_at(@words, to) == header & ~marked
    and every at in 0..@words.size {
      if at != from and at != to {
        word_at(@words, at)
          == word_at(before.words, if to < at < added.end() { from + at - to } else { at })
      }
    }
}

// Hands the filled blocks over to a collection, which has to release each of them. The next object
// is placed in a fresh block.
pub fn Space.begin_evacuation(edit self, roots: ProofOnly<List<u32>>) {
  claim @original == Image { layout: old @layout, words: @words, roots }
  claim @layout == (old @layout).handed_over()
  claim if (old self).is_valid() { @is_valid() }

  @close_block()
  @filled_count = 0
  @original = proof_only(Image { layout: @layout, words: @words, roots })
  @layout = proof_only(@layout.handed_over())
}

pub fn Space.release(edit self, block: u32) {
  require @used_words[block] > 0
  claim @layout == (old @layout).without_block(block)
  claim if (old self).is_valid() and (old @layout).is_handed_over(block) { @is_valid() }
  claim if (old self).has_tables() and (old @layout).block(block).index < 0 { @has_tables() }

  @used_words[block] = 0
  @free[@free_count] = block
  @free_count += 1
  @layout = proof_only(@layout.without_block(block))
}

fn Space.open_block(edit self) {
  require @free_count > 0

  @close_block()
  @free_count -= 1
  block = @free[@free_count]
  @filled[@filled_count] = block
  @filled_count += 1
  @top = @start_of(block)
  @end = @top + @block_words
}

fn Space.close_block(edit self) {
  if @filled_blocks().last() is some(block) { @used_words[block] = u32(@top - @start_of(block)) }
  @top = 0
  @end = 0
}
