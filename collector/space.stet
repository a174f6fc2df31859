// The simulated memory, which is cut into blocks of one size. Objects are packed into one block
// after another, and never span two.

import ./budget { Budget, word_bytes }
import ./object { null }
import ./packing { Left, after_object }

// How far ahead a walk through a block prefetches.
const lookahead_words = 512

type Shift = Int where 0 <= it <= 15

// The memory that's left to place objects in: whole blocks, and words at the end of the open one.
pub data Spare { blocks: Size, room: Size }

pub spec fn Spare.left(self) -> Left { Left { blocks: @blocks, room: @room } }

// A place among the filled blocks: which of them, and how many words into it.
pub data Position { index: Size = 0, offset: Size = 0 }

pub type Space {
  pub words: List<u32>,
  pub readonly block_words: Size,
  block_shift: Shift,
  // The first `filled_count` are the blocks that objects were put in, oldest first.
  filled: List<u32>,
  filled_count: Size = 0,
  // The first `free_count` are a stack of the empty blocks.
  free: List<u32>,
  pub readonly free_count: Size,
  // How many words of each block are used. The open block's entry is written when it's closed.
  used_words: List<u32>,
  // Where the next object goes in the open block, and where that block ends. Both are 0 if no block
  // is open.
  top: Size = 0,
  end: Size = 0,
}
  claim @top <= @end

pub fn Space.new(budget: Budget) -> Space {
  count = budget.block_count
  block_words = budget.block_bytes / word_bytes
  Space {
    words: List.filled(count * block_words, u32(0)),
    block_words,
    block_shift: block_words.trailing_zeros(),
    filled: List.filled(count, u32(0)),
    free: List.filled_by(count, i => u32(count - 1 - i)),
    free_count: count,
    used_words: List.filled(count, u32(0)),
  }
}

pub fn Space.block_of(self, address: Int) -> Int { address >> @block_shift }

pub fn Space.start_of(self, block: Int) -> Int { block << @block_shift }

// The address just past a block's last object. For a free block, that's its start.
pub fn Space.end_of(self, block: Int) -> Int {
  if @start_of(block + 1) == @end { @top } else { @start_of(block) + @used_words[block] }
}

// Reads a header for a loop that walks through a block. Each step of such a walk waits for the last
// one's size, so the memory further on is fetched meanwhile.
pub inline fn Space.header_in_walk(self, address: Int) -> u32 {
  @words.prefetch(address + lookahead_words)
  @words[address]
}

pub fn Space.filled_blocks(self) -> [u32] { @filled[..@filled_count] }

// How many words are left in the open block.
pub fn Space.room(self) -> Int { @end - @top }

pub fn Space.spare(self) -> Spare {
  claim result.left() == @left()

  Spare { blocks: @free_count, room: @room() }
}

pub spec fn Space.left(self) -> Left { Left { blocks: @free_count, room: @end - @top } }

pub spec fn Space.can_place(self, size: Int) -> Bool { size <= @end - @top or @free_count > 0 }

// Every object that's placed from now on comes at or after this position.
pub fn Space.position(self) -> Position {
  block = @filled_blocks().last() else return Position {}
  Position { index: @filled_count - 1, offset: @top - @start_of(block) }
}

// Returns the address for an object of `size` words. It takes a free block if the open one is too
// full, so the caller has to know that there is one.
pub inline fn Space.place(edit self, size: Int) -> Int {
  require 1 <= size <= @block_words
  proved require @can_place(size)
  claim @left() == after_object((old self).left(), size, @block_words)

  if size > @room() { @open_block() }
  @top += size
  @top - size
}

// Places an object whose references are null and whose payload is zeros.
pub fn Space.place_blank(edit self, ref_count: Size, payload_words: Size) -> u32 {
  proved require @can_place(1 + ref_count + payload_words)

  size = 1 + ref_count + payload_words
  address = @place(size)
  edit words = @words[address..address + size]
  words[0] = object.header(ref_count, payload_words)
  for i in 1..size {
    words[i] = if i <= ref_count { null } else { 0 }
  }

  u32(address)
}

// Hands the filled blocks over to a collection, which has to release each of them. The next object
// is placed in a fresh block.
pub fn Space.begin_evacuation(edit self) {
  @close_block()
  @filled_count = 0
}

pub fn Space.release(edit self, block: u32) {
  require @used_words[block] > 0

  @used_words[block] = 0
  @free[@free_count] = block
  @free_count += 1
}

fn Space.open_block(edit self) {
  require @free_count > 0

  @close_block()
  @free_count -= 1
  block = @free[@free_count]
  @filled[@filled_count] = block
  @filled_count += 1
  @top = @start_of(block)
  @end = @top + @block_words
}

fn Space.close_block(edit self) {
  if @filled_blocks().last() is some(block) { @used_words[block] = u32(@top - @start_of(block)) }
  @top = 0
  @end = 0
}
