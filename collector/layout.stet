// Where the objects are. The heap's words don't show that, since a payload can look like a header,
// so Space keeps this record for proofs. None of it is built.

import ./object { null }

pub type Shift = Int where 0 <= it <= 15

// These two are opaque so that proofs needn't reason about a shift by a variable.
pub spec fn block_at(shift: Shift, address: Int) -> Int {
  opaque
  address >> shift
}

pub spec fn start_at(shift: Shift, block: Int) -> Int {
  opaque
  block << shift
}

pub spec fn words_per_block(shift: Shift) -> Int {
  opaque

  claim 1 <= result <= 1 << 15

  1 << shift
}

pub proof fn blocks_are_ranges(shift: Shift, address: Int, block: Int) {
  about block_at(shift, address), start_at(shift, block)
  claim (block_at(shift, address) < block) == (address < start_at(shift, block))
  claim (block_at(shift, address) <= block)
    == (address < start_at(shift, block) + words_per_block(shift))
}

pub proof fn blocks_begin_at_zero(shift: Shift, address: Int) {
  about block_at(shift, address)
  claim (block_at(shift, address) >= 0) == (address >= 0)
}

pub proof fn start_is_in_block(shift: Shift, block: Int) {
  about start_at(shift, block)
  claim block_at(shift, start_at(shift, block)) == block
}

pub spec data Object { address: Int, ref_count: Int, size: Int }

pub spec fn Object.end(self) -> Int { @address + @size }

pub spec fn Object.has_header(self, header: u32) -> Bool {
  object.size(header) == @size and object.ref_count(header) == @ref_count
}

pub spec fn word_at(words: [u32], address: Int) -> u32 {
  if 0 <= address < words.size { words[address] } else { 0 }
}

pub spec fn no_object() -> Object { Object { address: -1, ref_count: 0, size: 0 } }

// `index` is the block's place among the filled ones, or -1 if it's free or is being evacuated.
pub spec data Block { used_words: Int = 0, index: Int = -1 }

pub spec data Layout {
  shift: Shift,
  blocks: List<Block>,
  // The object that each word is part of.
  owners: List<Object>,
  // Where each object was when the latest collection began, by its address now.
  origins: List<Int>,
}

pub spec fn Layout.size(self) -> Int { @owners.size }

pub spec fn Layout.owner(self, address: Int) -> Object {
  if 0 <= address < @owners.size { @owners[address] } else { no_object() }
}

pub spec fn Layout.origin(self, address: Int) -> Int {
  if 0 <= address < @origins.size { @origins[address] } else { address }
}

pub spec fn Layout.block(self, block: Int) -> Block {
  if 0 <= block < @blocks.size { @blocks[block] } else { Block {} }
}

pub spec fn Layout.is_used(self, address: Int) -> Bool { @owner(address).size > 0 }

pub spec fn Layout.is_object(self, address: Int) -> Bool {
  @is_used(address) and @owner(address).address == address
}

// Whether a word holds one of its object's references.
pub spec fn Layout.is_slot(self, address: Int) -> Bool {
  owner = @owner(address)
  @is_used(address) and owner.address < address <= owner.address + owner.ref_count
}

pub spec fn Layout.block_of(self, address: Int) -> Int { block_at(@shift, address) }

pub spec fn Layout.start_of(self, block: Int) -> Int { start_at(@shift, block) }

pub spec fn Layout.blocks_for(self, size: Int) -> Int { @block_of(size - 1) + 1 }

pub spec fn Layout.end_of(self, block: Int) -> Int { @start_of(block) + @block(block).used_words }

// Whether a collection has been given this block, and has yet to release it.
pub spec fn Layout.is_handed_over(self, block: Int) -> Bool {
  @block(block).used_words > 0 and @block(block).index < 0
}

// Numbers the words of a row of blocks, so that a stretch of them is a range.
pub spec fn turn_at(index: Int, offset: Int) -> Int { index * 65536 + offset }

// A word's number, in the order that the filled blocks were filled.
pub spec fn Layout.turn(self, address: Int) -> Int {
  block = @block_of(address)
  turn_at(@block(block).index, address - @start_of(block))
}

// Objects lie end to end from the start of each block, and none spans two.
pub spec fn Layout.is_valid(self) -> Bool {
  opaque
  @size() == @origins.size
    and @size() == @start_of(@blocks.size)
    and @size() <= null
    and (every block in 0..@blocks.size {
      0 <= @block(block).used_words <= words_per_block(@shift)
    })
    and (every at in 0..@size() { @is_used(at) == (at < @end_of(@block_of(at))) })
    and (every at in 0..@size() {
      owner = @owner(at)
      if @is_used(at) {
        0 <= owner.ref_count < owner.size
          and owner.address <= at < owner.end() <= @end_of(@block_of(at))
          and @block_of(owner.address) == @block_of(at)
          and @owner(owner.address) == owner
      }
    })
    and every address in 0..@size() {
      every at in 0..@size() {
        if @is_object(address) and address <= at < @owner(address).end() {
          @owner(at) == @owner(address)
        }
      }
    }
}

pub spec fn Layout.empty(shift: Shift, block_count: Int) -> Layout {
  addresses = range_list(0, start_at(shift, block_count))
  Layout {
    shift,
    blocks: range_list(0, block_count).map(_ => Block {}),
    owners: addresses.map(_ => no_object()),
    origins: addresses,
  }
}

pub spec fn Layout.has_room_for(self, added: Object) -> Bool {
  block = @block_of(added.address)
  0 <= block < @blocks.size
    and 0 <= added.ref_count < added.size
    and added.address == @end_of(block)
    and added.end() <= @start_of(block) + words_per_block(@shift)
}

spec fn Layout.block_with(self, block: Int, added: Object, index: Int) -> Block {
  if block != @block_of(added.address) { return @block(block) }
  Block { used_words: @block(block).used_words + added.size, index }
}

pub spec fn Layout.with_object(self, added: Object, origin: Int, index: Int) -> Layout {
  opaque

  claim result.has_shape_of(self)
  claim every at in 0..@size() {
    result.owner(at) == if added.address <= at < added.end() { added } else { @owner(at) }
  }

  claim every at in 0..@origins.size {
    result.origin(at) == if at == added.address { origin } else { @origin(at) }
  }

  claim every each in 0..@blocks.size { result.block(each) == @block_with(each, added, index) }
  claim if @is_valid() and @has_room_for(added) { result.is_valid() }

  Layout {
    ..self,
    blocks: range_list(0, @blocks.size).map(each => @block_with(each, added, index)),
    owners: range_list(0, @size())
      .map(at => if added.address <= at < added.end() { added } else { @owner(at) }),
    origins: range_list(0, @origins.size)
      .map(at => if at == added.address { origin } else { @origin(at) }),
  }
}

pub spec fn Layout.without_block(self, block: Int) -> Layout {
  opaque

  claim result.has_shape_of(self) and result.origins == @origins
  claim every at in 0..@size() {
    result.owner(at) == if @block_of(at) == block { no_object() } else { @owner(at) }
  }

  claim every each in 0..@blocks.size {
    result.block(each) == if each == block { Block {} } else { @block(each) }
  }

  claim if @is_valid() { result.is_valid() }

  Layout {
    ..self,
    blocks: range_list(0, @blocks.size)
      .map(each => if each == block { Block {} } else { @block(each) }),
    owners: range_list(0, @size())
      .map(at => if @block_of(at) == block { no_object() } else { @owner(at) }),
  }
}

// The layout as a collection begins.
pub spec fn Layout.handed_over(self) -> Layout {
  opaque

  claim result.has_shape_of(self) and result.owners == @owners
  claim every at in 0..@size() { result.origin(at) == at }
  claim every each in 0..@blocks.size {
    result.block(each) == Block { used_words: @block(each).used_words }
  }

  claim if @is_valid() { result.is_valid() }

  Layout {
    ..self,
    blocks: @blocks.map(block => Block { used_words: block.used_words }),
    origins: range_list(0, @origins.size),
  }
}

pub spec fn Layout.has_shape_of(self, other: Layout) -> Bool {
  @shift == other.shift
    and @size() == other.size()
    and @blocks.size == other.blocks.size
    and @origins.size == other.origins.size
}

// A walk through a block steps from one object to the next, and misses none.
pub proof fn next_is_object(layout: Layout, address: Int) {
  spec next = layout.owner(address).end()
  spec end = layout.end_of(layout.block_of(address))

  require layout.is_valid(), layout.is_object(address)

  claim next == end or (next < end and layout.is_object(next))
  claim every at in address..next { layout.owner(at) == layout.owner(address) }
}
