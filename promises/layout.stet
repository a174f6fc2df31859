// Where the objects are. The heap's words don't show that, since a payload can look like a header,
// so Space keeps this record for proofs. None of it is built.

part proofs/layout

import ../collector/budget { Shift }
import ../collector/object { null }

// These two are opaque so that proofs needn't reason about a shift by a variable.
pub spec fn block_at(shift: Shift, address: Int) -> Int {
  opaque
  address >> shift
}

pub spec fn start_at(shift: Shift, block: Int) -> Int {
  opaque
  block << shift
}

pub spec fn words_per_block(shift: Shift) -> Int {
  opaque

  claim 1 <= result <= 1 << 15

  1 << shift
}

// How many blocks it takes to hold this many words.
pub spec fn blocks_for(shift: Shift, size: Int) -> Int { block_at(shift, size - 1) + 1 }

pub spec data Object { address: Int, ref_count: Int, size: Int, is_large: Bool = false }

// Where a small object ends.
pub spec fn Object.end(self) -> Int { @address + @size }

pub spec fn Object.has_header(self, header: u32) -> Bool {
  object.is_large(header) == @is_large
    and (@is_large or (object.size(header) == @size and object.ref_count(header) == @ref_count))
}

pub spec fn word_at(words: [u32], address: Int) -> u32 {
  if 0 <= address < words.size { words[address] } else { 0 }
}

pub spec fn no_object() -> Object { Object { address: -1, ref_count: 0, size: 0 } }

// `index` is the block's place among the filled ones. It's -1 if the block is free, is a large
// object's or is being evacuated.
pub spec data Block { used_words: Int = 0, index: Int = -1 }

// The large object that has a block, and which of its blocks that is, counting from 0.
pub spec data Portion { owner: Object, number: Int }

pub spec fn no_portion() -> Portion { Portion { owner: no_object(), number: 0 } }

pub spec fn portion_at(portions: [Portion], block: Int) -> Portion {
  if 0 <= block < portions.size { portions[block] } else { no_portion() }
}

pub spec data Layout {
  shift: Shift,
  blocks: List<Block>,
  portions: List<Portion>,
  // The object that each word is part of.
  owners: List<Object>,
  // Where each object was when the latest collection began, by its address now.
  origins: List<Int>,
}

pub spec fn Layout.size(self) -> Int { @owners.size }

pub spec fn Layout.owner(self, address: Int) -> Object {
  if 0 <= address < @owners.size { @owners[address] } else { no_object() }
}

pub spec fn Layout.origin(self, address: Int) -> Int {
  if 0 <= address < @origins.size { @origins[address] } else { address }
}

pub spec fn Layout.block(self, block: Int) -> Block {
  if 0 <= block < @blocks.size { @blocks[block] } else { Block {} }
}

pub spec fn Layout.portion(self, block: Int) -> Portion { portion_at(@portions, block) }

pub spec fn Layout.is_large(self, block: Int) -> Bool { @portion(block).owner.is_large }

pub spec fn Layout.is_used(self, address: Int) -> Bool { @owner(address).size > 0 }

pub spec fn Layout.is_object(self, address: Int) -> Bool {
  @is_used(address) and @owner(address).address == address
}

pub spec fn Layout.is_small_object(self, address: Int) -> Bool {
  @is_object(address) and not @owner(address).is_large
}

// Which of its object's words this is, counting from the header.
pub spec fn Layout.offset(self, address: Int) -> Int {
  owner = @owner(address)
  if owner.is_large { large_offset(@shift, @portions, address) } else { address - owner.address }
}

spec fn large_offset(shift: Shift, portions: [Portion], address: Int) -> Int {
  opaque
  block = block_at(shift, address)
  start_at(shift, portion_at(portions, block).number) + address - start_at(shift, block)
}

// Whether a word holds one of its object's references.
pub spec fn Layout.is_slot(self, address: Int) -> Bool {
  @is_used(address) and 0 < @offset(address) <= @owner(address).ref_count
}

// The object at `holder` has the word with this offset at `address`, and nowhere else.
pub spec fn Layout.has_word_at(self, holder: Int, offset: Int, address: Int) -> Bool {
  @is_used(address) and every at in 0..@size() {
    (@is_used(at) and @owner(at).address == holder and @offset(at) == offset) == (at == address)
  }
}

pub spec fn Layout.block_of(self, address: Int) -> Int { block_at(@shift, address) }

pub spec fn Layout.start_of(self, block: Int) -> Int { start_at(@shift, block) }

pub spec fn Layout.end_of(self, block: Int) -> Int { @start_of(block) + @block(block).used_words }

// Whether a collection has been given this block, and has yet to release it.
pub spec fn Layout.is_handed_over(self, block: Int) -> Bool {
  @block(block).used_words > 0 and @block(block).index < 0 and not @is_large(block)
}

// Numbers the words of a row of blocks, so that a stretch of them is a range.
pub spec fn turn_at(index: Int, offset: Int) -> Int { index * 65536 + offset }

// A word's number, in the order that the filled blocks were filled.
pub spec fn Layout.turn(self, address: Int) -> Int {
  block = @block_of(address)
  turn_at(@block(block).index, address - @start_of(block))
}

// How many of a block's words a large object uses: all of them, or else the remainder.
pub spec fn Layout.words_in(self, portion: Portion) -> Int {
  min(words_per_block(@shift), portion.owner.size - @start_of(portion.number))
}

spec fn Layout.fits_portion(self, block: Int, portion: Portion) -> Bool {
  Portion { owner, number } = portion
  owner.is_large
    and owner.size > words_per_block(@shift)
    and 0 <= owner.ref_count < owner.size
    and number >= 0
    and @words_in(portion) > 0
    and owner.address == @start_of(@block_of(owner.address))
    and (number == 0) == (block == @block_of(owner.address))
}

// Small objects lie end to end from the start of each block, and none spans two. A large one has
// its blocks to itself.
pub spec fn Layout.is_valid(self) -> Bool {
  opaque
  @size() == @origins.size
    and @size() == @start_of(@blocks.size)
    and @size() <= null
    and @portions.size == @blocks.size
    and (every block in 0..@blocks.size {
      0 <= @block(block).used_words <= words_per_block(@shift)
    })
    and (every block in 0..@blocks.size {
      portion = @portion(block)
      if @is_large(block) {
        @fits_portion(block, portion)
          and @block(block) == Block { used_words: @words_in(portion) }
          and @owner(portion.owner.address) == portion.owner
      }
    })
    and (every at in 0..@size() { @is_used(at) == (at < @end_of(@block_of(at))) })
    and (every at in 0..@size() {
      owner = @owner(at)
      owner.is_large == (@is_used(at) and @is_large(@block_of(at)))
        and if @is_used(at) {
          0 <= owner.ref_count < owner.size
            and @owner(owner.address) == owner
            and if owner.is_large {
              owner == @portion(@block_of(at)).owner
            } else {
              owner.address <= at < owner.end() <= @end_of(@block_of(at))
                and @block_of(owner.address) == @block_of(at)
            }
        }
    })
    and every address in 0..@size() {
      every at in 0..@size() {
        if @is_small_object(address) and address <= at < @owner(address).end() {
          @owner(at) == @owner(address)
        }
      }
    }
}

pub spec fn Layout.empty(shift: Shift, block_count: Int) -> Layout {
  addresses = range_list(0, start_at(shift, block_count))
  Layout {
    shift,
    blocks: range_list(0, block_count).map(_ => Block {}),
    portions: range_list(0, block_count).map(_ => no_portion()),
    owners: addresses.map(_ => no_object()),
    origins: addresses,
  }
}

pub spec fn Layout.has_room_for(self, added: Object) -> Bool {
  block = @block_of(added.address)
  0 <= block < @blocks.size
    and not added.is_large
    and not @is_large(block)
    and 0 <= added.ref_count < added.size
    and added.address == @end_of(block)
    and added.end() <= @start_of(block) + words_per_block(@shift)
}

spec fn Layout.block_with(self, block: Int, added: Object, index: Int) -> Block {
  if block != @block_of(added.address) { return @block(block) }
  Block { used_words: @block(block).used_words + added.size, index }
}

pub spec fn Layout.with_object(self, added: Object, origin: Int, index: Int) -> Layout {
  opaque

  claim result.has_shape_of(self)
  claim every at in 0..@size() {
    result.owner(at) == if added.address <= at < added.end() { added } else { @owner(at) }
  }

  claim every at in 0..@origins.size {
    result.origin(at) == if at == added.address { origin } else { @origin(at) }
  }

  claim every each in 0..@blocks.size { result.block(each) == @block_with(each, added, index) }
  claim if @is_valid() and @has_room_for(added) { result.is_valid() }

  Layout {
    ..self,
    blocks: range_list(0, @blocks.size).map(each => @block_with(each, added, index)),
    owners: range_list(0, @size())
      .map(at => if added.address <= at < added.end() { added } else { @owner(at) }),
    origins: range_list(0, @origins.size)
      .map(at => if at == added.address { origin } else { @origin(at) }),
  }
}

// A large object's blocks are given to it one by one, beginning with its header's.
pub spec fn Layout.can_take(self, block: Int, portion: Portion) -> Bool {
  0 <= block < @blocks.size
    and @block(block).used_words == 0
    and @fits_portion(block, portion)
    and (portion.number == 0 or @owner(portion.owner.address) == portion.owner)
}

pub spec fn Layout.with_portion(self, block: Int, portion: Portion) -> Layout {
  opaque

  spec start = @start_of(block)
  spec used_words = @words_in(portion)
  claim result.has_size_of(self)
  claim every at in 0..@size() {
    result.owner(at) == if start <= at < start + used_words { portion.owner } else { @owner(at) }
  }

  claim every each in 0..@blocks.size {
    result.block(each) == if each == block { Block { used_words } } else { @block(each) }
  }

  claim every each in 0..@portions.size {
    result.portion(each) == if each == block { portion } else { @portion(each) }
  }

  claim if @is_valid() and @can_take(block, portion) { result.is_valid() }

  Layout {
    ..self,
    blocks: range_list(0, @blocks.size).map(each => if each == block {
      Block { used_words: @words_in(portion) }
    } else {
      @block(each)
    }),
    portions: range_list(0, @portions.size)
      .map(each => if each == block { portion } else { @portion(each) }),
    owners: range_list(0, @size())
      .map(at => if @start_of(block) <= at < @start_of(block) + @words_in(portion) {
        portion.owner
      } else {
        @owner(at)
      }),
  }
}

pub spec fn Layout.without_block(self, block: Int) -> Layout {
  opaque

  claim result.has_size_of(self) and result.origins == @origins
  claim @is_large(block) or result.has_shape_of(self)
  claim every each in 0..@portions.size {
    result.portion(each)
      == if each == block and @is_large(block) { no_portion() } else { @portion(each) }
  }

  claim every at in 0..@size() {
    result.owner(at) == if @block_of(at) == block { no_object() } else { @owner(at) }
  }

  claim every each in 0..@blocks.size {
    result.block(each) == if each == block { Block {} } else { @block(each) }
  }

  claim if @is_valid() and not @is_large(block) { result.is_valid() }

  Layout {
    ..self,
    blocks: range_list(0, @blocks.size)
      .map(each => if each == block { Block {} } else { @block(each) }),
    portions: if @is_large(block) {
      @portions.with_item_at(block, no_portion())
    } else {
      @portions
    },
    owners: range_list(0, @size())
      .map(at => if @block_of(at) == block { no_object() } else { @owner(at) }),
  }
}

// The layout as a collection begins.
pub spec fn Layout.handed_over(self) -> Layout {
  opaque

  claim result.has_shape_of(self) and result.owners == @owners
  claim every at in 0..@size() { result.origin(at) == at }
  claim every each in 0..@blocks.size {
    result.block(each) == Block { used_words: @block(each).used_words }
  }

  claim if @is_valid() { result.is_valid() }

  Layout {
    ..self,
    blocks: @blocks.map(block => Block { used_words: block.used_words }),
    origins: range_list(0, @origins.size),
  }
}

// The same blocks belong to the same large objects.
pub spec fn Layout.has_shape_of(self, other: Layout) -> Bool {
  @has_size_of(other) and @portions == other.portions
}

pub spec fn Layout.has_size_of(self, other: Layout) -> Bool {
  @shift == other.shift
    and @portions.size == other.portions.size
    and @size() == other.size()
    and @blocks.size == other.blocks.size
    and @origins.size == other.origins.size
}
