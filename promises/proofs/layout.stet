// Lemmas about where blocks and objects lie. None of this is built.

part of layout

pub proof fn blocks_are_ranges(shift: Shift, address: Int, block: Int) {
  about block_at(shift, address), start_at(shift, block)
  claim (block_at(shift, address) < block) == (address < start_at(shift, block))
  claim (block_at(shift, address) <= block)
    == (address < start_at(shift, block) + words_per_block(shift))
}

pub proof fn blocks_begin_at_zero(shift: Shift, address: Int) {
  about block_at(shift, address)
  claim (block_at(shift, address) >= 0) == (address >= 0)
}

pub proof fn start_is_in_block(shift: Shift, block: Int) {
  about start_at(shift, block)
  claim block_at(shift, start_at(shift, block)) == block
}

// An object's words are numbered from its header, wherever they lie.
pub proof fn offsets_are_in_object(layout: Layout) {
  require layout.is_valid()
  claim every at in 0..layout.size() {
    if layout.is_used(at) {
      0 <= layout.offset(at) < layout.owner(at).size
        and (layout.offset(at) == 0) == layout.is_object(at)
    }
  }
}

pub proof fn offset_in_portion(layout: Layout, address: Int) {
  spec block = layout.block_of(address)

  require layout.owner(address).is_large

  claim layout.offset(address)
    == layout.start_of(layout.portion(block).number) + address - layout.start_of(block)
}

// A walk through a block steps from one object to the next, and misses none.
pub proof fn next_is_object(layout: Layout, address: Int) {
  spec next = layout.owner(address).end()
  spec end = layout.end_of(layout.block_of(address))

  require layout.is_valid(), layout.is_small_object(address)

  claim next == end or (next < end and layout.is_object(next))
  claim every at in address..next { layout.owner(at) == layout.owner(address) }
}
