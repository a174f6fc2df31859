// What the proofs need to know of any object in a Space. None of this is built.

part of space

pub spec fn Space.image(self) -> Image { Image { layout: @layout, words: @words, roots: [] } }

// An object has each of its words just once, and that's where it's looked for.
pub proof fn word_is_located(space: Space, address: Int, offset: Int) {
  require space.is_valid(),
    space.has_object_at(address),
    0 <= offset < space.layout.owner(address).size
  claim space.layout.has_word_at(address, offset, space.locate(address, offset))

  (layout, owner) = (space.layout, space.layout.owner(address))
  if owner.is_large {
    (head, number) = (layout.block_of(address), layout.block_of(offset))
    prove 0 <= number < blocks_for(layout.shift, owner.size)
    block = space.directory.piece(space.directory.entry(head).first + number).block
    prove layout.portion(block) == Portion { owner, number }
    prove layout.owner(space.locate(address, offset)) == owner
    prove every at in 0..layout.size() {
      if layout.owner(at) == owner {
        (layout.offset(at) == offset) == (at == space.locate(address, offset))
      }
    } by {
      offset_in_portion(layout, at)
    }
  }
}
