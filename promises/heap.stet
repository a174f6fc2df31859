// The terms in which the claims on a heap's calls are stated. None of this is built.

part of markcopy

import ../collector/census { settled }

spec fn Heap.image(self) -> Image {
  Image { layout: @space.layout, words: @space.words, roots: @roots }
}

// What a collection relies on. A new heap is sound, and every call keeps it so, given the heap's
// own Refs. This can't be a claim on the type, since another heap's Ref has a tiny chance of
// getting in.
pub spec fn Heap.is_sound(self) -> Bool {
  @space.is_valid()
    and @image().is_sound()
    and @marker.is_idle()
    and @census.ranks.size == @space.layout.blocks.size
    and every block, rank in @census.ranks {
      rank == settled and not @space.layout.is_handed_over(block)
    }
}

// This is true of each Ref that came from this heap: it has expired, or is an object's address.
pub spec fn Heap.gave_out(self, given: Ref?) -> Bool {
  ref = given else return true
  ref.epoch < @epoch or (ref.epoch == @epoch and @space.layout.is_object(ref.address))
}

// The roots reach the same graph as they did, nothing else is left, and every older Ref has
// expired.
pub spec fn Heap.has_collected(self, before: Heap) -> Bool {
  @is_sound()
    and @epoch > before.epoch
    and @image().has_graph_of(before.image())
    and @image().has_only_survivors_of(before.image())
}

// Nothing differs but the number by which each heap knows its own Refs.
pub spec fn Heap.is_twin_of(self, other: Heap) -> Bool {
  identical(self, Heap { ..other, epoch: @epoch })
}

// The word that stands for this Ref in a root or a slot. It's the spec of `encode`.
spec fn encoded(target: Ref?) -> u32 { target?.address else null }

spec fn Heap.stands_for(self, target: Ref?, word: u32) -> Bool {
  if target is some(ref) {
    ref.address == word and word != null and ref.epoch == @epoch
  } else {
    word == null
  }
}

spec fn Heap.is_readable(self) -> Bool {
  @space.is_valid() and every address: u32 {
    if @image().reaches(address) { @space.has_object_at(address) }
  }
}

// A sound heap can read any of its Refs. Between passes, it can read the reachable ones.
spec fn Heap.can_read(self, ref: Ref) -> Bool {
  (@is_sound() and @gave_out(ref)) or (@is_readable() and @image().reaches(ref.address))
}

// Where an object has the reference with this index. It's the spec of `address_of_slot`.
spec fn Heap.locate_slot(self, holder: Ref, index: Int) -> Int {
  @space.locate(holder.address, 1 + index)
}

// The Ref hasn't expired, its object has a reference with this index, and `locate_slot` finds it.
spec fn Heap.has_slot(self, holder: Ref, index: Int) -> Bool {
  holder.epoch == @epoch
    and index < @space.layout.owner(holder.address).ref_count
    and @space.layout.has_word_at(holder.address, 1 + index, @locate_slot(holder, index))
}

// These two say the same of a word of payload, and of `address_of_word`.
spec fn Heap.locate_word(self, holder: Ref, index: Int) -> Int {
  @space.locate(holder.address, 1 + @space.layout.owner(holder.address).ref_count + index)
}

spec fn Heap.has_payload_word(self, holder: Ref, index: Int) -> Bool {
  owner = @space.layout.owner(holder.address)
  offset = 1 + owner.ref_count + index
  holder.epoch == @epoch
    and offset < owner.size
    and @space.layout.has_word_at(holder.address, offset, @locate_word(holder, index))
}

spec fn Heap.reaches_no_released_block(self) -> Bool {
  every address: u32 {
    not (@image().reaches(address) and @space.is_free(@space.block_of(address)))
  }
}
