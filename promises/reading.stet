// The claims about reading a heap that don't fit on one call: those on `payload` and `stretch`,
// which lend their words, and one that compares a heap with itself after a collection. None of this
// is built.

part of markcopy

import ./layout { offset_in_portion }
import ../collector/space { word_is_located }

// A small object's payload is all of its words after its references.
pub proof fn payload_is_rest_of_object(heap: Heap, holder: Ref) {
  spec owner = heap.space.layout.owner(holder.address)

  require heap.can_read(holder), holder.epoch == heap.epoch, not owner.is_large

  claim heap.payload(holder) == heap.space.words[holder.address + 1 + owner.ref_count..owner.end()]
}

// A stretch has the words that were asked for, and ends with its block or with the payload.
pub proof fn stretch_is_part_of_payload(heap: Heap, holder: Ref, index: Size) {
  spec layout = heap.space.layout
  spec owner = layout.owner(holder.address)
  spec start = heap.locate_word(holder, index)
  spec block_end = layout.start_of(layout.block_of(start) + 1)
  spec size = min(block_end - start, owner.size - 1 - owner.ref_count - index)

  require heap.can_read(holder), holder.epoch == heap.epoch

  claim if heap.stretch(holder, index) returns words {
    words.size == size > 0 and every i, word in words {
      heap.locate_word(holder, index + i) == start + i and word == heap.image().word(start + i)
    }
  }
}

// A stretch has none of any object's header or references.
pub proof fn stretch_is_only_payload(heap: Heap, holder: Ref, index: Size) {
  spec layout = heap.space.layout
  spec owner = layout.owner(holder.address)
  spec start = heap.locate_word(holder, index)

  require heap.is_sound(), heap.gave_out(holder)

  claim if holder.epoch == heap.epoch and 1 + owner.ref_count + index < owner.size {
    every at in start..start + owner.size - 1 - owner.ref_count - index {
      if layout.block_of(at) == layout.block_of(start) {
        layout.owner(at) == owner and not layout.is_object(at) and not layout.is_slot(at)
      }
    }
  }

  if holder.epoch == heap.epoch and 1 + owner.ref_count + index < owner.size {
    word_is_located(heap.space, holder.address, 1 + owner.ref_count + index)
  }
}

// What the same graph means to a caller: at each index, a survivor has the word or the reference
// that it had, whichever blocks it's in. That's after a collection, and after each pass.
pub proof fn survivor_is_read_alike(before: Heap, after: Heap, address: u32, offset: Int) {
  spec owner = after.space.layout.owner(address)
  spec origin = after.space.layout.origin(address)
  spec now = after.image().word(after.space.locate(address, offset))
  spec was = before.image().word(before.space.locate(origin, offset))

  require before.is_sound(), after.is_readable(), after.budget == before.budget
  require after.image().has_graph_of(before.image()), after.image().reaches(address)
  require 0 < offset < owner.size

  claim if offset <= owner.ref_count { after.image().is_same_ref(now, was) } else { now == was }

  (layout, first) = (after.space.layout, before.space.layout)
  at = after.space.locate(address, offset)
  prove layout.shift == first.shift
  prove layout.size() == first.size()
  prove after.image().has_survivor(address, before.image())
  word_is_located(after.space, address, offset)
  word_is_located(before.space, origin, offset)
  prove layout.owner(at) == owner and layout.offset(at) == offset
  if owner.is_large {
    prove layout.portion(layout.block_of(at)) == first.portion(first.block_of(at))
    prove first.owner(at) == owner
    offset_in_portion(layout, at)
    offset_in_portion(first, at)
  }

  prove before.space.locate(origin, offset) == origin + at - address
}
