// Claims that are about more than one call of the package.

import ./markcopy { Heap, Options, Ref, stretch_is_only_payload }

// Nothing that's written to a payload can damage a header or a reference.
pub fn write_payload(edit heap: Heap, holder: Ref, words: [u32]) {
  claim if (old heap).is_sound() and (old heap).gave_out(holder) { heap.is_sound() }
  claim every ref: Ref { heap.gave_out(ref) == (old heap).gave_out(ref) }

  heap.payload(holder).copy_from(words)
}

// Nor can anything that's written to a stretch, whatever the object's size.
pub fn write_stretch(edit heap: Heap, holder: Ref, index: Size, words: [u32]) {
  claim if (old heap).is_sound() and (old heap).gave_out(holder) { heap.is_sound() }
  claim every ref: Ref { heap.gave_out(ref) == (old heap).gave_out(ref) }

  proof if heap.is_sound() and heap.gave_out(holder) {
    stretch_is_only_payload(heap, holder, index)
  }

  heap.stretch(holder, index).copy_from(words)
}

// A heap keeps no trace of the reserve that it was made with.
pub fn change_first_reserve(limit_bytes: Int, options: Options, bytes: Size) -> ProofOnly<Bool> {
  claim if succeeds { result }

  var changed = Heap.new(limit_bytes, options)
  changed.set_reserve(bytes)
  made = Heap.new(limit_bytes, Options { ..options, reserve_bytes: bytes }) catch _ {
    return proof_only(false)
  }

  prove changed.budget == made.budget
  proof_only(changed.is_twin_of(made))
}
