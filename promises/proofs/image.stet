// Lemmas about what a heap's roots reach, and about adding an object. None of this is built.

part of image

pub proof fn blank_object_is_sound(before: Image, after: Image, added: Object) {
  require before.is_sound(), after.has_added(before, added)
  claim after.is_sound()
}

// These two rules are all that marking needs to know of `reaches`.
pub proof fn roots_are_reached(image: Image) {
  claim every root in image.roots { root == null or image.reaches(root) }
}

pub proof fn target_is_reached(image: Image, slot: Int) {
  spec holder = image.layout.owner(slot).address

  require image.layout.is_slot(slot), image.reaches(holder), image.word(slot) != null

  claim image.reaches(image.word(slot))

  prove every steps: Steps {
    if image.reaches_in(steps.count, image.layout.owner(slot).address) {
      image.reaches(image.word(slot))
    }
  } by {
    prove image.reaches_in(max(steps.count, 0), image.layout.owner(slot).address)
    has_path(image, Steps { count: max(steps.count, 0) + 1 }, image.word(slot))
  }
}

proof fn has_path(image: Image, steps: Steps, address: Int) {
  require image.reaches_in(steps.count, address)
  claim image.reaches(address)
}

// A set of addresses, with a flag for each, that no root or reference leads out of.
pub spec fn Image.is_closed(self, set: [Bool]) -> Bool {
  (every root in @roots { root == null or set.get(root) == true })
    and every slot in 0..@layout.size() {
      if @layout.is_slot(slot) and set.get(@layout.owner(slot).address) == true {
        @word(slot) == null or set.get(@word(slot)) == true
      }
    }
}

pub proof fn closed_set_has_all_reached(image: Image, set: [Bool], address: Int) {
  require image.is_closed(set), image.reaches(address)
  claim set.get(address) == true

  prove every steps: Steps {
    if image.reaches_in(steps.count, address) { set.get(address) == true }
  } by {
    closed_set_has_paths(image, set, steps.count)
  }
}

proof fn closed_set_has_paths(image: Image, set: [Bool], steps: Int) {
  require image.is_closed(set)
  decreases steps
  claim every address: u32 {
    if image.reaches_in(steps, address) { set.get(address) == true }
  }

  if steps > 0 { closed_set_has_paths(image, set, steps - 1) }
}
