// A heap's objects and roots at one moment. The package's main claims are stated in these terms,
// and none of it is built.

part proofs/image

import ./layout { Layout, Object, Portion, portion_at, word_at }
import ../collector/object { deferred, marked, null }

pub spec data Image { layout: Layout, words: List<u32>, roots: List<u32> }

pub spec fn Image.word(self, address: Int) -> u32 { word_at(@words, address) }

// Each object has its header, and each reference is null or is the address of an object.
pub spec fn Image.is_sound(self) -> Bool {
  opaque
  (every root in @roots { root == null or @layout.is_object(root) })
    and every at in 0..@layout.size() {
      word = @word(at)
      if @layout.is_object(at) {
        @layout.owner(at).has_header(word)
          and not object.has(word, marked)
          and not object.has(word, deferred)
      } else {
        not @layout.is_slot(at) or word == null or @layout.is_object(word)
      }
    }
}

// Whether a root leads to this address by way of `steps` objects.
spec fn Image.reaches_in(self, steps: Int, address: Int) -> Bool {
  opaque

  decreases steps
  claim if result { 0 <= address < null }

  if address == null { return false }
  if steps <= 0 {
    return any root in @roots { root == address }
  }

  any slot in 0..@layout.size() {
    @layout.is_slot(slot)
      and @word(slot) == address
      and @reaches_in(steps - 1, @layout.owner(slot).address)
  }
}

spec data Steps { count: Int }

pub spec fn Image.reaches(self, address: Int) -> Bool {
  opaque
  any steps: Steps { @reaches_in(steps.count, address) }
}

// Whether a reference is to the object that `was` referred to, wherever that is now.
pub spec fn Image.is_same_ref(self, now: Int, was: Int) -> Bool {
  if was == null { now == null } else { @layout.is_object(now) and @layout.origin(now) == was }
}

// There's an object here with the shape, the payload and the references of one that was reachable.
pub spec fn Image.has_survivor(self, address: Int, original: Image) -> Bool {
  origin = @layout.origin(address)
  (now, was) = (@layout.owner(address), original.layout.owner(origin))
  @layout.is_object(address)
    and original.layout.is_object(origin)
    and original.reaches(origin)
    and now.size == was.size
    and now.ref_count == was.ref_count
    and now.is_large == was.is_large
    and (not now.is_large or origin == address)
    and every at in 0..@layout.size() {
      word = original.word(origin + at - address)
      if @layout.owner(at) == now and at != address {
        if @layout.is_slot(at) { @is_same_ref(@word(at), word) } else { @word(at) == word }
      }
    }
}

// Each large object that was reachable has the blocks that it had, in the same order, and no other
// block is a large object's.
pub spec fn keeps_reachable_large(portions: [Portion], original: Image) -> Bool {
  opaque
  every block in 0..portions.size {
    (now, was) = (portion_at(portions, block), original.layout.portion(block))
    if was.owner.is_large and original.reaches(was.owner.address) {
      now == was
    } else {
      not now.owner.is_large
    }
  }
}

// The roots reach the same graph as they did in `original`, with no object lost, changed or
// doubled.
pub spec fn Image.has_graph_of(self, original: Image) -> Bool {
  opaque
  @roots.size == original.roots.size
    and keeps_reachable_large(@layout.portions, original)
    and (every i, root in @roots { @is_same_ref(root, original.roots[i]) })
    and (every address: u32 {
      if @reaches(address) { @has_survivor(address, original) }
    })
    and every a: u32 {
      every b: u32 {
        if @reaches(a) and @reaches(b) and a != b { @layout.origin(a) != @layout.origin(b) }
      }
    }
}

// Every object is a different one of those that were reachable, so no garbage is left.
pub spec fn Image.has_only_survivors_of(self, original: Image) -> Bool {
  opaque
  (every address: u32 {
    if @layout.is_object(address) { @has_survivor(address, original) }
  })
    and every a: u32 {
      every b: u32 {
        if @layout.is_object(a) and @layout.is_object(b) and a != b {
          @layout.origin(a) != @layout.origin(b)
        }
      }
    }
}

// A blank object has been put where there was none, and nothing else has changed.
pub spec fn Image.has_added(self, before: Image, added: Object) -> Bool {
  header = @word(added.address)
  @roots == before.roots
    and @layout.size() == before.layout.size()
    and @layout.is_object(added.address)
    and @layout.owner(added.address) == added
    and added.has_header(header)
    and not object.has(header, marked)
    and not object.has(header, deferred)
    and every at in 0..@layout.size() {
      if @layout.owner(at) == added {
        not before.layout.is_used(at)
          and (at == added.address or @word(at) == if @layout.is_slot(at) { null } else { 0 })
      } else {
        @layout.owner(at) == before.layout.owner(at)
          and @layout.offset(at) == before.layout.offset(at)
          and @word(at) == before.word(at)
      }
    }
}
