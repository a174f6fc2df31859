// A heap partway through its evacuation, and what holds of it then. None of this is built.

import ../census { Census, counts_are_kept, needs_note, rank_of, settled }
import ../marker { is_marked }
import ../notes { Notes }
import ../object { deferred, marked, null }
import ../space { Space }
import ../../promises/image {
  Image, closed_set_has_all_reached, keeps_reachable_large, roots_are_reached, target_is_reached,
}
import ../../promises/layout { Layout, word_at }

pub spec data Stage {
  layout: Layout,
  words: List<u32>,
  roots: List<u32>,
  ranks: List<u32>,
  original: Image,
  // Copying has passed the blocks before this rank, and this one's objects before this address.
  next_rank: Int,
  next_address: Int = 0,
}

pub spec fn Stage.of(space: Space, census: Census, roots: [u32], next_rank: Int) -> Stage {
  Stage {
    layout: space.layout,
    words: space.words,
    roots,
    ranks: census.ranks,
    original: space.original,
    next_rank,
  }
}

pub spec fn Stage.image(self) -> Image { Image { layout: @layout, words: @words, roots: @roots } }

pub spec fn Stage.word(self, address: Int) -> u32 { word_at(@words, address) }

pub spec fn Stage.rank(self, address: Int) -> u32 { rank_of(@ranks, @layout.block_of(address)) }

pub spec fn Stage.has_passed(self, address: Int) -> Bool {
  rank = @rank(address)
  rank != settled and (rank < @next_rank or (rank == @next_rank and address < @next_address))
}

// A live object is a copy, is a large one that the sweep kept, or is marked and waiting to be
// copied.
pub spec fn Stage.is_live(self, address: Int) -> Bool {
  @layout.is_object(address)
    and not @has_passed(address)
    and (@rank(address) == settled or object.has(@word(address), marked))
}

pub spec fn Stage.is_live_slot(self, slot: Int) -> Bool {
  @layout.is_slot(slot) and @is_live(@layout.owner(slot).address)
}

// The object has been copied, and its old header has the address of the copy.
pub spec fn Stage.is_forwarded(self, address: Int) -> Bool {
  to = @word(address)
  @layout.is_object(address)
    and @has_passed(address)
    and @layout.is_object(to)
    and @rank(to) == settled
    and @layout.origin(to) == @layout.origin(address)
}

pub spec fn Stage.leads_to(self, now: Int, was: Int) -> Bool {
  if was == null {
    now == null
  } else {
    (@is_live(now) or @is_forwarded(now)) and @layout.origin(now) == was
  }
}

// The live objects make up the original graph, though some references may be yet to be repaired.
pub spec fn Stage.is_intact(self) -> Bool {
  @layout.is_valid()
    and @words.size == @layout.size()
    and keeps_reachable_large(@layout.portions, @original)
    and @has_headers()
    and @has_contents()
    and @has_roots()
    and @has_no_doubles()
}

pub spec fn Stage.has_headers(self) -> Bool {
  opaque
  every at in 0..@layout.size() {
    if @layout.is_object(at) and not @has_passed(at) {
      (header, now, origin) = (@word(at), @layout.owner(at), @layout.origin(at))
      was = @original.layout.owner(origin)
      now.has_header(header)
        and not object.has(header, deferred)
        and not (@rank(at) == settled and object.has(header, marked))
        and (not @is_live(at)
          or (@original.reaches(origin)
            and was.address == origin
            and now.size == was.size
            and now.ref_count == was.ref_count
            and now.is_large == was.is_large
            and (not now.is_large or origin == at)))
    }
  }
}

pub spec fn Stage.has_content_at(self, at: Int) -> Bool {
  holder = @layout.owner(at).address
  if not @layout.is_used(at) or at == holder or not @is_live(holder) { return true }
  was = @original.word(@layout.origin(holder) + at - holder)
  if @layout.is_slot(at) { @leads_to(@word(at), was) } else { @word(at) == was }
}

pub spec fn Stage.has_contents(self) -> Bool {
  opaque
  every at in 0..@layout.size() { @has_content_at(at) }
}

pub spec fn Stage.has_roots(self) -> Bool {
  opaque
  @roots.size == @original.roots.size
    and every i, root in @roots { @leads_to(root, @original.roots[i]) }
}

pub spec fn Stage.has_no_doubles(self) -> Bool {
  opaque
  every a in 0..@layout.size() {
    every b in 0..@layout.size() {
      if @is_live(a) and @is_live(b) and a != b { @layout.origin(a) != @layout.origin(b) }
    }
  }
}

pub spec fn Stage.is_stale(self, target: Int) -> Bool { target != null and @has_passed(target) }

// No live reference points to where an object used to be.
pub spec fn Stage.is_repaired(self) -> Bool {
  opaque
  (every root in @roots { not @is_stale(root) })
    and every slot in 0..@layout.size() { not (@is_live_slot(slot) and @is_stale(@word(slot))) }
}

pub spec fn Stage.needs_note(self, slot: Int, rank: Int) -> Bool {
  @is_live_slot(slot) and needs_note(@layout, @ranks, slot, @word(slot), rank)
}

pub spec fn Stage.is_noted(self, notes: Notes) -> Bool {
  opaque
  every rank in 0..notes.horizon {
    every slot: u32 { notes.count(rank, slot) == Int(@needs_note(slot, rank)) }
  }
}

// What holds after marking, and after each pass's repairs.
pub spec fn Stage.is_steady(self, notes: Notes) -> Bool {
  @is_intact() and @is_repaired() and @is_noted(notes)
}

pub proof fn swept_heap_is_steady(unswept: Space, space: Space, census: Census, notes: Notes) {
  require is_marked(unswept, census, notes),
    space.has_swept(unswept),
    space.original == unswept.original
  claim Stage.of(space, census, space.original.roots, 0).is_steady(notes)
  claim census.has_ranked(space.layout) and census.has_counted(space.layout, space.words, 0)

  (stage, original) = (Stage.of(space, census, space.original.roots, 0), space.original)
  prove every at in 0..space.layout.size() {
    stage.is_live(at) == (original.layout.is_object(at) and original.reaches(at))
  }

  prove every at in 0..space.layout.size() {
    stage.is_live_slot(at)
      == (original.layout.is_slot(at) and original.reaches(original.layout.owner(at).address))
  }

  roots_are_reached(original)
  prove every slot in 0..space.layout.size() {
    if stage.is_live_slot(slot) and stage.word(slot) != null { stage.is_live(stage.word(slot)) }
  } by {
    target_is_reached(original, slot)
  }

  prove keeps_reachable_large(space.layout.portions, original)
  prove stage.has_headers()
  prove stage.has_contents()
  prove stage.is_noted(notes)
  counts_are_kept(census, unswept.layout, unswept.words, census, space.layout, space.words, 0, 0)
}

pub proof fn repaired_heap_has_graph(stage: Stage) {
  require stage.is_intact(), stage.is_repaired()
  claim stage.image().has_graph_of(stage.original)
  claim every address: u32 {
    if stage.image().reaches(address) { stage.is_live(address) }
  }

  live = range_list(0, stage.layout.size()).map(at => stage.is_live(at))
  prove stage.image().is_closed(live)
  prove every address: u32 {
    if stage.image().reaches(address) { stage.is_live(address) }
  } by {
    closed_set_has_all_reached(stage.image(), live, address)
  }

  live_objects_are_survivors(stage)
}

pub proof fn evacuated_heap_is_sound(stage: Stage) {
  require stage.is_intact(), every rank in stage.ranks { rank == settled }
  claim stage.image().is_sound() and stage.image().has_only_survivors_of(stage.original)

  live_objects_are_survivors(stage)
}

proof fn live_objects_are_survivors(stage: Stage) {
  require stage.is_intact()
  claim every address: u32 {
    if stage.is_live(address) { stage.image().has_survivor(address, stage.original) }
  }
}
