// Joins the proofs of a collection's steps. None of this is built.

part of markcopy

import ../collector/census { counts_are_kept, marked_words, zero_means_unmarked }
import ../collector/marker { is_collecting }
import ../collector/proofs/stage { evacuated_heap_is_sound, repaired_heap_has_graph }

// The blocks before this rank have been released, and the rest are counted and waiting.
spec fn Heap.is_between_passes(self, next_rank: Int) -> Bool {
  @space.is_valid()
    and @marker.is_idle()
    and Stage.of(@space, @census, @roots, next_rank).is_steady(@notes)
    and @census.has_ranked(@space.layout)
    and @census.has_counted(@space.layout, @space.words, next_rank)
    and @census.is_waiting_from(next_rank)
    and every rank in @census.ranks { rank >= next_rank }
}

proof fn nothing_is_counted(space: Space, census: Census) {
  require is_collecting(space, census), space.words == space.original.words
  require every rank in 0..census.size() { census.tally(rank).live_words == 0 }
  claim census.has_counted(space.layout, space.words, 0)

  layout = space.layout
  prove every block in 0..census.ranks.size {
    marked_words(layout, space.words, layout.start_of(block), layout.end_of(block)) == 0
  } by {
    zero_means_unmarked(layout, space.words, layout.start_of(block), layout.end_of(block))
  }
}

proof fn survivors_are_counted(stage: Stage, census: Census) {
  require stage.is_intact(),
    stage.ranks == census.ranks,
    census.has_ranked(stage.layout),
    census.has_counted(stage.layout, stage.words, 0)
  claim every at in 0..stage.layout.size() {
    if stage.is_live(at) and stage.rank(at) != settled {
      census.tally(stage.rank(at)).live_words > 0
    }
  } by {
    block = stage.layout.block_of(at)
    zero_means_unmarked(
      stage.layout,
      stage.words,
      stage.layout.start_of(block),
      stage.layout.end_of(block),
    )
  }
}

proof fn later_counts_are_kept(outset: Outset, copied: Stage, repaired: Stage) {
  require outset.is_sound(), outset.has_only_copied(copied), copied.layout.is_valid()
  require copied.layout.has_shape_of(outset.stage.layout), copied.ranks == outset.census.ranks
  require copied.next_rank >= outset.stage.next_rank, copied.next_address == 0
  require every at in 0..copied.layout.size() {
    copied.layout.is_slot(at) or repaired.word(at) == copied.word(at)
  }

  claim outset.census.has_counted(copied.layout, repaired.words, copied.next_rank)

  (was, census) = (outset.stage, outset.census)
  counts_are_kept(
    census, was.layout, was.words, census, copied.layout, repaired.words, was.next_rank,
    copied.next_rank,
  )
}

proof fn can_be_read(heap: Heap, next_rank: Int) {
  require heap.is_between_passes(next_rank)
  claim heap.image().has_graph_of(heap.space.original) and heap.reaches_no_released_block()
  claim heap.is_readable()

  repaired_heap_has_graph(Stage.of(heap.space, heap.census, heap.roots, next_rank))
}

proof fn collection_ends(heap: Heap, next_rank: Int) {
  require heap.is_between_passes(next_rank)
  require every rank in next_rank..heap.census.size() { heap.census.tally(rank).live_words == 0 }
  claim heap.is_sound() and heap.image().has_graph_of(heap.space.original)
  claim heap.image().has_only_survivors_of(heap.space.original)

  can_be_read(heap, next_rank)
  evacuated_heap_is_sound(Stage.of(heap.space, heap.census, heap.roots, next_rank))
}
