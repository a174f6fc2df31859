// What holds all through the copying of a window. None of this is built.

part of copying

// What a pass starts from. Its copies are the words from `first_turn` on.
pub spec data Outset { stage: Stage, census: Census, first_turn: Int }

pub spec fn Outset.is_sound(self) -> Bool {
  @stage.is_intact()
    and @stage.ranks == @census.ranks
    and @stage.next_address == 0
    and @census.has_ranked(@stage.layout)
    and @census.has_counted(@stage.layout, @stage.words, @stage.next_rank)
}

// This is the rank's tally, and its block is still there if it has any survivors.
pub spec fn Outset.has_tally(self, rank: Int, tally: Tally) -> Bool {
  rank < settled
    and tally == @census.tally(rank)
    and (tally.live_words == 0 or rank_of(@census.ranks, tally.block) == rank)
}

pub spec fn Outset.stage_at(self, space: Space, next_rank: Int, next_address: Int) -> Stage {
  Stage { ..@stage, layout: space.layout, words: space.words, next_rank, next_address }
}

pub spec fn Outset.has_reached(self, space: Space, rank: Int, address: Int) -> Bool {
  now = @stage_at(space, rank, address)
  @is_sound()
    and rank >= @stage.next_rank
    and space.is_valid()
    and space.layout.has_shape_of(@stage.layout)
    and space.next_turn() >= @first_turn
    and @census.has_ranked(space.layout)
    and now.is_intact()
    and @has_only_copied(now)
}

// All that's changed is the headers that copying has passed, and the memory that the copies are in.
pub spec fn Outset.has_only_copied(self, now: Stage) -> Bool {
  opaque
  was = @stage.layout
  (every block, rank in now.ranks {
    rank == settled or now.layout.block(block) == was.block(block)
  })
    and every at in 0..was.size() {
      if was.is_used(at) {
        now.layout.owner(at) == was.owner(at)
          and now.layout.turn(at) < @first_turn
          and (now.word(at) == @stage.word(at) or (was.is_object(at) and now.has_passed(at)))
      } else {
        not now.layout.is_used(at)
          or (now.rank(at) == settled and now.layout.turn(at) >= @first_turn)
      }
    }
}

// A walk through this rank's block is at `from`, with `left` words of survivors still to come.
spec fn Outset.has_left(self, rank: Int, from: Int, left: Int) -> Bool {
  (layout, block) = (@stage.layout, @census.tally(rank).block)
  rank < settled
    and if rank_of(@census.ranks, block) != rank {
      left == 0
    } else {
      left == marked_words(layout, @stage.words, from, layout.end_of(block))
        and (left == 0 or (layout.is_object(from) and layout.block_of(from) == block))
    }
}

proof fn walk_begins(outset: Outset, space: Space, rank: Int, tally: Tally) {
  spec start = space.layout.start_of(tally.block)

  require outset.has_reached(space, rank, 0), outset.has_tally(rank, tally)

  claim outset.has_reached(space, rank, start) and outset.has_left(rank, start, tally.live_words)

  passes_no_survivor(
    outset,
    outset.stage_at(space, rank, 0),
    rank,
    space.layout.start_of(tally.block),
  )
}

// The tally has the next object in it just if that's marked.
proof fn walk_is_counted(outset: Outset, space: Space, rank: Int, from: Int, left: Int) {
  spec header = outset.stage.word(from)
  spec size = object.size(header)
  spec live_words = if object.has(header, marked) { size } else { 0 }

  require outset.has_reached(space, rank, from), outset.has_left(rank, from, left), left > 0

  claim is_at_object(outset.stage_at(space, rank, from))
  claim 0 <= from < space.words.size
    and space.words[from] == header
    and size == space.layout.owner(from).size
  claim live_words <= left and live_words <= outset.census.tally(rank).largest_words
  claim outset.has_left(rank, from + size, left - live_words)

  (layout, words) = (outset.stage.layout, outset.stage.words)
  next_is_object(layout, from)
  body_counts_for_nothing(
    layout,
    words,
    from + 1,
    layout.owner(from).end(),
    layout.end_of(layout.block_of(from)),
  )
}

proof fn body_counts_for_nothing(layout: Layout, words: [u32], from: Int, next: Int, end: Int) {
  require from <= next <= end, every at in from..next { not layout.is_object(at) }
  decreases next - from
  claim marked_words(layout, words, from, end) == marked_words(layout, words, next, end)

  if from < next { body_counts_for_nothing(layout, words, from + 1, next, end) }
}

spec fn is_at_object(stage: Stage) -> Bool {
  stage.layout.is_object(stage.next_address)
    and stage.rank(stage.next_address) == stage.next_rank < settled
}

proof fn walk_passes_garbage(outset: Outset, space: Space, rank: Int, from: Int) {
  spec stage = outset.stage_at(space, rank, from)

  require outset.has_reached(space, rank, from), is_at_object(stage), not stage.is_live(from)

  claim outset.has_reached(space, rank, space.layout.owner(from).end())

  passes_no_survivor(outset, stage, rank, space.layout.owner(from).end())
}

proof fn walk_passes_survivor(outset: Outset, before: Space, after: Space, rank: Int, from: Int) {
  spec was = outset.stage_at(before, rank, from)
  spec next = before.layout.owner(from).end()

  require outset.has_reached(before, rank, from), is_at_object(was), was.is_live(from)
  require after.has_moved(before, from, was.word(from))

  claim outset.has_reached(after, rank, next)

  now = outset.stage_at(after, rank, next)
  next_is_object(before.layout, from)

  // Space has put the copy in unused memory, in a block that this collection won't evacuate.
  prove has_moved_one(was, now, from, now.word(from))
  move_keeps_graph(was, now, from, now.word(from))
  prove outset.census.has_ranked(after.layout)
  prove outset.has_only_copied(now)
}

// The live object at `from` has been copied to unused memory at `to`, and that's live in its place.
spec fn has_moved_one(was: Stage, now: Stage, from: Int, to: Int) -> Bool {
  moved = Object { ..was.layout.owner(from), address: to }
  now.roots == was.roots
    and now.ranks == was.ranks
    and now.original == was.original
    and now.layout.is_valid()
    and now.layout.has_shape_of(was.layout)
    and now.words.size == was.words.size
    and was.is_live(from)
    and was.rank(from) != settled
    and now.layout.is_object(to)
    and now.word(from) == to
    and now.word(to) == was.word(from) & ~marked
    and now.layout.origin(to) == was.layout.origin(from)
    and every at in 0..now.layout.size() {
      if to <= at < moved.end() {
        not was.layout.is_used(at)
          and now.layout.owner(at) == moved
          and now.rank(at) == settled
          and (at == to or now.word(at) == was.word(from + at - to))
      } else {
        now.layout.owner(at) == was.layout.owner(at)
          and now.layout.origin(at) == was.layout.origin(at)
          and (at == from or now.word(at) == was.word(at))
          and (not was.layout.is_object(at)
            or now.has_passed(at) == (was.has_passed(at) or at == from))
      }
    }
}

proof fn move_keeps_graph(was: Stage, now: Stage, from: Int, to: Int) {
  require was.is_intact(), has_moved_one(was, now, from, to)
  claim now.is_intact()

  object.flags_are_apart(was.word(from), marked)
  next_is_object(was.layout, from)
  prove every at in 0..now.layout.size() {
    now.is_live(at) == (at == to or (at != from and was.is_live(at)))
  }

  prove every at in 0..now.layout.size() {
    if at == from or was.is_forwarded(at) { now.is_forwarded(at) }
  }

  prove every at in 0..now.layout.size() { now.has_content_at(at) } by {
    if now.layout.owner(at).address == to {
      prove was.has_content_at(from + at - to)
    } else {
      prove was.has_content_at(at)
    }
  }
}

proof fn walk_ends(outset: Outset, space: Space, rank: Int, from: Int) {
  require outset.has_reached(space, rank, from), outset.has_left(rank, from, 0)
  claim outset.has_reached(space, rank + 1, 0)

  layout = outset.stage.layout
  zero_means_unmarked(
    layout,
    outset.stage.words,
    from,
    layout.end_of(outset.census.tally(rank).block),
  )
  passes_no_survivor(outset, outset.stage_at(space, rank, from), rank + 1, 0)
}

proof fn passes_no_survivor(outset: Outset, was: Stage, next_rank: Int, next_address: Int) {
  spec now = Stage { ..was, next_rank, next_address }

  require was.is_intact(), outset.has_only_copied(was)
  require every at in 0..was.layout.size() {
    if was.layout.is_object(at) and now.has_passed(at) != was.has_passed(at) {
      now.has_passed(at) and not was.is_live(at)
    }
  }

  claim now.is_intact() and outset.has_only_copied(now)
}
