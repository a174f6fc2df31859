// Frees the blocks that have no live objects, or none any more.

import ./census { Census, counts_are_kept, rank_of, settled }
import ./copying { blocks_with_survivors }
import ./notes { Notes }
import ./proofs/stage { Stage }
import ./space { Space }
import ./window { Window }
import ../promises/layout { Layout, no_object }

// A block with no survivors needs no pass, and releasing it first makes the windows larger.
pub fn dead_blocks(edit space: Space, edit census: Census) {
  spec was = old census
  spec sound = (old space).is_valid()
    and was.has_ranked(old space.layout)
    and every rank in 0..was.size() { was.has_block(rank) }
  claim space.free_count >= old space.free_count
  claim if sound {
    has_only_released(space, census, old space.layout, was.ranks)
      and has_settled_dead(census, was, was.size())
  }

  for rank in 0..census.tallies().size {
    invariant if sound {
      has_only_released(space, census, old space.layout, was.ranks)
        and has_settled_dead(census, was, rank)
    }

    tally = census.tallies()[rank]
    if tally.live_words == 0 { one_block(edit space, edit census, tally.block) }
  }
}

// Returns how many blocks it released.
pub fn emptied_blocks(edit space: Space, edit census: Census, window: Window) -> Int {
  proved require window.start <= window.end <= census.tallies().size

  spec was = old census
  spec sound = (old space).is_valid()
    and was.has_ranked(old space.layout)
    and was.is_waiting_from(window.start)
  claim result == blocks_with_survivors(census.tallies()[window.start..window.end])
  claim space.free_count == old space.free_count + result
  claim if sound {
    has_only_released(space, census, old space.layout, was.ranks)
      and has_settled(census, was, window.start, window.end)
  }

  var released_blocks = 0
  for rank in window.start..window.end {
    invariant released_blocks == blocks_with_survivors(census.tallies()[window.start..rank])
    invariant if sound {
      has_only_released(space, census, old space.layout, was.ranks)
        and has_settled(census, was, window.start, rank)
    }

    tally = census.tallies()[rank]
    if tally.live_words == 0 { continue }
    one_block(edit space, edit census, tally.block)
    released_blocks += 1
  }

  released_blocks
}

fn one_block(edit space: Space, edit census: Census, block: u32) {
  census.settle(block)
  space.release(block)
}

spec fn has_settled_dead(now: Census, was: Census, end: Int) -> Bool {
  every block, rank in was.ranks {
    rank_of(now.ranks, block)
      == if rank < end and was.tally(rank).live_words == 0 { settled } else { rank }
  }
}

spec fn has_settled(now: Census, was: Census, start: Int, end: Int) -> Bool {
  every block, rank in was.ranks {
    rank_of(now.ranks, block) == if start <= rank < end { settled } else { rank }
  }
}

// The blocks that have lost their ranks are empty, and the others are as they were.
spec fn has_only_released(space: Space, census: Census, layout: Layout, ranks: [u32]) -> Bool {
  now = space.layout
  space.is_valid()
    and census.has_ranked(now)
    and now.has_shape_of(layout)
    and now.origins == layout.origins
    and (every block, rank in census.ranks {
      if rank == rank_of(ranks, block) {
        now.block(block) == layout.block(block)
      } else {
        rank == settled
      }
    })
    and every at in 0..now.size() {
      block = now.block_of(at)
      now.owner(at)
        == if rank_of(census.ranks, block) == rank_of(ranks, block) {
          layout.owner(at)
        } else {
          no_object()
        }
    }
}

pub proof fn harms_nothing(
  was: Stage,
  counted: Census,
  space: Space,
  census: Census,
  notes: Notes,
) {
  spec now = Stage { ..was, layout: space.layout, ranks: census.ranks }

  require was.is_steady(notes), counted.has_counted(was.layout, was.words, was.next_rank)
  require counted.ranks == was.ranks, census.has_tallies_of(counted)
  require has_only_released(space, census, was.layout, was.ranks)
  require every at in 0..was.layout.size() { not was.is_live(at) or now.rank(at) == was.rank(at) }

  claim now.is_steady(notes) and census.has_counted(now.layout, now.words, now.next_rank)

  prove every at in 0..now.layout.size() { now.is_live(at) == was.is_live(at) }
  prove every at in 0..now.layout.size() { now.is_live_slot(at) == was.is_live_slot(at) }
  prove every at in 0..now.layout.size() { now.has_content_at(at) } by {
    prove was.has_content_at(at)
  }

  counts_are_kept(
    counted, was.layout, was.words, census, now.layout, now.words, was.next_rank, was.next_rank,
  )
}
