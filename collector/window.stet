// Chooses how many blocks a pass evacuates.
//
// Adding up live words isn't enough, since an object that doesn't fit at the end of a block leaves
// a gap there. The gap is smaller than that object, so each block's largest survivor bounds it.

import ./census { Tally }
import ./space { Spare }
import ../promises/packing { Left, after_block, after_window }

// The blocks that one pass evacuates, as a range of ranks.
pub data Window { start: Size, end: Size }

// How many of the waiting blocks, from the first, have survivors that are sure to fit in `spare`.
pub fn window_size(waiting: [Tally], spare: Spare, block_words: Size) -> Int {
  require spare.room <= block_words
  claim 0 <= result <= waiting.size

  // Whatever objects the tallies stand for, copying them never takes a block that isn't there.
  claim every survivors: [List<u32>] {
    if are_tallied(survivors, waiting) {
      after_window(spare.left(), survivors, result, block_words).blocks >= 0
    }
  }

  claim is_sure_to_fit(waiting[..result], spare.left(), block_words)

  // Each free block lets at least one more block in, so a collection always makes progress.
  claim result >= min(spare.blocks, waiting.size)

  var left = spare
  for count, tally in waiting {
    invariant left.blocks >= spare.blocks - count
    invariant left.left() == estimate(waiting[..count], spare.left(), block_words)

    // The estimate never promises more than is really left.
    invariant every survivors: [List<u32>] {
      if are_tallied(survivors, waiting) {
        is_at_least(after_window(spare.left(), survivors, count, block_words), left.left())
      }
    }

    next = least_left(left, tally, block_words) else return count
    prove every survivors: [List<u32>] {
      if are_tallied(survivors, waiting) {
        is_at_least(after_window(spare.left(), survivors, count + 1, block_words), next.left())
      }
    } by {
      gap_is_bounded(
        after_window(spare.left(), survivors, count, block_words),
        survivors[count],
        tally.largest_words,
        block_words,
      )
    }

    left = next
  }

  waiting.size
}

// The least that can be spare once a block's survivors are copied, or none if they may not fit.
fn least_left(spare: Spare, tally: Tally, block_words: Size) -> Spare? {
  require tally.live_words <= block_words

  if tally.live_words <= spare.room {
    return Spare { ..spare, room: spare.room - tally.live_words }
  }

  if spare.blocks == 0 { return none }

  // The survivors came from one block, so those that miss the open block all fit in the next.
  surely_placed = max(0, spare.room - tally.largest_words + 1)
  Spare { blocks: spare.blocks - 1, room: block_words - (tally.live_words - surely_placed) }
}

// The least that's left once one block's survivors are copied.
pub spec fn after_tally(left: Left, tally: Tally, block_words: Int) -> Left {
  if tally.live_words <= left.room { return Left { ..left, room: left.room - tally.live_words } }
  surely_placed = max(0, left.room - tally.largest_words + 1)
  Left { blocks: left.blocks - 1, room: block_words - tally.live_words + surely_placed }
}

pub spec fn estimate(tallies: [Tally], left: Left, block_words: Int) -> Left {
  claim result.room <= max(left.room, block_words)

  last = tallies.last() else return left
  after_tally(estimate(tallies[..tallies.size - 1], left, block_words), last, block_words)
}

pub spec fn is_sure_to_fit(tallies: [Tally], left: Left, block_words: Int) -> Bool {
  left.room <= block_words and every i, tally in tallies {
    tally.live_words <= block_words and estimate(tallies[..i + 1], left, block_words).blocks >= 0
  }
}

// Whether each block's survivors could have these sizes.
spec fn are_tallied(survivors: [List<u32>], tallies: [Tally]) -> Bool {
  survivors.size == tallies.size and every i, sizes in survivors {
    sizes.sum() == tallies[i].live_words
      and every size in sizes { size <= tallies[i].largest_words }
  }
}

pub spec fn is_at_least(actual: Left, least: Left) -> Bool {
  actual.room >= 0
    and (actual.blocks > least.blocks
      or (actual.blocks == least.blocks and actual.room >= least.room))
}

// A block's survivors open at most one block, and leave a gap that's smaller than the largest of
// them.
proof fn gap_is_bounded(before: Left, sizes: [u32], largest: Int, block_words: Int) {
  require before.room >= 0, sizes.sum() <= block_words, every size in sizes { size <= largest }

  spec left = after_block(before, sizes, block_words)
  claim if sizes.sum() <= before.room {
    left.blocks == before.blocks and left.room == before.room - sizes.sum()
  } else {
    left.blocks == before.blocks - 1
      and left.room >= block_words - sizes.sum() + max(0, before.room - largest + 1)
  }

  if sizes.size > 0 {
    gap_is_bounded(before, sizes[..sizes.size - 1], largest, block_words)
  }
}
