// Chooses how many blocks a pass evacuates.
//
// Adding up live words isn't enough, since an object that doesn't fit at the end of a block leaves
// a gap there. The gap is smaller than that object, so each block's largest survivor bounds it.

import ./census { Tally }
import ./space { Spare }

// The blocks that one pass evacuates, as a range of ranks.
pub data Window { start: Size, end: Size }

// How many of the waiting blocks, from the first, have survivors that are sure to fit in `spare`.
pub fn window_size(waiting: [Tally], spare: Spare, block_words: Size) -> Int {
  var left = spare
  for count, tally in waiting {
    left = least_left(left, tally, block_words) else return count
  }

  waiting.size
}

// The least that can be spare once a block's survivors are copied, or none if they may not fit.
fn least_left(spare: Spare, tally: Tally, block_words: Size) -> Spare? {
  require tally.live_words <= block_words

  if tally.live_words <= spare.room {
    return Spare { ..spare, room: spare.room - tally.live_words }
  }

  if spare.blocks == 0 { return none }

  // The survivors came from one block, so those that miss the open block all fit in the next.
  surely_placed = max(0, spare.room - tally.largest_words + 1)
  Spare { blocks: spare.blocks - 1, room: block_words - (tally.live_words - surely_placed) }
}
