// Redirects the references into a window, once its survivors have been copied and each one's old
// header holds the address of its copy.
//
// A reference is noted only if its target moves before its holder. Otherwise the holder's copy is
// scanned in time, and the reference is repaired or noted then, at its new address. So no note is
// ever left with the address of a slot in a released block.

import ./census { Census, settled }
import ./notes { Notes }
import ./object { marked, null }
import ./space { Position, Space }
import ./window { Window }

// A scan redirects this many slots at a time, so that their cache misses overlap.
const batch_size = 64

pub fn roots(edit slots: [u32], space: Space, census: Census, window: Window) {
  for edit slot in slots {
    if slot != null and census.ranks[space.block_of(slot)] < window.end { slot = space.words[slot] }
  }
}

// Repairs the noted slots, and the window's copies, which begin at `first_copy`.
pub fn by_notes(
  edit space: Space,
  edit notes: Notes,
  census: Census,
  window: Window,
  first_copy: Position,
) {
  require notes.are_complete_before(window.end)

  for rank in window.start..window.end {
    while notes.newest(rank) is some(slots) {
      redirect(edit space.words, slots)
      notes.drop_newest(rank)
    }
  }

  scan_copies(edit space, edit notes, census, window, first_copy)
}

// Looks at every live object instead. It takes fresh notes on the way, which may spare the next
// passes a rescan.
pub fn by_rescan(edit space: Space, edit notes: Notes, census: Census, window: Window) {
  notes.restart(census.tallies().size)
  scan_copies(edit space, edit notes, census, window, Position {})
  for tally in census.tallies()[window.end..] {
    if tally.live_words > 0 {
      scan_block(edit space, edit notes, census, window, tally.block, 0)
    }
  }
}

fn scan_copies(
  edit space: Space,
  edit notes: Notes,
  census: Census,
  window: Window,
  from: Position,
) {
  for index in from.index..space.filled_blocks().size {
    block = space.filled_blocks()[index]
    offset = if index == from.index { from.offset } else { 0 }
    scan_block(edit space, edit notes, census, window, block, offset)
  }
}

// Repairs or notes the references of a block's live objects, from `offset` on.
fn scan_block(
  edit space: Space,
  edit notes: Notes,
  census: Census,
  window: Window,
  block: u32,
  offset: Size,
) {
  holder_rank = census.ranks[block]
  end = space.end_of(block)
  var address = space.start_of(block) + offset
  var batch = [u32(0); batch_size], batched = 0
  while address < end {
    header = space.header_in_walk(address)

    // Copies are all live, and have lost their marks.
    if holder_rank == settled or object.has(header, marked) {
      for slot in address + 1..address + 1 + object.ref_count(header) {
        target = space.words[slot]
        if target == null { continue }
        rank = census.ranks[space.block_of(target)]
        if rank < window.end {
          batch[batched] = u32(slot)
          batched = (batched + 1) % batch_size
          if batched == 0 { redirect(edit space.words, batch) }
        } else if rank < holder_rank {
          notes.add(rank, u32(slot))
        }
      }
    }

    address += object.size(header)
  }

  redirect(edit space.words, batch[..batched])
}

fn redirect(edit words: [u32], slots: [u32]) {
  for slot in slots { words[slot] = words[words[slot]] }
}
