// Redirects the references into a window, once its survivors have been copied and each one's old
// header holds the address of its copy.
//
// A reference is noted only if its target moves before its holder. Otherwise the holder's copy is
// scanned in time, and the reference is repaired or noted then, at its new address. So no note is
// ever left with the address of a slot in a released block. A large object never moves, so all of
// its references to small ones are noted.

part proofs/repair, proofs/repair_by_notes

import ./census { Census, rank_of, settled }
import ./copying { Outset }
import ./directory { Directory }
import ./notes { Notes }
import ./object { marked, null }
import ./proofs/stage { Stage }
import ./space { Position, Space }
import ./window { Window }
import ../promises/layout { Layout, next_is_object, turn_at, word_at }

// A scan redirects this many slots at a time, so that their cache misses overlap.
const batch_size = 64

type BatchCount = Int where 0 <= it < batch_size
data Batch { slots: [u32; batch_size] = [0; batch_size], count: BatchCount = 0 }

fn Batch.waiting(self) -> [u32] { @slots[..@count] }

pub fn roots(
  edit slots: [u32],
  space: Space,
  census: Census,
  window: Window,
  plan: ProofOnly<Plan>,
) {
  claim if plan.is_for(space, census, window)
      and plan.stage.words == space.words
      and plan.stage.roots == old slots {
    plan.has_repaired_roots(slots)
  }

  for edit slot in slots {
    if slot != null and census.ranks[space.block_of(slot)] < window.end { slot = space.words[slot] }
  }
}

// Repairs the noted slots, and the window's copies, which begin at `first_copy`.
pub fn by_notes(
  edit space: Space,
  edit notes: Notes,
  census: Census,
  window: Window,
  first_copy: Position,
  plan: ProofOnly<Plan>,
) {
  require notes.are_complete_before(window.end)

  spec turn = first_copy.turn()
  spec sound = plan.is_for(old space, census, window)
    and plan.can_use_notes(old space.words, old notes, window, first_copy)
  claim if sound { plan.is_done(space.words, notes) }

  for rank in window.start..window.end {
    while notes.newest(rank) is some(slots) {
      invariant if sound { plan.has_drained(space.words, notes, turn, rank) }

      spec before = Drained { words: space.words, notes, slots }
      redirect(edit space.words, slots)
      notes.drop_newest(rank)
      proof if sound {
        chunk_is_repaired(plan, before, space.words, notes, turn, rank)
      }
    }
  }

  proof if sound { draining_ends(plan, space.words, notes, turn) }
  scan_copies(edit space, edit notes, census, window, first_copy, plan)
}

// Looks at every live object instead. It takes fresh notes on the way, which may spare the next
// passes a rescan.
pub fn by_rescan(
  edit space: Space,
  edit notes: Notes,
  census: Census,
  window: Window,
  plan: ProofOnly<Plan>,
) {
  spec sound = plan.is_for(old space, census, window)
    and plan.rescans
    and plan.stage.words == old space.words
    and census.is_waiting_from(window.end)
  claim if sound { plan.is_done(space.words, notes) }

  notes.restart(census.tallies().size)
  proof if sound { rescan_begins(plan, space, notes, census, window) }
  for place in 0..space.directory.count {
    invariant if sound {
      plan.has_scanned(space.words, notes, plan.piece_turn(place), [])
    }

    scan_piece(edit space, edit notes, census, window, place, plan)
  }

  scan_copies(edit space, edit notes, census, window, Position {}, plan)
  for rank in window.end..census.tallies().size {
    invariant if sound { plan.has_scanned(space.words, notes, waiting_turn(rank), []) }

    tally = census.tallies()[rank]
    if tally.live_words > 0 {
      scan_block(edit space, edit notes, census, window, tally.block, 0, plan)
    } else {
      proof if sound {
        scan_skips(plan, space.words, notes, [], waiting_turn(rank), waiting_turn(rank + 1))
      }
    }
  }

  proof if sound {
    scan_skips(plan, space.words, notes, [], waiting_turn(census.size()), waiting_turn(settled))
  }
}

fn scan_copies(
  edit space: Space,
  edit notes: Notes,
  census: Census,
  window: Window,
  from: Position,
  plan: ProofOnly<Plan>,
) {
  spec sound = plan.is_for(old space, census, window)
    and can_scan_from(plan.stage.layout, from)
    and plan.has_scanned(old space.words, old notes, from.turn(), [])
  claim if sound {
    plan.has_scanned(space.words, notes, waiting_turn(window.end), [])
  }

  spec var turn = from.turn()
  for index in from.index..space.filled_blocks().size {
    invariant turn == if index == from.index { from.turn() } else { turn_at(index, 0) }
    invariant if sound { plan.has_scanned(space.words, notes, turn, []) }

    block = space.filled_blocks()[index]
    offset = if index == from.index { from.offset } else { 0 }
    scan_block(edit space, edit notes, census, window, block, offset, plan)
    spec turn = turn_at(index + 1, 0)
  }

  proof if sound {
    scan_skips(plan, space.words, notes, [], turn, waiting_turn(window.end))
  }
}

// Repairs or notes the references of a block's live objects, from `offset` on.
fn scan_block(
  edit space: Space,
  edit notes: Notes,
  census: Census,
  window: Window,
  block: u32,
  offset: Size,
  plan: ProofOnly<Plan>,
) {
  spec sound = plan.can_scan(old space, census, window, block)
    and not plan.stage.layout.is_large(block)
    and offset <= 1 << 15
    and is_boundary(plan.stage.layout, block, plan.stage.layout.start_of(block) + offset)
    and plan.has_scanned(old space.words, old notes, plan.first_turn_in(block) + offset, [])
  claim if sound {
    plan.has_scanned(space.words, notes, plan.turn_after(block), [])
  }

  holder_rank = census.ranks[block]
  end = space.end_of(block)
  var address = space.start_of(block) + offset
  var batch = Batch {}
  while address < end {
    invariant if sound {
      is_boundary(space.layout, block, address)
        and address <= space.layout.start_of(block) + (1 << 15)
        and plan.has_scanned(space.words, notes, plan.turn_in(block, address), batch.waiting())
    }

    header = space.header_in_walk(address)
    spec var scanned = address + 1
    proof if sound {
      scan_passes_header(plan, space, notes, census, window, batch.waiting(), block, address)
    }

    // Copies are all live, and have lost their marks.
    if holder_rank == settled or object.has(header, marked) {
      for slot in address + 1..address + 1 + object.ref_count(header) {
        invariant if sound {
          plan.has_scanned(space.words, notes, plan.turn_in(block, slot), batch.waiting())
        }

        scan_slot(edit space, edit notes, edit batch, census, window, slot, holder_rank, plan)
      }

      spec scanned += object.ref_count(header)
    }

    proof if sound {
      scan_passes_rest(plan, space, notes, census, window, batch.waiting(), address, scanned)
    }

    address += object.size(header)
  }

  proof if sound {
    scan_passes_gap(plan, space, notes, census, window, batch.waiting(), block, address)
  }

  spec unflushed = space.words
  redirect(edit space.words, batch.waiting())
  proof if sound {
    batch_is_repaired(plan, unflushed, space.words, plan.turn_after(block), batch.waiting())
  }
}

// Repairs or notes the references in one block of a large object. Only live ones are left by now.
fn scan_piece(
  edit space: Space,
  edit notes: Notes,
  census: Census,
  window: Window,
  place: Int,
  plan: ProofOnly<Plan>,
) {
  spec first = plan.piece_turn(place)
  spec last = plan.piece_turn(place + 1)
  spec sound = plan.is_for(old space, census, window)
    and plan.has_scanned(old space.words, old notes, first, [])
  claim if sound { plan.has_scanned(space.words, notes, last, []) }

  (start, end) = space.slots_in_piece(place)
  spec block = plan.directory.piece(place).block
  proof if sound {
    piece_has_turns(plan, space, census, window, place)
    scan_skips(plan, space.words, notes, [], first, plan.turn_in(block, start))
  }

  var batch = Batch {}
  for slot in start..end {
    invariant if sound {
      plan.has_scanned(space.words, notes, plan.turn_in(block, slot), batch.waiting())
    }

    scan_slot(edit space, edit notes, edit batch, census, window, slot, settled, plan)
  }

  proof if sound {
    scan_skips(plan, space.words, notes, batch.waiting(), plan.turn_in(block, end), last)
  }

  spec unflushed = space.words
  redirect(edit space.words, batch.waiting())
  proof if sound {
    batch_is_repaired(plan, unflushed, space.words, last, batch.waiting())
  }
}

inline fn scan_slot(
  edit space: Space,
  edit notes: Notes,
  edit batch: Batch,
  census: Census,
  window: Window,
  slot: Int,
  holder_rank: u32,
  plan: ProofOnly<Plan>,
) {
  spec block = plan.stage.layout.block_of(slot)
  spec turn = plan.turn_in(block, slot)
  spec sound = plan.can_scan(old space, census, window, block)
    and plan.stage.is_live_slot(slot)
    and holder_rank == plan.stage.rank(slot)
    and plan.has_scanned(old space.words, old notes, turn, (old batch).waiting())
  claim if sound {
    plan.has_scanned(space.words, notes, turn + 1, batch.waiting())
  }

  target = space.words[slot]
  proof if sound {
    turn_is_unique(plan, space, census, window, slot)
    prove target == plan.stage.word(slot) and batch.waiting().count_of(u32(slot)) == 0
  }

  if target == null { return }
  rank = census.ranks[space.block_of(target)]
  if rank < window.end {
    batch.slots[batch.count] = u32(slot)
    spec batched = batch.slots[..batch.count + 1]
    prove batched == (old batch).waiting() + [u32(slot)]
    prove if sound { plan.has_scanned(space.words, notes, turn + 1, batched) }
    batch.count = (batch.count + 1) % batch_size
    if batch.count == 0 {
      redirect(edit space.words, batch.slots)
      proof if sound {
        batch_is_repaired(plan, old space.words, space.words, turn + 1, batched)
      }
    }
  } else if rank < holder_rank {
    notes.add(rank, u32(slot))
  }
}

fn redirect(edit words: [u32], slots: [u32]) {
  claim are_redirected(old words, words, slots)

  for slot in slots { words[slot] = words[words[slot]] }
}
