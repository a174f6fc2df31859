// Copies a window's survivors into the spare memory.

part proofs/copying

import ./census {
  Census, Tally, counts_differ_at, marked_words, rank_of, settled, zero_means_unmarked,
}
import ./object { marked }
import ./proofs/stage { Stage }
import ./space { Space }
import ./window { after_tally, estimate, is_at_least, is_sure_to_fit }
import ../promises/layout { Layout, Object, next_is_object }

pub spec fn blocks_with_survivors(tallies: [Tally]) -> Int {
  tallies.count(tally => tally.live_words > 0)
}

pub fn copy_window(edit space: Space, tallies: [Tally], outset: ProofOnly<Outset>) {
  proved require is_sure_to_fit(tallies, space.left(), space.block_words)

  // It takes no more blocks than the pass will give back.
  claim space.free_count >= old space.free_count - blocks_with_survivors(tallies)

  // Each of the window's survivors gets one true copy, and nothing else does.
  spec first = outset.stage.next_rank
  spec sound = outset.has_reached(old space, first, 0)
    and every i, tally in tallies { outset.has_tally(first + i, tally) }
  claim if sound { outset.has_reached(space, first + tallies.size, 0) }

  for done, tally in tallies {
    invariant space.free_count >= old space.free_count - blocks_with_survivors(tallies[..done])
    invariant is_at_least(
      space.left(),
      estimate(tallies[..done], (old space).left(), space.block_words),
    )

    copy_survivors(edit space, tally, outset, proof_only(done))
  }
}

// Copies a block's marked objects, and overwrites each one's header with the address of its copy.
fn copy_survivors(
  edit space: Space,
  tally: Tally,
  outset: ProofOnly<Outset>,
  done: ProofOnly<Size>,
) {
  spec before = (old space).left()
  proved require tally.live_words <= space.block_words, space.can_place(tally.live_words)
  claim is_at_least(space.left(), after_tally(before, tally, space.block_words))

  spec rank = outset.stage.next_rank + done
  spec sound = outset.has_reached(old space, rank, 0) and outset.has_tally(rank, tally)
  claim if sound { outset.has_reached(space, rank + 1, 0) }

  var from = space.start_of(tally.block), left = Int(tally.live_words)
  proof if sound { walk_begins(outset, space, rank, tally) }
  while left > 0 {
    spec copied = tally.live_words - left

    invariant if copied <= before.room {
      space.free_count == before.blocks and space.left().room == before.room - copied
    } else {
      space.free_count == before.blocks - 1
        and space.left().room >= after_tally(before, tally, space.block_words).room + left
    }

    invariant if sound {
      outset.has_reached(space, rank, from) and outset.has_left(rank, from, left)
    }

    header = space.header_in_walk(from)
    size = object.size(header)
    spec earlier = space
    proof if sound { walk_is_counted(outset, space, rank, from, left) }
    if object.has(header, marked) {
      if size > left or size > tally.largest_words {
        // Only a damaged heap gets here.
        prove not sound
        panic("a survivor wasn't counted")
      }

      space.move_object(from, header)
      left -= size
      proof if sound { walk_passes_survivor(outset, earlier, space, rank, from) }
    } else {
      proof if sound { walk_passes_garbage(outset, space, rank, from) }
    }

    from += size
  }

  proof if sound { walk_ends(outset, space, rank, from) }
}
