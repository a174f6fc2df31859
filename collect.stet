// A collection: one marking, and then a pass for each window of blocks.
//
// Blocks are evacuated oldest first, and each one's survivors in order, so objects stay in the
// order that they were allocated in. Large objects stay where they are.

part of markcopy

import ./collector/census { Tally }
import ./collector/copying { Outset, copy_window }
import ./collector/proofs/stage { Stage, swept_heap_is_steady }
import ./collector/release
import ./collector/repair { Plan }
import ./collector/window { Window, is_sure_to_fit, window_size }

// What one pass did.
pub data Pass {
  // The window's blocks, which are now free.
  released_blocks: Int,
  copied_bytes: Int,
  // The window's notes had overflowed, so every live object was looked at.
  rescanned: Bool,
  // The most memory that was in use at once during the pass, counted as in Report.
  peak_bytes: Int,
}

// What a whole collection did.
pub data Report {
  passes: Int = 0,
  // How many of the passes had to rescan.
  rescans: Int = 0,
  live_bytes: Int = 0,
  // How many more blocks are free than before.
  freed_blocks: Int = 0,
  // The most memory that was in use at once: whole blocks, whole chunks of notes, and all of
  // `budget.table_bytes()`.
  peak_bytes: Int = 0,
}

// Frees every object that the roots don't reach, and packs the small ones that are left together.
// Every Ref from before the call expires.
pub fn Heap.collect(edit self) -> Report {
  claim if (old self).is_sound() { @has_collected(old self) }
  claim result.peak_bytes <= @budget.limit_bytes
  claim never allocates
  claim terminates

  @collect_watching((_, _) => {})
}

// Collects, and calls `after_pass` after each pass. It can read the whole heap, but the Refs that
// it gets expire at the next pass.
pub fn Heap.collect_watching(edit self, after_pass: fn(Heap, Pass)) -> Report {
  spec sound = (old self).is_sound()
  claim if sound { @has_collected(old self) }
  claim @epoch > old @epoch
  claim result.peak_bytes <= @budget.limit_bytes
  claim result.passes == Heap.evacuate.calls.size and result.passes == Heap.show.calls.size

  // After each pass, the roots reach the same graph, and none of it is in a released block.
  claim before Heap.show(between) {
    if sound {
      between.image().has_graph_of((old self).image()) and between.reaches_no_released_block()
    }
  }

  // The calls that read a heap work then too, though it isn't sound until the last pass.
  claim before Heap.show(between) {
    if sound { between.is_readable() }
  }

  claim before Heap.show(between, pass) { pass.peak_bytes <= between.budget.limit_bytes }

  free_before = @space.free_count
  var report = @mark(), start = 0

  // Marking has released the blocks with no survivors, but they keep their tallies. They need no
  // room, so they usually just join a window. If there are no other blocks, they'd be a window by
  // themselves, and a pass that did nothing would be counted and shown to `after_pass`.
  has_small_survivors = live_bytes(@census.tallies()) > 0
  while has_small_survivors and start < @census.tallies().size {
    // Marking sets this up, each pass restores it, and the claims about the graph follow from it.
    invariant if sound {
      @is_between_passes(start) and @space.original == (old self).image()
    }

    window = @window_from(start)
    pass = @evacuate(window)
    report.passes += 1
    report.rescans += Int(pass.rescanned)
    report.peak_bytes = max(report.peak_bytes, pass.peak_bytes)
    proof if sound { can_be_read(self, window.end) }
    @show(pass, after_pass)
    start = window.end
  }

  proof if sound { collection_ends(self, start) }
  report.freed_blocks = @space.free_count - free_before
  report
}

// This is a function so that a claim can name its calls.
fn Heap.show(self, pass: Pass, after_pass: fn(Heap, Pass)) { after_pass(self, pass) }

// Marks the heap, and releases the blocks that have no survivors. Returns the report so far.
fn Heap.mark(edit self) -> Report {
  spec sound = (old self).is_sound()
  claim if sound {
    @is_between_passes(0) and @space.original == (old self).image()
  }

  claim result.passes == 0 and result.peak_bytes <= @budget.limit_bytes
  claim @epoch > old @epoch

  @census.begin(@space.filled_blocks())
  @space.begin_evacuation(proof_only(@roots))
  @notes.restart(@census.tallies().size)
  prove if sound {
    every rank in 0..@census.size() { @census.has_block(rank) }
  }

  proof if sound { nothing_is_counted(@space, @census) }
  @marker.mark(@roots, edit @space, edit @census, edit @notes)

  peak_bytes = take_peak_bytes(@budget, @space, edit @notes)
  spec unswept = @space
  large_bytes = @space.sweep_large() * word_bytes
  spec marked = Stage.of(@space, @census, @roots, 0)
  spec counted = @census
  proof if sound {
    swept_heap_is_steady(unswept, @space, @census, @notes)
    survivors_are_counted(marked, counted)
  }

  release.dead_blocks(edit @space, edit @census)
  proof if sound {
    release.harms_nothing(marked, counted, @space, @census, @notes)
  }

  @epoch += 1

  Report { live_bytes: live_bytes(@census.tallies()) + large_bytes, peak_bytes }
}

fn live_bytes(tallies: [Tally]) -> Int { tallies.sum(tally => Int(tally.live_words)) * word_bytes }

// The peak of a marking or a pass, which calls this just before it releases blocks. It's exact
// because neither adds or frees a note until it has taken all the blocks that it needs.
fn take_peak_bytes(budget: Budget, space: Space, edit notes: Notes) -> Int {
  claim if notes.pool_bytes() == budget.notes_bytes { result <= budget.limit_bytes }

  used_blocks = budget.block_count - space.free_count
  used_blocks * budget.block_bytes + notes.take_peak_bytes() + budget.table_bytes()
}

fn Heap.window_from(self, start: Size) -> Window {
  proved require start < @census.tallies().size

  // A window is never empty, since one free block is enough for it.
  claim start == result.start < result.end <= @census.tallies().size
  claim is_sure_to_fit(@census.tallies()[start..result.end], @space.left(), @space.block_words)

  size = window_size(@census.tallies()[start..], @space.spare(), @space.block_words)
  Window { start, end: start + size }
}

fn Heap.evacuate(edit self, window: Window) -> Pass {
  proved require window.start <= window.end <= @census.tallies().size
  proved require is_sure_to_fit(
    @census.tallies()[window.start..window.end],
    @space.left(),
    @space.block_words,
  )

  spec sound = (old self).is_between_passes(window.start)
  claim if sound { @is_between_passes(window.end) }
  claim result.peak_bytes <= @budget.limit_bytes

  // It gives back at least as many blocks as it takes.
  claim @space.free_count >= old @space.free_count

  // Every Ref from before this pass expires.
  claim @epoch > old @epoch

  first_copy = @space.position()
  spec outset = Outset {
    stage: Stage.of(@space, @census, @roots, window.start),
    census: @census,
    first_turn: first_copy.turn(),
  }

  copy_window(edit @space, @census.tallies()[window.start..window.end], proof_only(outset))
  prove if sound { outset.has_reached(@space, window.end, 0) }

  rescanned = not @notes.are_complete_before(window.end)
  spec plan = Plan {
    stage: Stage.of(@space, @census, @roots, window.end),
    directory: @space.directory,
    rescans: rescanned,
  }

  repair.roots(edit @roots, @space, @census, window, proof_only(plan))
  if rescanned {
    repair.by_rescan(edit @space, edit @notes, @census, window, proof_only(plan))
  } else {
    proof if sound {
      repair.notes_outlast_copying(outset, @space, @notes, window, first_copy)
    }

    repair.by_notes(edit @space, edit @notes, @census, window, first_copy, proof_only(plan))
  }

  peak_bytes = take_peak_bytes(@budget, @space, edit @notes)
  spec repaired = Stage.of(@space, @census, @roots, window.end)
  proof if sound {
    repair.repaired_heap_is_steady(plan, repaired, @notes)
    later_counts_are_kept(outset, plan.stage, repaired)
  }

  released_blocks = release.emptied_blocks(edit @space, edit @census, window)
  proof if sound {
    release.harms_nothing(repaired, outset.census, @space, @census, @notes)
  }

  @epoch += 1

  Pass {
    released_blocks,
    copied_bytes: live_bytes(@census.tallies()[window.start..window.end]),
    rescanned,
    peak_bytes,
  }
}
