// A collection: one marking, and then a pass for each window of blocks.
//
// Blocks are evacuated oldest first, and each one's survivors in order, so objects stay in the
// order that they were allocated in.

part of markcopy

// What one pass did.
pub data Pass {
  // The window's blocks, which are now free.
  released_blocks: Int,
  copied_bytes: Int,
  // The window's notes had overflowed, so every live object was looked at.
  rescanned: Bool,
  // The most memory that was in use at once during the pass, counted as in Report.
  peak_bytes: Int,
}

// What a whole collection did.
pub data Report {
  passes: Int = 0,
  // How many of the passes had to rescan.
  rescans: Int = 0,
  live_bytes: Int = 0,
  // How many more blocks are free than before.
  freed_blocks: Int = 0,
  // The most memory that was in use at once: whole blocks, whole chunks of notes, and all of
  // `budget.table_bytes()`.
  peak_bytes: Int = 0,
}

// Frees every object that the roots don't reach, and packs the rest together. Every Ref from before
// the call expires.
pub fn Heap.collect(edit self) -> Report {
  claim never allocates

  @collect_watching((_, _) => {})
}

// Collects, and calls `after_pass` after each pass. It can read the whole heap, but the Refs that
// it gets expire at the next pass.
pub fn Heap.collect_watching(edit self, after_pass: fn(Heap, Pass)) -> Report {
  free_before = @space.free_count
  @census.begin(@space.filled_blocks())
  @space.begin_evacuation()
  @notes.restart(@census.tallies().size)
  @marker.mark(@roots, edit @space, edit @census, edit @notes)

  var report = Report { live_bytes: live_bytes(@census.tallies()), peak_bytes: @take_peak_bytes() }
  @release_dead_blocks()

  var start = 0
  while report.live_bytes > 0 and start < @census.tallies().size {
    window = @window_from(start)
    pass = @evacuate(window)
    report.passes += 1
    report.rescans += Int(pass.rescanned)
    report.peak_bytes = max(report.peak_bytes, pass.peak_bytes)
    after_pass(self, pass)
    start = window.end
  }

  report.freed_blocks = @space.free_count - free_before
  report
}

fn live_bytes(tallies: [Tally]) -> Int { tallies.sum(tally => Int(tally.live_words)) * word_bytes }

// The peak of a marking or a pass, which calls this just before it releases blocks. It's exact
// because neither adds or frees a note until it has taken all the blocks that it needs.
fn Heap.take_peak_bytes(edit self) -> Int {
  used_blocks = @budget.block_count - @space.free_count
  used_blocks * @budget.block_bytes + @notes.take_peak_bytes() + @budget.table_bytes()
}

// A block with no survivors needs no pass, and releasing it first makes the windows larger.
fn Heap.release_dead_blocks(edit self) {
  for rank in 0..@census.tallies().size {
    tally = @census.tallies()[rank]
    if tally.live_words == 0 { @release(tally.block) }
  }
}

fn Heap.release(edit self, block: u32) {
  @census.settle(block)
  @space.release(block)
  @epoch += 1
}

fn Heap.window_from(self, start: Size) -> Window {
  size = window_size(@census.tallies()[start..], @space.spare(), @space.block_words)

  // One free block is enough for a window, and a pass releases at least as many as it takes.
  if size == 0 { panic("the reserve is gone") }
  Window { start, end: start + size }
}

fn Heap.evacuate(edit self, window: Window) -> Pass {
  first_copy = @space.position()
  for tally in @census.tallies()[window.start..window.end] { copy_survivors(edit @space, tally) }

  repair.roots(edit @roots, @space, @census, window)
  rescanned = not @notes.are_complete_before(window.end)
  if rescanned {
    repair.by_rescan(edit @space, edit @notes, @census, window)
  } else {
    repair.by_notes(edit @space, edit @notes, @census, window, first_copy)
  }

  peak_bytes = @take_peak_bytes()
  var released_blocks = 0
  for rank in window.start..window.end {
    tally = @census.tallies()[rank]
    if tally.live_words == 0 { continue }
    @release(tally.block)
    released_blocks += 1
  }

  Pass {
    released_blocks,
    copied_bytes: live_bytes(@census.tallies()[window.start..window.end]),
    rescanned,
    peak_bytes,
  }
}

// Copies a block's marked objects, and overwrites each one's header with the address of its copy.
fn copy_survivors(edit space: Space, tally: Tally) {
  var from = space.start_of(tally.block), left = Int(tally.live_words)
  while left > 0 {
    header = space.header_in_walk(from)
    size = object.size(header)
    if object.has(header, marked) {
      to = space.place(size)
      space.words.copy_items(from, to, size)
      space.words[to] = header & ~marked
      space.words[from] = u32(to)
      left -= size
    }

    from += size
  }
}
