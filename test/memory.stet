// Checks that a heap's memory is resident once it's made, and that using it takes no more.

import exec
import io
import markcopy { Heap, Options }
import random
import unix
import ./helpers { check, fill_with_list }

const mebibyte = 1 << 20

// The host may round each of a heap's 14 arrays up to a page, and a huge page has 2 MiB.
const max_rounding = 14 * 2 * mebibyte

// Three heaps for each of the 14 sizes of block.
const drawn_count = 42

// Linux counts the pages when this file is read. Its other figures may lag.
fn resident_bytes() -> Int {
  for line in io.read_text("/proc/self/smaps_rollup").lines() {
    if line.words().list() is ["Rss:", kibibytes, "kB"] {
      return (kibibytes.to_int() else panic("Rss isn't a number")) << 10
    }
  }

  panic("there's no line for Rss")
}

fn check_default_heap() {
  before = resident_bytes()
  var heap = Heap.new(256 * mebibyte)
  made = resident_bytes()
  check(made - before >= 255 * mebibyte, "a new heap to take 255 MiB, not {made - before} bytes")

  heap.set_reserve(0)
  _ = fill_with_list(edit heap, payload_words: 6)
  _ = heap.collect()
  more = resident_bytes() - made
  check(more < mebibyte, "using it to take under 1 MiB more, not {more} bytes")

  // This comes last so that the heap isn't freed before it's measured.
  check(heap.free_blocks() == 1, "the list to fill the heap")
}

// With small blocks, the tables are most of a heap, and each of them is far larger than the slack.
fn check_drawn_heap(seed: Size) {
  var rng = random.new(u64(seed))
  limit = rng.between(48 * mebibyte, 64 * mebibyte)
  options = Options {
    block_bytes: 16 << (seed % 14),
    reserve_bytes: rng.between(mebibyte, 2 * mebibyte),
    notes_bytes: rng.below(limit / 8),
    root_count: 1 + rng.below(limit / 32),
    mark_stack_size: rng.below(limit / 32),
  }

  before = resident_bytes()
  var heap = Heap.new(limit, options)
  made = resident_bytes()
  missing = heap.budget.total_bytes() - (made - before)
  check(missing < mebibyte, "{options} to take its budget, but it's {missing} bytes short")
  check(-missing < max_rounding, "{options} to take just its budget, not {-missing} bytes more")

  // An array's items overflow the notes and pile up on the mark stack. Large objects take the rest.
  array = heap.allocate(heap.budget.block_count * options.block_bytes / 64, 0)
  heap.set_root(heap.budget.root_count - 1, array)
  for i in 0..heap.ref_count(array) { heap.set_ref(array, i, heap.allocate(1, 0)) }
  _ = fill_with_list(edit heap, payload_words: options.block_bytes / 4)
  _ = heap.collect()

  heap.set_reserve(0)
  _ = fill_with_list(edit heap, payload_words: 2)
  more = resident_bytes() - made
  check(more < mebibyte, "using {options} to take under 1 MiB more, not {more} bytes")
  check(heap.free_blocks() == 1, "the list to fill the heap")
}

fn main() {
  if unix.Process.system() is not :linux {
    if Env.get("SKIP_FILE") is some(path) { io.save("{path}", "it needs Linux's /proc") }
    return
  }

  if Env.args() is [seed] {
    check_drawn_heap(seed.to_int() else panic("the seed isn't a number"))
    return
  }

  // Each has its own process, so that it can't be given memory that an earlier one made resident.
  for seed in 0..drawn_count {
    run = exec.run("/proc/self/exe {seed}", exec.Start { error: :inherit })
    check(run.code() == 0, "heap {seed} to pass")
  }

  check_default_heap()
}
