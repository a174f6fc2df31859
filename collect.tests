// Where a collection leaves each word. These tests look inside the heap, as those in tests/ can't.

import random
import ./tests/helpers { ample_notes_bytes, refusal, small_heap }

// Fills the heap with objects of all sizes that refer to each other at random. Each small one's
// payload begins with a serial number, from `first` up.
fn fill_with_tangle(edit heap: Heap, seed: u64, first: u32, has_large: Bool = false) {
  var rng = random.new(seed), serial = first
  var known = List.filled_by(heap.budget.root_count, i => heap.root(i))
  loop {
    if has_large and rng.chance(0.05) {
      large = heap.allocate(rng.between(1, 40), 15) catch :full { continue }
      known.push(large)
    }

    ref_count = rng.between(1, 4)
    payload_words = if rng.chance(0.1) { rng.between(1, 15 - ref_count) } else { 1 }
    node = heap.allocate(ref_count, payload_words) catch :full { break }
    heap.payload(node)[0] = serial
    serial += 1
    known.push(node)
  }

  for holder in known.filter_map(ref => ref) {
    for i in 0..heap.ref_count(holder) {
      if rng.chance(0.7) { heap.set_ref(holder, i, known[rng.below(known.size)]) }
    }
  }

  for i in 0..heap.budget.root_count {
    if rng.chance(0.7) { heap.set_root(i, known[rng.below(known.size)]) }
  }
}

// The serial numbers as they lie in memory, from the block that was filled first.
fn serials(heap: Heap) -> List<u32> {
  var found = List<u32>()
  for block in heap.space.filled_blocks() {
    var address = heap.space.start_of(block)
    while address < heap.space.end_of(block) {
      header = heap.space.words[address]
      found.push(heap.space.words[address + 1 + object.ref_count(header)])
      address += object.size(header)
    }
  }

  found
}

// Those of the small objects, which are the ones with under 15 words of payload.
fn reachable_serials(heap: Heap) -> List<u32> {
  var found = Set<Ref>(), waiting = List.filled_by(heap.budget.root_count, i => heap.root(i))
  while waiting.pop() is some(next) {
    ref = next else continue
    if found.has(ref) { continue }
    found.add(ref)
    for i in 0..heap.ref_count(ref) { waiting.push(heap.ref(ref, i)) }
  }

  found.filter(ref => heap.payload_words(ref) < 15).map(ref => heap.payload(ref)[0])
}

test "survivors lie in the order that they were allocated in" (seed: u64) {
  has_large = each(false, true)
  var heap = small_heap(20, notes_bytes: each(0, 128, ample_notes_bytes))
  for round in 0..3 {
    fill_with_tangle(edit heap, seed +% u64(round), first: u32(round * 1000), has_large: has_large)
    survivors = reachable_serials(heap).sorted()
    _ = heap.collect()
    expect serials(heap) == survivors
  }
}

// The roots, and the words that are in use in each block.
data Snapshot { roots: List<u32>, blocks: List<List<u32>> }

fn snapshot_of(heap: Heap) -> Snapshot {
  space = heap.space
  blocks = List.filled_by(
    heap.budget.block_count,
    block => copy space.words[space.start_of(block)..space.end_of(block)],
  )
  Snapshot { roots: heap.roots, blocks }
}

fn snapshots_by_pass(seed: u64, notes_bytes: Size, has_large: Bool) -> List<Snapshot> {
  var heap = small_heap(20, notes_bytes), snapshots = List<Snapshot>()
  for round in 0..3 {
    fill_with_tangle(edit heap, seed +% u64(round), first: u32(round * 1000), has_large: has_large)
    report = heap.collect_watching((between, _) => snapshots.push(snapshot_of(between)))

    if notes_bytes == ample_notes_bytes { expect report.rescans == 0 }
  }

  snapshots
}

test "after every pass, notes that overflow leave the same words as ample ones" (seed: u64) {
  has_large = each(false, true)
  expected = snapshots_by_pass(seed, ample_notes_bytes, has_large)
  for chunks in [0, 1, 3, 8] {
    expect snapshots_by_pass(seed, chunks * 64, has_large) == expected
  }
}

test "a tangle can overflow the largest of those pools" {
  var heap = small_heap(20, notes_bytes: 8 * 64)
  fill_with_tangle(edit heap, 1, first: 0)
  expect heap.collect().rescans > 0
}

// All that happens in a heap of 20 blocks that's given a list, and is then filled and collected.
data History { budget: Budget, passes: List<(Pass, Snapshot)> = [], reports: List<Report> = [] }

fn history(seed: u64, notes_bytes: Size, made_with: Size, changed_to: Size?) -> History {
  var heap = small_heap(20, notes_bytes, reserve_bytes: made_with)
  for _ in 0..8 {
    node = heap.allocate(1, 2)
    heap.set_ref(node, 0, heap.root(0))
    heap.set_root(0, node)
  }

  if changed_to is some(bytes) { heap.set_reserve(bytes) }
  var seen = History { budget: heap.budget }
  for round in 0..3 {
    fill_with_tangle(edit heap, seed +% u64(round), first: u32(round * 1000), has_large: true)
    report =
      heap.collect_watching((between, pass) => seen.passes.push((pass, snapshot_of(between))))
    seen.reports.push(report)
  }

  seen
}

type ReserveBytes = Int where 0 <= it < 16 * 64

test "a heap whose reserve was changed goes on like one that was made with it" (
  seed: u64,
  first: ReserveBytes,
  second: ReserveBytes,
) {
  notes_bytes = each(128, ample_notes_bytes)
  expect history(seed, notes_bytes, made_with: first, changed_to: second)
    == history(seed, notes_bytes, made_with: second, changed_to: none)
}

test "copying stops at an object that marking didn't count" {
  message = refusal(() => {
    var heap = small_heap(2)
    dead = heap.allocate(0, 3)
    live = heap.allocate(0, 0)
    heap.set_root(0, live)
    heap.space.words[dead.address] |= object.marked
    _ = heap.collect()
  })

  expect message == "a survivor wasn't counted"
}
