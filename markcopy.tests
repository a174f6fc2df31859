import random
import sim
import ./tests/helpers {
  Call, ample_notes_bytes, bad_ref, bad_slot, bad_word, refusal, rooted, small_heap,
}

test "a new object is blank, and keeps what's written to it" {
  var heap = small_heap(2)
  pair = heap.allocate(2, 3)
  leaf = heap.allocate(0, 0)
  expect heap.ref_count(pair) == 2 and heap.ref(pair, 1) is none and heap.payload(pair) == [0, 0, 0]
  expect heap.root(7) is none

  heap.set_ref(pair, 1, leaf)
  heap.payload(pair)[2] = 0xffff_ffff
  heap.set_root(7, pair)
  expect heap.ref(pair, 0) is none and heap.ref(pair, 1) == leaf and heap.root(7) == pair
  expect heap.payload(pair) == [0, 0, 0xffff_ffff] and heap.payload(leaf).is_empty()
}

test "a payload can be read and written by the word, and by the stretch" {
  var heap = small_heap(2)
  (first, second) = (heap.allocate(2, 3), heap.allocate(1, 8))
  expect heap.payload_words(first) == 3 and heap.payload_words(second) == 8

  heap.set_word(first, 0, 7)
  heap.stretch(first, 1).copy_from([8, 9])
  expect heap.payload(first) == [7, 8, 9] and heap.word(first, 2) == 9
  expect heap.stretch(first, 0) == [7, 8, 9] and heap.stretch(second, 7) == [0]
  expect heap.ref(first, 1) is none and heap.ref(second, 0) is none
}

test "an object that fits in a block never spans two" {
  var heap = small_heap(4)
  blocks = [9, 5, 10, 5].map(payload_words => heap.block_of(heap.allocate(0, payload_words)))
  expect blocks == [0, 0, 1, 2]
  expect [0, 1, 2, 3].map(block => heap.used_bytes_in(block)) == [64, 44, 24, 0]
  expect heap.allocate(8, 8) fails :full
  expect heap.allocate(1 << 56, 1 << 56) fails :larger_than_heap
}

test "allocation leaves the reserve alone" {
  var heap = small_heap(2)
  _ = heap.allocate(0, 13)
  expect heap.allocate(0, 2) fails :full
  expect heap.allocate(0, 1) succeeds
  expect heap.allocate(0, 0) fails :full
  expect heap.free_blocks() == 1
}

// Fills the heap with objects of 4 words, and links every `keep_every`th one into a list from root
// 0, newest first. Returns the numbers in that list.
fn fill_with_list(edit heap: Heap, keep_every: Int) -> List<u32> {
  var kept = List<u32>(), number: u32 = 0
  loop {
    node = heap.allocate(1, 2) catch _ { return kept.reversed() }
    heap.payload(node)[0] = number
    if number % keep_every == 0 {
      heap.set_ref(node, 0, heap.root(0))
      heap.set_root(0, node)
      kept.push(number)
    }

    number += 1
  }
}

fn listed(heap: Heap) -> List<u32> {
  var numbers = List<u32>(), next = heap.root(0)
  while next is some(node) {
    numbers.push(heap.payload(node)[0])
    next = heap.ref(node, 0)
  }

  numbers
}

test "each pass reuses the blocks that the last one emptied, so the windows grow" {
  var heap = small_heap(15)
  numbers = fill_with_list(edit heap, keep_every: 2)
  var windows = List<(Int, Int)>()
  report = heap.collect_watching((between, pass) => {
    windows.push((pass.released_blocks, pass.copied_bytes))
    expect listed(between) == numbers
  })

  expect windows == [(2, 64), (4, 128), (8, 256)]
  expect report.passes == 3 and report.live_bytes == 7 * 64 and report.freed_blocks == 7
}

test "a heap that's all live is collected with one spare block" {
  var heap = small_heap(15)
  numbers = fill_with_list(edit heap, keep_every: 1)
  report = heap.collect()
  expect report.passes == 14 and report.freed_blocks == 0 and listed(heap) == numbers
  expect heap.allocate(0, 0) fails :full
}

test "a heap that's all garbage needs no pass, and its memory comes back blank" {
  var heap = small_heap(15)
  expect heap.collect().passes == 0
  _ = fill_with_list(edit heap, keep_every: 1)
  heap.set_root(0, none)
  report = heap.collect()
  expect report.passes == 0 and report.live_bytes == 0 and report.freed_blocks == 14

  fresh = heap.allocate(3, 12)
  expect heap.ref(fresh, each(0..3)) is none and heap.payload(fresh).all(word => word == 0)
}

// Each of the first 13 blocks is referred to from the next, and so needs a chunk of notes.
fn rescans_with(chunks: Size) -> Int {
  var heap = small_heap(15, notes_bytes: chunks * 64)
  numbers = fill_with_list(edit heap, keep_every: 1)
  heap.collect_watching((between, _) => { expect listed(between) == numbers }).rescans
}

// A rescan repairs one window, and leaves notes for as many more as there are chunks.
test rescans_with {
  13 => 0
  12 => 1
  3  => 3
  1  => 6
  0  => 13
}

test "notes that overflow while a copy is scanned also fall back to a rescan" {
  var heap = small_heap(5, notes_bytes: 64)
  holder = heap.allocate(3, 12)
  heap.set_root(0, holder)
  for i in 0..3 {
    target = heap.allocate(0, 15)
    heap.payload(target)[0] = u32(i + 1)
    heap.set_ref(holder, i, target)
  }

  var rescanned = List<Bool>()
  _ = heap.collect_watching((between, pass) => {
    rescanned.push(pass.rescanned)
    moved = rooted(between, 0)
    for i in 0..3 {
      expect between.ref(moved, i) is some(target) and between.payload(target)[0] == i + 1
    }
  })

  expect rescanned == [false, false, true, false]
}

// Its references overflow the mark stack, and fill many of a scan's batches.
test "the largest array that fits in a block keeps all of its items" {
  var heap =
    Heap.new(2 << 20, Options { block_bytes: 128 << 10, notes_bytes: each(0, 4096, 1 << 19) })
  array = heap.allocate(32_767, 0)
  heap.set_root(0, array)
  for i in 0..32_767 {
    _ = heap.allocate(0, i % 3)
    item = heap.allocate(1, 1)
    heap.payload(item)[0] = u32(i)
    heap.set_ref(item, 0, array)
    heap.set_ref(array, i, item)
  }

  expect heap.collect().live_bytes == (128 << 10) + 32_767 * 12
  moved = rooted(heap, 0)
  for i in 0..32_767 {
    item = heap.ref(moved, i) else panic("every item is set")
    expect heap.payload(item) == [u32(i)] and heap.ref(item, 0) == moved
  }
}

// Fills the heap with objects of all sizes that refer to each other at random. Each small one's
// payload begins with a serial number, from `first` up.
fn fill_with_tangle(edit heap: Heap, seed: u64, first: u32, has_large: Bool = false) {
  var rng = random.new(seed), serial = first
  var known = List.filled_by(heap.budget.root_count, i => heap.root(i))
  loop {
    if has_large and rng.chance(0.05) {
      large = heap.allocate(rng.between(1, 40), 15) catch :full { continue }
      known.push(large)
    }

    ref_count = rng.between(1, 4)
    payload_words = if rng.chance(0.1) { rng.between(1, 15 - ref_count) } else { 1 }
    node = heap.allocate(ref_count, payload_words) catch :full { break }
    heap.payload(node)[0] = serial
    serial += 1
    known.push(node)
  }

  for holder in known.filter_map(ref => ref) {
    for i in 0..heap.ref_count(holder) {
      if rng.chance(0.7) { heap.set_ref(holder, i, known[rng.below(known.size)]) }
    }
  }

  for i in 0..heap.budget.root_count {
    if rng.chance(0.7) { heap.set_root(i, known[rng.below(known.size)]) }
  }
}

// The serial numbers as they lie in memory, from the block that was filled first.
fn serials(heap: Heap) -> List<u32> {
  var found = List<u32>()
  for block in heap.space.filled_blocks() {
    var address = heap.space.start_of(block)
    while address < heap.space.end_of(block) {
      header = heap.space.words[address]
      found.push(heap.space.words[address + 1 + object.ref_count(header)])
      address += object.size(header)
    }
  }

  found
}

// Those of the small objects, which are the ones with under 15 words of payload.
fn reachable_serials(heap: Heap) -> List<u32> {
  var found = Set<Ref>(), waiting = List.filled_by(heap.budget.root_count, i => heap.root(i))
  while waiting.pop() is some(next) {
    ref = next else continue
    if found.has(ref) { continue }
    found.add(ref)
    for i in 0..heap.ref_count(ref) { waiting.push(heap.ref(ref, i)) }
  }

  found.filter(ref => heap.payload_words(ref) < 15).map(ref => heap.payload(ref)[0])
}

test "survivors lie in the order that they were allocated in" (seed: u64) {
  has_large = each(false, true)
  var heap = small_heap(20, notes_bytes: each(0, 128, ample_notes_bytes))
  for round in 0..3 {
    fill_with_tangle(edit heap, seed +% u64(round), first: u32(round * 1000), has_large: has_large)
    survivors = reachable_serials(heap).sorted()
    _ = heap.collect()
    expect serials(heap) == survivors
  }
}

// The roots, and the words that are in use in each block.
data Layout { roots: List<u32>, blocks: List<List<u32>> }

fn layout_of(heap: Heap) -> Layout {
  space = heap.space
  blocks = List.filled_by(
    heap.budget.block_count,
    block => copy space.words[space.start_of(block)..space.end_of(block)],
  )
  Layout { roots: heap.roots, blocks }
}

fn layouts_by_pass(seed: u64, notes_bytes: Size, has_large: Bool) -> List<Layout> {
  var heap = small_heap(20, notes_bytes), layouts = List<Layout>()
  for round in 0..3 {
    fill_with_tangle(edit heap, seed +% u64(round), first: u32(round * 1000), has_large: has_large)
    report = heap.collect_watching((between, _) => layouts.push(layout_of(between)))

    if notes_bytes == ample_notes_bytes { expect report.rescans == 0 }
  }

  layouts
}

test "after every pass, notes that overflow leave the same words as ample ones" (seed: u64) {
  has_large = each(false, true)
  expected = layouts_by_pass(seed, ample_notes_bytes, has_large)
  for chunks in [0, 1, 3, 8] {
    expect layouts_by_pass(seed, chunks * 64, has_large) == expected
  }
}

test "a tangle can overflow the largest of those pools" {
  var heap = small_heap(20, notes_bytes: 8 * 64)
  fill_with_tangle(edit heap, 1, first: 0)
  expect heap.collect().rescans > 0
}

// All that happens in a heap of 20 blocks that's given a list, and is then filled and collected.
data History { budget: Budget, passes: List<(Pass, Layout)> = [], reports: List<Report> = [] }

fn history(seed: u64, notes_bytes: Size, made_with: Size, changed_to: Size?) -> History {
  var heap = small_heap(20, notes_bytes, reserve_bytes: made_with)
  for _ in 0..8 {
    node = heap.allocate(1, 2)
    heap.set_ref(node, 0, heap.root(0))
    heap.set_root(0, node)
  }

  if changed_to is some(bytes) { heap.set_reserve(bytes) }
  var seen = History { budget: heap.budget }
  for round in 0..3 {
    fill_with_tangle(edit heap, seed +% u64(round), first: u32(round * 1000), has_large: true)
    report = heap.collect_watching((between, pass) => seen.passes.push((pass, layout_of(between))))
    seen.reports.push(report)
  }

  seen
}

type ReserveBytes = Int where 0 <= it < 16 * 64

test "a heap whose reserve was changed goes on like one that was made with it" (
  seed: u64,
  first: ReserveBytes,
  second: ReserveBytes,
) {
  notes_bytes = each(128, ample_notes_bytes)
  expect history(seed, notes_bytes, made_with: first, changed_to: second)
    == history(seed, notes_bytes, made_with: second, changed_to: none)
}

test "the peak counts the window's copies and the notes" {
  var heap = small_heap(15, notes_bytes: 20 * 64)
  expect heap.collect().peak_bytes == heap.budget.table_bytes()
  _ = fill_with_list(edit heap, keep_every: 1)
  expect heap.collect().peak_bytes == heap.budget.table_bytes() + 15 * 64 + 13 * 64
  heap.set_root(0, none)
  expect heap.collect().peak_bytes == heap.budget.table_bytes() + 14 * 64
}

test "each pass reports its own peak, which has the whole pool in it if the notes overflowed" {
  var heap = small_heap(8, notes_bytes: 3 * 64), chunks = List<Int>()
  _ = fill_with_list(edit heap, keep_every: 1)
  report = heap.collect_watching((between, pass) => {
    chunks.push((pass.peak_bytes - between.budget.table_bytes()) / 64 - 8)
  })

  // Six blocks need a chunk each. The fourth pass rescans, and takes notes for the last two.
  expect chunks == [3, 2, 1, 2, 2, 1, 0]
  expect report.peak_bytes == heap.budget.limit_bytes
}

test "the budget accounts for every byte that a heap asks its host for" {
  limit = each(15_000, 20_000, 1 << 20)
  options = Options { block_bytes: each(16, 4096) }
  budget = Budget.new(limit, options)

  // The test runner allocates to follow a port's call, and a new heap makes one.
  runners = sim.bytes_allocated(() => { _ = first_epoch() })
  taken = sim.bytes_allocated(() => { _ = Heap.new(limit, options) }) - runners

  // A list may be given room for four items when it has fewer, which the record's allowance covers.
  if budget.block_count >= 4 { expect taken == budget.total_bytes() - budgets.record_bytes }
  with_record = sim.bytes_allocated(() => { _ = Box.of(Heap.new(limit, options)) }) - runners
  expect taken < with_record <= budget.total_bytes()
}

test "a Ref that was kept across a collection is refused" {
  (is_rooted, call) = (each(false, true), each(Call.all))
  message = refusal(() => {
    var heap = small_heap(2)
    stale = heap.allocate(1, 0)
    if is_rooted { heap.set_root(0, stale) }
    _ = heap.collect()
    fresh = heap.allocate(1, 0)
    call.make(edit heap, stale, other: fresh)
  })

  expect message == bad_ref
}

test "a Ref that's read after a pass lasts just until the next one" {
  read_at = each(0..4)
  used_at = each(read_at..4)
  message = refusal(() => {
    var heap = small_heap(5), kept = List<Ref>()
    _ = fill_with_list(edit heap, keep_every: 1)
    _ = heap.collect_watching((between, _) => {
      kept.push(rooted(between, 0))
      if kept.size == used_at + 1 { _ = between.ref_count(kept[read_at]) }
    })

    // No pass follows the last, so what it read is still good.
    expect kept.size == 4 and heap.root(0) == kept[3]
  })

  if used_at == read_at { expect message is none } else { expect message == bad_ref }
}

// The foreign object's address is that of one of this heap's objects, or is inside it.
test "a Ref from another heap is refused, even if both have done the same things" {
  (padding, call) = (each(0, 2), each(Call.all))
  message = refusal(() => {
    var heap = small_heap(2), other = small_heap(2)
    own = heap.allocate(1, 8)
    for _ in 0..padding { _ = other.allocate(0, 0) }
    call.make(edit heap, other.allocate(1, 8), other: own)
  })

  expect message == bad_ref
}

// A test with a parameter gets generated results from ports, as a user's own tests would.
test "a Ref from another heap is refused in a generated test too" (call: Call) {
  message = refusal(() => {
    var heap = small_heap(2), other = small_heap(2)
    own = heap.allocate(1, 8)
    call.make(edit heap, other.allocate(1, 8), other: own)
  })

  expect message == bad_ref
}

test "Refs from two heaps aren't equal" {
  var heap = small_heap(2), other = small_heap(2)
  (own, foreign) = (heap.allocate(0, 0), other.allocate(0, 0))
  expect own != foreign
}

test "a set or map keyed by Refs finds an object until the next collection, and then misses it" {
  var heap = small_heap(4)
  made = heap.allocate(0, each(1, 20))
  heap.set_root(0, made)
  (seen, names) = (Set.of([made]), Map.of_pairs([(made, "first")]))
  expect heap.root(0) is some(same) and seen.has(same) and names.has(same)

  _ = heap.collect()
  expect heap.root(0) is some(kept) and not seen.has(kept) and not names.has(kept)
}

test "a reference can't be written over the payload" {
  message = refusal(() => {
    var heap = small_heap(2)
    holder = heap.allocate(1, 1)
    heap.set_ref(holder, 1, holder)
  })

  expect message == bad_slot
}

test "an index past the payload is refused" {
  (payload_words, beyond) = (each(0, 3), each(0, 1, 1 << 32))
  call = each(Call.all.filter(call => call.takes_word_index))
  message = refusal(() => {
    var heap = small_heap(2)
    holder = heap.allocate(1, payload_words)
    call.make(edit heap, holder, other: holder, index: payload_words + beyond)
  })

  expect message == bad_word
}

test "copying stops at an object that marking didn't count" {
  message = refusal(() => {
    var heap = small_heap(2)
    dead = heap.allocate(0, 3)
    live = heap.allocate(0, 0)
    heap.set_root(0, live)
    heap.space.words[dead.address] |= object.marked
    _ = heap.collect()
  })

  expect message == "a survivor wasn't counted"
}
