// Runs random programs on a heap and on a plain graph whose nodes never move.

import markcopy { Budget, Heap, Options, Pass, Ref, Report }
import random { Rng }

const root_count = 6

// This is more than a note for each word of the largest heap here.
const ample_notes_bytes = 32 << 10

data Node { targets: List<Int?>, payload: List<u32> }

fn Node.bytes(self) -> Int { 4 * (1 + @targets.size + @payload.size) }

fn Node.is_large(self, block_bytes: Int) -> Bool { @bytes() > block_bytes }

data Graph {
  // The nodes that haven't been collected, oldest first.
  nodes: Map<Int, Node> = Map(),
  roots: List<Int?> = List.filled(root_count, none),
  next_id: Int = 0,
}

fn Graph.bytes(self) -> Int { @nodes.values().sum(node => node.bytes()) }

fn Graph.drop_garbage(edit self) {
  var live = Set<Int>(), waiting = copy @roots
  while waiting.pop() is some(target) {
    id = target else continue
    if live.has(id) { continue }
    live.add(id)
    waiting.extend(@nodes[id].targets)
  }

  @nodes.retain((id, _) => live.has(id))
}

// Which block each small node is in, counting from 0, when they're packed in order.
fn Graph.packing(self, block_bytes: Int) -> Map<Int, Int> {
  var blocks = Map<Int, Int>(), block = -1, room = 0
  for id, node in @nodes {
    if node.is_large(block_bytes) { continue }
    if node.bytes() > room {
      block += 1
      room = block_bytes
    }

    blocks[id] = block
    room -= node.bytes()
  }

  blocks
}

fn Graph.blocks_needed(self, block_bytes: Int) -> Int {
  large = @nodes.values().filter(node => node.is_large(block_bytes))
  large_blocks = large.sum(node => node.bytes().ceil_div(block_bytes))
  (@packing(block_bytes).values().last() else -1) + 1 + large_blocks
}

// What each of the `waiting` blocks needs for its notes, while they're yet to move. That's a note
// for every reference from a later block, from one that has moved or from a large node, and 15
// notes take 64 bytes.
fn Graph.notes_needed(self, packing: Map<Int, Int>, waiting: [Int]) -> List<Int> {
  var counts = Map<Int, Int>()
  for id, node in @nodes {
    for target in node.targets {
      to = packing.get(target else continue) else continue
      from = packing.get(id) else -1
      if from > to or not waiting.has(from) { counts.increment(to) }
    }
  }

  waiting.map(block => (counts.get(block) else 0).ceil_div(15) * 64)
}

// Works out what a collection has to report. All that it takes from the heap is each window's size.
type Forecast {
  budget: Budget,
  live: Graph,
  // Which block each small node was in when the collection began.
  packing: Map<Int, Int>,
  // The blocks whose survivors are yet to move. The first `noted` of them have all their notes.
  waiting: List<Int>,
  noted: Int = 0,
  notes_bytes: Int = 0,
  report: Report = Report {},
}

fn Forecast.after_marking(graph: Graph, budget: Budget) -> Forecast {
  var live = copy graph
  live.drop_garbage()
  packing = graph.packing(budget.block_bytes)
  waiting = Set.of(live.nodes.filter_map((id, _) => packing.get(id))).keys()
  blocks_before = graph.blocks_needed(budget.block_bytes)

  var forecast = Forecast { budget, live, packing, waiting }
  most_notes = forecast.take_notes(waiting.size)
  forecast.report = Report {
    live_bytes: live.bytes(),
    freed_blocks: blocks_before - live.blocks_needed(budget.block_bytes),
    peak_bytes: budget.table_bytes() + blocks_before * budget.block_bytes + most_notes,
  }

  forecast
}

// Keeps notes for as many of the next `count` blocks as fit. Returns the most that the notes took
// up meanwhile, which is the whole pool if they overflowed.
fn Forecast.take_notes(edit self, count: Int) -> Int {
  needed = @live.notes_needed(@packing, @waiting)
  most = max(@notes_bytes, min(needed[..count].sum(), @budget.notes_bytes))
  @noted = count
  while needed[..@noted].sum() > @budget.notes_bytes { @noted -= 1 }
  @notes_bytes = needed[..@noted].sum()
  most
}

// The nodes that have moved, and the large ones, which never will.
fn Forecast.settled(self) -> Graph {
  var settled = copy @live
  settled.nodes.retain((id, _) => not (@packing.get(id) is some(block) and @waiting.has(block)))
  settled
}

fn Forecast.next_pass(edit self, released_blocks: Int) -> Pass {
  (old_blocks, bytes_before) = (@waiting.size, @settled().bytes())
  @waiting.remove_range(0, released_blocks)
  settled = @settled()
  rescanned = released_blocks > @noted
  most_notes = @take_notes(if rescanned { @waiting.size } else { @noted - released_blocks })
  blocks = old_blocks + settled.blocks_needed(@budget.block_bytes)
  peak_bytes = @budget.table_bytes() + blocks * @budget.block_bytes + most_notes

  @report.passes += 1
  @report.rescans += Int(rescanned)
  @report.peak_bytes = max(@report.peak_bytes, peak_bytes)
  Pass { released_blocks, copied_bytes: settled.bytes() - bytes_before, rescanned, peak_bytes }
}

// Reads a payload by its stretches. In a large object, each but the last ends with its block.
fn payload_of(heap: Heap, ref: Ref) -> List<u32> {
  var words = List<u32>()
  while words.size < heap.payload_words(ref) {
    offset = 1 + heap.ref_count(ref) + words.size
    block_words = heap.budget.block_bytes / 4
    stretch = heap.stretch(ref, words.size)
    expect stretch.size
      == min(block_words - offset % block_words, heap.payload_words(ref) - words.size)
    words.extend(stretch)
  }

  words
}

fn write_payload(edit heap: Heap, ref: Ref, words: [u32]) {
  var done = 0
  while done < words.size {
    edit stretch = heap.stretch(ref, done)
    stretch.copy_from(words[done..done + stretch.size])
    done += stretch.size
  }
}

// Checks that the roots reach the same shape and contents in both, and that no reference on the way
// points into a released block. Returns where each live node is.
fn expect_same(heap: Heap, graph: Graph) -> Map<Int, Ref> {
  var places = Map<Int, Ref>()
  var waiting = List.filled_by(root_count, i => (graph.roots[i], heap.root(i)))
  while waiting.pop() is some((target, found)) {
    expect (target is none) == (found is none)
    (some(id), some(ref)) = (target, found) else continue
    expect heap.used_bytes_in(heap.block_of(ref)) > 0
    if places.has(id) {
      expect places[id] == ref
      continue
    }

    places[id] = ref
    node = graph.nodes[id]
    expect heap.ref_count(ref) == node.targets.size and payload_of(heap, ref) == node.payload
    expect List.filled_by(heap.payload_words(ref), i => heap.word(ref, i)) == node.payload
    if not node.is_large(heap.budget.block_bytes) { expect heap.payload(ref) == node.payload }
    for i, next in node.targets { waiting.push((next, heap.ref(ref, i))) }
  }

  expect Set.of(places.values()).size == places.size
  places
}

// Allocates and links objects at random in both, until the heap is full or sometimes sooner.
fn mutate(edit heap: Heap, edit graph: Graph, edit rng: Rng, large_chance: F64) {
  budget = heap.budget
  largest = min([2, 6, 64][rng.below(3)], budget.block_bytes / 4)
  var known = expect_same(heap, graph).map((id, ref) => (id, ref))
  for _ in 0..rng.between(1, 200) {
    words = if rng.chance(large_chance) {
      rng.between(budget.block_bytes / 4 - 1, budget.block_bytes + 1)
    } else {
      rng.below(largest)
    }

    ref_count = rng.between(0, words)
    node = Node {
      targets: List.filled(ref_count, none),
      payload: List.filled_by(words - ref_count, _ => u32.wrap(rng.next())),
    }

    id = graph.next_id
    graph.next_id += 1
    graph.nodes[id] = node
    usable_blocks = budget.block_count - budget.reserve_blocks
    if graph.blocks_needed(budget.block_bytes) > usable_blocks {
      if node.bytes() > usable_blocks * budget.block_bytes {
        expect heap.allocate(ref_count, node.payload.size) fails :larger_than_heap
      } else {
        expect heap.allocate(ref_count, node.payload.size) fails :full
      }

      _ = graph.nodes.swap_remove(id)
      if node.is_large(budget.block_bytes) { continue }
      break
    }

    ref = heap.allocate(ref_count, node.payload.size)
    expect payload_of(heap, ref).all(word => word == 0)
    for i in 0..ref_count { expect heap.ref(ref, i) is none }
    write_payload(edit heap, ref, node.payload)
    known.push((id, ref))
  }

  density = rng.float()
  for (id, ref) in known {
    for i in 0..heap.ref_count(ref) {
      if rng.chance(0.2) { continue }
      target = if rng.chance(density.sqrt()) { rng.choice(known) } else { none }
      graph.nodes[id].targets[i] = target.map(pair => pair.0)
      heap.set_ref(ref, i, target.map(pair => pair.1))
    }
  }

  for i in 0..root_count {
    target = if rng.chance(0.7) { rng.choice(known) } else { none }
    graph.roots[i] = target.map(pair => pair.0)
    heap.set_root(i, target.map(pair => pair.1))
  }
}

fn random_heap(edit rng: Rng) -> Heap {
  block_bytes = 16 << rng.below(5)
  notes_bytes = [0, 64, 256, 1024, ample_notes_bytes][rng.below(5)]
  options = Options {
    block_bytes,
    reserve_bytes: block_bytes * [1, 1, 2, 5][rng.below(4)],
    notes_bytes,
    root_count,
    mark_stack_size: [0, 2, 16][rng.below(3)],
  }

  Heap.new(1200 + notes_bytes + rng.between(6, 30) * (block_bytes + 60), options)
}

// Checks what `expect_same` does, and returns which block each large node is in.
fn large_blocks(heap: Heap, graph: Graph) -> Map<Int, Int> {
  var places = expect_same(heap, graph)
  places.retain((id, _) => graph.nodes[id].is_large(heap.budget.block_bytes))
  Map.of_pairs(places.map((id, ref) => (id, heap.block_of(ref))))
}

fn collect_both(edit heap: Heap, edit graph: Graph) {
  budget = heap.budget
  blocks_before = large_blocks(heap, graph)
  var forecast = Forecast.after_marking(graph, budget)
  graph.drop_garbage()
  report = heap.collect_watching((between, pass) => {
    expect large_blocks(between, graph) == blocks_before
    expect between.free_blocks() >= budget.reserve_blocks
    expected = forecast.next_pass(pass.released_blocks)
    expect pass == expected
  })

  expect large_blocks(heap, graph) == blocks_before
  expect heap.free_blocks() == budget.block_count - graph.blocks_needed(budget.block_bytes)
  expect forecast.waiting.is_empty() and report == forecast.report
  expect report.peak_bytes <= budget.limit_bytes
  if budget.notes_bytes == ample_notes_bytes { expect report.rescans == 0 }
}

// Asks for any reserve, up to a little more than the whole heap.
fn change_reserve(edit heap: Heap, graph: Graph, edit rng: Rng) {
  before = heap.budget
  places = expect_same(heap, graph)
  free_blocks = before.block_count - graph.blocks_needed(before.block_bytes)
  most_blocks = [2, free_blocks + 2, before.block_count + 2][rng.below(3)]
  bytes = rng.below(most_blocks * before.block_bytes)
  blocks = max(1, bytes / before.block_bytes)
  if blocks >= before.block_count {
    expect heap.set_reserve(bytes) fails :too_large
    expect heap.budget == before
  } else if blocks > free_blocks {
    expect heap.set_reserve(bytes) fails :not_free
    expect heap.budget == before
  } else {
    heap.set_reserve(bytes)
    expect heap.budget.reserve_blocks == blocks
  }

  expect expect_same(heap, graph) == places and heap.free_blocks() == free_blocks
}

fn run_both(seed: u64, large_chance: F64, changes_reserve: Bool = false) {
  var rng = random.new(seed), graph = Graph {}
  var heap = random_heap(edit rng)
  for _ in 0..4 {
    if changes_reserve { change_reserve(edit heap, graph, edit rng) }
    mutate(edit heap, edit graph, edit rng, large_chance)
    if changes_reserve { change_reserve(edit heap, graph, edit rng) }
    collect_both(edit heap, edit graph)
  }
}

test "after every pass, the heap holds what a plain graph does" (seed: u64) {
  set_time_limit(120s)
  run_both(seed, large_chance: 0.0)
}

test "so does a heap with a few large objects, or with many" (seed: u64, has_many: Bool) {
  set_time_limit(120s)
  run_both(seed, large_chance: if has_many { 0.5 } else { 0.05 })
}

test "so does a heap whose reserve keeps changing" (seed: u64, has_large: Bool) {
  set_time_limit(120s)
  run_both(seed, large_chance: if has_large { 0.1 } else { 0.0 }, changes_reserve: true)
}
