// Runs random programs on a heap and on a plain graph whose nodes never move.

import markcopy { Budget, Heap, Options, Pass, Ref, Report }
import random { Rng }

const root_count = 6

// This is more than a note for each word of the largest heap here.
const ample_notes_bytes = 32 << 10

data Node { targets: List<Int?>, payload: List<u32> }

fn Node.bytes(self) -> Int { 4 * (1 + @targets.size + @payload.size) }

data Graph {
  // The nodes that haven't been collected, oldest first.
  nodes: Map<Int, Node> = Map(),
  roots: List<Int?> = List.filled(root_count, none),
  next_id: Int = 0,
}

fn Graph.bytes(self) -> Int { @nodes.values().sum(node => node.bytes()) }

fn Graph.drop_garbage(edit self) {
  var live = Set<Int>(), waiting = copy @roots
  while waiting.pop() is some(target) {
    id = target else continue
    if live.has(id) { continue }
    live.add(id)
    waiting.extend(@nodes[id].targets)
  }

  @nodes.retain((id, _) => live.has(id))
}

// Which block each node is in, counting from 0, when they're packed in order.
fn Graph.packing(self, block_bytes: Int) -> Map<Int, Int> {
  var blocks = Map<Int, Int>(), block = -1, room = 0
  for id, node in @nodes {
    if node.bytes() > room {
      block += 1
      room = block_bytes
    }

    blocks[id] = block
    room -= node.bytes()
  }

  blocks
}

fn Graph.blocks_needed(self, block_bytes: Int) -> Int {
  (@packing(block_bytes).values().last() else -1) + 1
}

// What each of the `waiting` blocks needs for its notes, while they're yet to move. That's a note
// for every reference from a later block or from one that has moved, and 15 notes take 64 bytes.
fn Graph.notes_needed(self, packing: Map<Int, Int>, waiting: [Int]) -> List<Int> {
  var counts = Map<Int, Int>()
  for id, node in @nodes {
    for target in node.targets {
      (from, to) = (packing[id], packing[target else continue])
      if from > to or not waiting.has(from) { counts.increment(to) }
    }
  }

  waiting.map(block => (counts.get(block) else 0).ceil_div(15) * 64)
}

// Works out what a collection has to report. All that it takes from the heap is each window's size.
type Forecast {
  budget: Budget,
  live: Graph,
  // Which block each node was in when the collection began.
  packing: Map<Int, Int>,
  // The blocks whose survivors are yet to move. The first `noted` of them have all their notes.
  waiting: List<Int>,
  noted: Int = 0,
  notes_bytes: Int = 0,
  report: Report = Report {},
}

fn Forecast.after_marking(graph: Graph, budget: Budget) -> Forecast {
  var live = copy graph
  live.drop_garbage()
  packing = graph.packing(budget.block_bytes)
  waiting = Set.of(live.nodes.map((id, _) => packing[id])).keys()
  blocks_before = graph.blocks_needed(budget.block_bytes)

  var forecast = Forecast { budget, live, packing, waiting }
  most_notes = forecast.take_notes(waiting.size)
  forecast.report = Report {
    live_bytes: live.bytes(),
    freed_blocks: blocks_before - live.blocks_needed(budget.block_bytes),
    peak_bytes: budget.table_bytes() + blocks_before * budget.block_bytes + most_notes,
  }

  forecast
}

// Keeps notes for as many of the next `count` blocks as fit. Returns the most that the notes took
// up meanwhile, which is the whole pool if they overflowed.
fn Forecast.take_notes(edit self, count: Int) -> Int {
  needed = @live.notes_needed(@packing, @waiting)
  most = max(@notes_bytes, min(needed[..count].sum(), @budget.notes_bytes))
  @noted = count
  while needed[..@noted].sum() > @budget.notes_bytes { @noted -= 1 }
  @notes_bytes = needed[..@noted].sum()
  most
}

fn Forecast.moved(self) -> Graph {
  var moved = copy @live
  moved.nodes.retain((id, _) => not @waiting.has(@packing[id]))
  moved
}

fn Forecast.next_pass(edit self, released_blocks: Int) -> Pass {
  (old_blocks, bytes_before) = (@waiting.size, @moved().bytes())
  @waiting.remove_range(0, released_blocks)
  moved = @moved()
  rescanned = released_blocks > @noted
  most_notes = @take_notes(if rescanned { @waiting.size } else { @noted - released_blocks })
  blocks = old_blocks + moved.blocks_needed(@budget.block_bytes)
  peak_bytes = @budget.table_bytes() + blocks * @budget.block_bytes + most_notes

  @report.passes += 1
  @report.rescans += Int(rescanned)
  @report.peak_bytes = max(@report.peak_bytes, peak_bytes)
  Pass { released_blocks, copied_bytes: moved.bytes() - bytes_before, rescanned, peak_bytes }
}

// Checks that the roots reach the same shape and contents in both, and that no reference on the way
// points into a released block. Returns where each live node is.
fn expect_same(heap: Heap, graph: Graph) -> Map<Int, Ref> {
  var places = Map<Int, Ref>()
  var waiting = List.filled_by(root_count, i => (graph.roots[i], heap.root(i)))
  while waiting.pop() is some((target, found)) {
    expect (target is none) == (found is none)
    (some(id), some(ref)) = (target, found) else continue
    expect heap.used_bytes_in(heap.block_of(ref)) > 0
    if places.has(id) {
      expect places[id] == ref
      continue
    }

    places[id] = ref
    node = graph.nodes[id]
    expect heap.ref_count(ref) == node.targets.size and heap.payload(ref) == node.payload
    for i, next in node.targets { waiting.push((next, heap.ref(ref, i))) }
  }

  expect Set.of(places.values()).size == places.size
  places
}

// Allocates and links objects at random in both, until the heap is full or sometimes sooner.
fn mutate(edit heap: Heap, edit graph: Graph, edit rng: Rng) {
  budget = heap.budget
  largest = min([2, 6, 64][rng.below(3)], budget.block_bytes / 4)
  var known = expect_same(heap, graph).map((id, ref) => (id, ref))
  for _ in 0..rng.between(1, 200) {
    words = rng.below(largest)
    ref_count = rng.between(0, words)
    node = Node {
      targets: List.filled(ref_count, none),
      payload: List.filled_by(words - ref_count, _ => u32.wrap(rng.next())),
    }

    id = graph.next_id
    graph.next_id += 1
    graph.nodes[id] = node
    if graph.blocks_needed(budget.block_bytes) > budget.block_count - budget.reserve_blocks {
      expect heap.allocate(ref_count, node.payload.size) fails :full
      _ = graph.nodes.swap_remove(id)
      break
    }

    ref = heap.allocate(ref_count, node.payload.size)
    heap.payload(ref).copy_from(node.payload)
    known.push((id, ref))
  }

  density = rng.float()
  for (id, ref) in known {
    for i in 0..heap.ref_count(ref) {
      if rng.chance(0.2) { continue }
      target = if rng.chance(density.sqrt()) { rng.choice(known) } else { none }
      graph.nodes[id].targets[i] = target.map(pair => pair.0)
      heap.set_ref(ref, i, target.map(pair => pair.1))
    }
  }

  for i in 0..root_count {
    target = if rng.chance(0.7) { rng.choice(known) } else { none }
    graph.roots[i] = target.map(pair => pair.0)
    heap.set_root(i, target.map(pair => pair.1))
  }
}

fn random_heap(edit rng: Rng) -> Heap {
  block_bytes = 16 << rng.below(5)
  notes_bytes = [0, 64, 256, 1024, ample_notes_bytes][rng.below(5)]
  options = Options {
    block_bytes,
    reserve_bytes: block_bytes * [1, 1, 2, 5][rng.below(4)],
    notes_bytes,
    root_count,
    mark_stack_size: [0, 2, 16][rng.below(3)],
  }

  Heap.new(1200 + notes_bytes + rng.between(6, 30) * (block_bytes + 60), options)
}

fn collect_both(edit heap: Heap, edit graph: Graph) {
  budget = heap.budget
  var forecast = Forecast.after_marking(graph, budget)
  graph.drop_garbage()
  report = heap.collect_watching((between, pass) => {
    _ = expect_same(between, graph)
    expect between.free_blocks() >= budget.reserve_blocks
    expected = forecast.next_pass(pass.released_blocks)
    expect pass == expected
  })

  _ = expect_same(heap, graph)
  expect heap.free_blocks() == budget.block_count - graph.blocks_needed(budget.block_bytes)
  expect forecast.waiting.is_empty() and report == forecast.report
  expect report.peak_bytes <= budget.limit_bytes
  if budget.notes_bytes == ample_notes_bytes { expect report.rescans == 0 }
}

test "after every pass, the heap holds what a plain graph does" (seed: u64) {
  set_time_limit(120s)
  var rng = random.new(seed), graph = Graph {}
  var heap = random_heap(edit rng)
  for _ in 0..4 {
    mutate(edit heap, edit graph, edit rng)
    collect_both(edit heap, edit graph)
  }
}
