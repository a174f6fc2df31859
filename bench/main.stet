// Times a collection of a full heap, for several shapes of data, and checks what survived. Its
// argument is the limit in MiB.

import markcopy { Heap, Ref }
import random { Rng }

// Each live node is in a list, and has `links` more references, which go to nodes that are `reach`
// nodes older at most.
table Shape   | live_percent: Int | links: Size | reach: Int {
  sparse      | 10                | 1           | 16
  half_live   | 50                | 1           | 16
  all_live    | 100               | 1           | 16
  tangled     | 50                | 1           | 1 << 32
  all_tangled | 100               | 1           | 1 << 32
  dense       | 100               | 8           | 1 << 32
}

// Only so many nodes are remembered as targets, so that this program stays small beside its heap.
const max_targets = 1 << 20

// Fills the heap with nodes of mixed sizes, and returns what `checksum` should be.
fn fill(edit heap: Heap, shape: Shape, edit rng: Rng) -> Int {
  var targets = List<Ref>(), sum = 0, live_count = 0
  loop {
    node = heap.allocate(1 + shape.links, rng.between(1, 9)) catch :full { return sum }
    if rng.below(100) >= shape.live_percent { continue }

    heap.payload(node)[0] = u32(rng.below(1 << 16))
    heap.set_ref(node, 0, heap.root(0))
    heap.set_root(0, node)
    for link in 1..=shape.links {
      target = rng.choice(targets) else break
      heap.set_ref(node, link, target)
      sum += link_value(heap, node, target)
    }

    live_count += 1
    if targets.size < min(shape.reach, max_targets) {
      targets.push(node)
    } else if edit targets.get(rng.below(min(shape.reach, live_count))) is some(replaced) {
      replaced = node
    }
  }
}

fn link_value(heap: Heap, node: Ref, target: Ref) -> Int {
  heap.payload(node)[0] * heap.payload(target)[0]
}

fn checksum(heap: Heap) -> Int {
  var sum = 0, next = heap.root(0)
  while next is some(node) {
    for link in 1..heap.ref_count(node) {
      if heap.ref(node, link) is some(target) { sum += link_value(heap, node, target) }
    }

    next = heap.ref(node, 0)
  }

  sum
}

fn main() -> u8 {
  mebibytes = match Env.args() {
    [] => some(256)
    [argument] => argument.to_int()
    else => none
  }

  limit = mebibytes?.checked_mul(1 << 20) else {
    Log.line("usage: bench [MEBIBYTES]")
    return 2
  }

  for shape in Shape.all {
    var heap = Heap.new(limit), rng = random.new(1)
    expected = fill(edit heap, shape, edit rng)
    start = Clock.monotonic()
    report = heap.collect()
    time = Clock.monotonic() - start
    if checksum(heap) != expected { panic("the collection changed the live data") }

    peak = (100.0 * F64(report.peak_bytes) / F64(limit)).to_fixed(2)
    work = "passes {report.passes}, rescans {report.rescans}, peak {peak}%"
    Console.print("{shape.name}: {time.ms()} ms, {report.live_bytes >> 20} MiB live, {work}")
  }

  0
}
