// Fills a small heap with a list and with garbage, and draws it after each pass of a collection.

import markcopy { Heap, Options }
import random

const limit_bytes = 256 << 10
const payload_words = 6
const node_bytes = (2 + payload_words) * 4
const bars = ['▁', '▂', '▃', '▄', '▅', '▆', '▇', '█']

// Root 0 holds the list. Each run of nodes has its own chance of being kept.
fn fill(edit heap: Heap) {
  var rng = random.new(7)
  loop {
    survival = 0.45 + 0.55 * rng.float()
    for _ in 0..200 {
      node = heap.allocate(ref_count: 1, payload_words: payload_words) catch :full { return }
      if rng.chance(survival) {
        heap.set_ref(node, 0, heap.root(0))
        heap.set_root(0, node)
      }
    }
  }
}

// This follows the whole list, which works even between two passes.
fn picture(heap: Heap) -> Text {
  var live_bytes = List.filled(heap.budget.block_count, 0), next = heap.root(0)
  while next is some(node) {
    live_bytes[heap.block_of(node)] += node_bytes
    next = heap.ref(node, 0)
  }

  var row = ""
  for block, live in live_bytes {
    bar = bars[live * (bars.size - 1) / heap.budget.block_bytes]
    row.push_char(if heap.used_bytes_in(block) == 0 { '·' } else { bar })
  }

  row
}

fn main() {
  var heap =
    Heap.new(limit_bytes, Options { block_bytes: 4096, root_count: 1, mark_stack_size: 64 })
  fill(edit heap)

  Console.print("A bar shows how much of a block is live, and a dot is a free block.")
  Console.print("full    {picture(heap)}")
  var number = 0
  report = heap.collect_watching((between, _) => {
    number += 1
    Console.print("{"pass {number}".pad_end(8)}{picture(between)}")
  })

  Console.print("{report.passes} passes freed {report.freed_blocks} blocks.")
  Console.print(
    "The peak was {report.peak_bytes.with_commas()} of {limit_bytes.with_commas()} bytes."
  )
  Console.print("Two halves would need at least {(2 * report.live_bytes).with_commas()}.")
}
