// Times a collection of the slowest shapes that we know of, in a full heap of 256 MiB, with the
// default options and with larger ones.

import markcopy { Heap, Options, Ref }
import random

const limit_bytes = 256 << 20

table Shape         | ref_count: Size {
  shuffled_list     | 2
  random_references | 63
}

fn fill(edit heap: Heap, shape: Shape) {
  var nodes = List<Ref>(), rng = random.new(1)
  loop {
    nodes.push(heap.allocate(shape.ref_count, 0) catch :full { break })
  }

  rng.shuffle(edit nodes)
  heap.set_root(0, nodes[0])
  for place, node in nodes {
    match shape {
      :shuffled_list => {
        heap.set_ref(node, 0, nodes.get(place + 1))
        heap.set_ref(node, 1, nodes.get(place - 1))
      }
      :random_references => for i in 0..shape.ref_count { heap.set_ref(node, i, rng.choice(nodes)) }
    }
  }
}

fn main() {
  tenth = limit_bytes / 10
  trials = [
    ("the defaults", Options {}),
    ("notes of 10%", Options { notes_bytes: tenth }),
    ("a reserve of 10%", Options { reserve_bytes: tenth }),
    ("both", Options { notes_bytes: tenth, reserve_bytes: tenth }),
    ("a mark stack of 10%", Options { mark_stack_size: tenth / 4 }),
  ]

  for shape in Shape.all {
    for (name, options) in trials {
      var heap = Heap.new(limit_bytes, options)
      fill(edit heap, shape)
      start = Clock.monotonic()
      report = heap.collect()
      time = Clock.monotonic() - start
      work = "{report.live_bytes >> 20} MiB live, passes {report.passes}, rescans {report.rescans}"
      Console.print("{shape.name}, with {name}: {time.ms()} ms, {work}")
    }
  }
}
