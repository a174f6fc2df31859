// Checks a change of reserve at its real size: a full heap uses its reserve, and then goes back.

import markcopy { Heap }
import ./helpers { check, check_list, fill_with_list }

const limit_bytes = 256 << 20
const usual_reserve_bytes = 5_341_184

// With a header and a reference, that's just one block.
const payload_words = 8190

fn main() {
  var heap = Heap.new(limit_bytes)
  check(fill_with_list(edit heap, payload_words) == 7809, "the heap to be full at 7,809")

  heap.set_reserve(0)
  check(fill_with_list(edit heap, payload_words, first: 7809) == 162, "room for 162 more")
  report = heap.collect()
  check(report.passes == 7971 and report.live_bytes == 261_193_728, "a pass for each node")
  check_list(heap, 7971, payload_words)

  heap.set_root(0, none)
  _ = heap.collect()
  heap.set_reserve(usual_reserve_bytes)
  check(heap.budget.reserve_blocks == 163, "a reserve of 163 blocks")
  check(fill_with_list(edit heap, payload_words) == 7809, "the heap to be full at 7,809 again")
}
