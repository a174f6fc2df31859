// Checks large objects at their real size: a picture that takes most of a heap, and a long array.

import markcopy { Heap, Ref }
import random
import ./helpers { check, timed_collection }

const limit_bytes = 256 << 20
const picture_words = 52_428_800
const item_count = 8_000_000
const items_per_segment = 8000

// How much slower one long array may be to collect than the same items in segments, which are small
// objects.
const max_slowdown = 2

// Each shape is timed this often, and its best time counts.
const tries = 3

fn rooted(heap: Heap) -> Ref { heap.root(0) else panic("the root is set") }

fn check_picture() {
  var heap = Heap.new(limit_bytes)
  picture = heap.allocate(0, picture_words)
  heap.set_root(0, picture)
  check(heap.budget.block_count - heap.free_blocks() == 6401, "the picture to take 6,401 blocks")

  var index = 0
  while index < picture_words {
    for edit word in heap.stretch(picture, index) {
      word = u32(index)
      index += 1
    }
  }

  loop {
    _ = heap.allocate(1, 6) catch :full { break }
  }

  report = heap.collect()
  check(report.passes == 0 and report.live_bytes == 209_715_204, "just the picture to survive")
  kept = rooted(heap)
  for i in 0..picture_words { check(heap.word(kept, i) == i, "each word to be as it was") }
}

// Each item's payload has its place in the list that's returned.
fn shuffled_items(edit heap: Heap) -> List<Ref> {
  var items = List<Ref>(), rng = random.new(1)
  for _ in 0..item_count { items.push(heap.allocate(1, 2)) }
  rng.shuffle(edit items)
  for i, item in items { heap.set_word(item, 0, u32(i)) }
  items
}

fn array_of(edit heap: Heap, items: [Ref]) -> Ref {
  array = heap.allocate(items.size, 0)
  for i, item in items { heap.set_ref(array, i, item) }
  array
}

fn milliseconds_for_array() -> Int {
  var heap = Heap.new(limit_bytes)
  items = shuffled_items(edit heap)
  made = array_of(edit heap, items)
  heap.set_root(0, made)
  (report, milliseconds) = timed_collection(edit heap)
  check(report.live_bytes == 160_000_004, "the array and its items to survive")

  array = rooted(heap)
  for i in 0..item_count {
    item = heap.ref(array, i) else panic("a slot was emptied")
    check(heap.word(item, 0) == i, "each slot to lead to its own item")
  }

  milliseconds
}

fn milliseconds_for_segments() -> Int {
  var heap = Heap.new(limit_bytes), segments = List<Ref>()
  items = shuffled_items(edit heap)
  for segment in items.chunks(items_per_segment) { segments.push(array_of(edit heap, segment)) }
  spine = array_of(edit heap, segments)
  heap.set_root(0, spine)
  (report, milliseconds) = timed_collection(edit heap)
  check(report.live_bytes == 160_008_004, "the segments and their items to survive")
  milliseconds
}

fn main() -> u8 {
  check_picture()

  var whole = Int.max_value(), in_segments = Int.max_value()
  for _ in 0..tries {
    whole = min(whole, milliseconds_for_array())
    in_segments = min(in_segments, milliseconds_for_segments())
  }

  Console.print("{whole} ms for one array, and {in_segments} ms for the same items in segments")
  if whole <= in_segments * max_slowdown { 0 } else { 1 }
}
