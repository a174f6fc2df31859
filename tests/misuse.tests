// Refs that have expired or are another heap's, and indexes that are out of range.

import markcopy { Ref }
import ./helpers {
  Call, bad_ref, bad_slot, bad_word, fill_with_list, refusal, roomy_heap, rooted, small_heap,
}

test "a Ref that was kept across a collection is refused" {
  (is_rooted, call) = (each(false, true), each(Call.all))
  message = refusal(() => {
    var heap = small_heap(2)
    stale = heap.allocate(1, 0)
    if is_rooted { heap.set_root(0, stale) }
    _ = heap.collect()
    fresh = heap.allocate(1, 0)
    call.make(edit heap, stale, other: fresh)
  })

  expect message == bad_ref
}

test "a Ref that's read after a pass lasts just until the next one" {
  read_at = each(0..4)
  used_at = each(read_at..4)
  message = refusal(() => {
    var heap = small_heap(5), kept = List<Ref>()
    _ = fill_with_list(edit heap, keep_every: 1)
    _ = heap.collect_watching((between, _) => {
      kept.push(rooted(between, 0))
      if kept.size == used_at + 1 { _ = between.ref_count(kept[read_at]) }
    })

    // No pass follows the last, so what it read is still good.
    expect kept.size == 4 and heap.root(0) == kept[3]
  })

  if used_at == read_at { expect message is none } else { expect message == bad_ref }
}

// The foreign object's address is that of one of this heap's objects, or is inside it.
test "a Ref from another heap is refused, even if both have done the same things" {
  (padding, call) = (each(0, 2), each(Call.all))
  message = refusal(() => {
    var heap = small_heap(2), other = small_heap(2)
    own = heap.allocate(1, 8)
    for _ in 0..padding { _ = other.allocate(0, 0) }
    call.make(edit heap, other.allocate(1, 8), other: own)
  })

  expect message == bad_ref
}

// A test with a parameter gets generated results from ports, as a user's own tests would.
test "a Ref from another heap is refused in a generated test too" (call: Call) {
  message = refusal(() => {
    var heap = small_heap(2), other = small_heap(2)
    own = heap.allocate(1, 8)
    call.make(edit heap, other.allocate(1, 8), other: own)
  })

  expect message == bad_ref
}

test "Refs from two heaps aren't equal" {
  var heap = small_heap(2), other = small_heap(2)
  (own, foreign) = (heap.allocate(0, 0), other.allocate(0, 0))
  expect own != foreign
}

test "expired Refs can be compared, and equal each other but no current one" {
  var heap = roomy_heap()
  made = heap.allocate(20, 20)
  heap.set_root(0, made)
  (was_read, block) = (rooted(heap, 0), heap.block_of(made))
  _ = heap.collect()
  current = rooted(heap, 0)
  expect made == was_read and made != current and was_read != current
  expect heap.block_of(current) == block
}

test "a set or map keyed by Refs finds an object until the next collection, and then misses it" {
  var heap = small_heap(4)
  made = heap.allocate(0, each(1, 20))
  heap.set_root(0, made)
  (seen, names) = (Set.of([made]), Map.of_pairs([(made, "first")]))
  expect heap.root(0) is some(same) and seen.has(same) and names.has(same)

  _ = heap.collect()
  expect heap.root(0) is some(kept) and not seen.has(kept) and not names.has(kept)
}

test "a reference can't be written over the payload" {
  message = refusal(() => {
    var heap = small_heap(2)
    holder = heap.allocate(1, 1)
    heap.set_ref(holder, 1, holder)
  })

  expect message == bad_slot
}

test "an index past the payload is refused" {
  (payload_words, beyond) = (each(0, 3), each(0, 1, 1 << 32))
  call = each(Call.all.filter(call => call.takes_word_index))
  message = refusal(() => {
    var heap = small_heap(2)
    holder = heap.allocate(1, payload_words)
    call.make(edit heap, holder, other: holder, index: payload_words + beyond)
  })

  expect message == bad_word
}

test "the last root and the last block can be used" {
  var heap = roomy_heap()
  expect heap.budget.limit_bytes == 6488
  expect heap.root(15) is none and heap.used_bytes_in(9) == 0
  made = heap.allocate(0, 0)
  heap.set_root(15, made)
  expect heap.root(15) == made
}

test "a root or a block past the last is refused" {
  expect refusal(() => { _ = roomy_heap().root(16) }) is not none
  expect refusal(() => { _ = roomy_heap(root_count: 0).root(0) }) is not none
  expect refusal(() => { _ = roomy_heap().used_bytes_in(10) }) is not none
  message = refusal(() => {
    var heap = roomy_heap()
    heap.set_root(16, none)
  })

  expect message is not none
}
