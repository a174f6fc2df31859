import random
import ./budget { Options }
import ./census { Tally }

test "marking finds, counts and notes just what's reachable, however small its stack" (seed: u64) {
  var rng = random.new(seed)
  budget = Budget.new(32 << 10, Options {
    block_bytes: 128,
    mark_stack_size: [0, 1, 3, 200][rng.below(4)],
  })

  var space = Space.new(budget), sizes = Map<u32, u32>(), targets = Map<u32, List<u32>>()
  for _ in 0..rng.between(1, 150) {
    // Some objects have more references than the queue holds.
    ref_count = if rng.below(20) == 0 { 20 } else { rng.below(3) }
    payload_words = rng.below(6)
    address = space.place_blank(ref_count, payload_words)
    sizes[address] = u32(1 + ref_count + payload_words)
    targets[address] = List.filled(ref_count, null)
  }

  choices = sizes.keys() + [null]
  for address in sizes.keys() {
    for i in 0..targets[address].size {
      target = choices[rng.below(choices.size)]
      targets[address][i] = target
      space.words[address + 1 + i] = target
    }
  }

  roots = List.filled_by(rng.below(25), _ => choices[rng.below(choices.size)])
  var reachable = Set<u32>(), waiting = copy roots
  while waiting.pop() is some(address) {
    if address == null or reachable.has(address) { continue }
    reachable.add(address)
    waiting.extend(targets[address])
  }

  var census = Census.new(budget.block_count), marker = Marker.new(budget)
  census.begin(space.filled_blocks())
  var notes = Notes.new(16 << 10, budget.block_count)
  notes.restart(census.tallies().size)
  marker.mark(roots, edit space, edit census, edit notes)

  var expected = space.filled_blocks().map(block => Tally { block })
  var expected_notes = List.filled(expected.size, List<u32>())
  for address, size in sizes {
    expect object.has(space.words[address], marked) == reachable.has(address)
    expect not object.has(space.words[address], deferred)
    if reachable.has(address) {
      edit tally = expected[address / 32]
      tally.live_words += size
      tally.largest_words = max(tally.largest_words, size)
      for i, target in targets[address] {
        if target / 32 < address / 32 { expected_notes[target / 32].push(address + 1 + u32(i)) }
      }
    }
  }

  expect census.tallies() == expected
  for rank, slots in expected_notes {
    var noted = List<u32>()
    while notes.newest(rank) is some(newest) {
      noted.extend(newest)
      notes.drop_newest(rank)
    }

    expect noted.sorted() == slots
  }
}

test "a large object is followed through all of its blocks, but isn't counted" {
  budget = Budget.new(4 << 10, Options { block_bytes: 64, mark_stack_size: each(0, 8) })
  var space = Space.new(budget)
  (live, dead) = (space.place_blank(0, 1), space.place_blank(0, 1))
  (first, second) = (space.place_large(20, 1), space.place_large(40, 0))
  (to_second, payload) = (space.address_in(first, 20), space.address_in(first, 21))
  to_live = space.address_in(second, 40)
  space.words[to_second] = second
  space.words[payload] = dead
  space.words[to_live] = live

  var census = Census.new(budget.block_count), marker = Marker.new(budget)
  census.begin(space.filled_blocks())
  var notes = Notes.new(64, budget.block_count)
  notes.restart(1)
  marker.mark([first], edit space, edit census, edit notes)

  expect space.words[first] == object.large_header | marked
  expect space.words[second] == object.large_header | marked
  expect object.has(space.words[live], marked) and not object.has(space.words[dead], marked)
  expect census.tallies() == [Tally { block: 0, live_words: 2, largest_words: 2 }]
  expect notes.newest(0) is some(slots) and slots == [u32(to_live)]
}
