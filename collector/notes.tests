fn Notes.used_bytes(self) -> Int { @used_chunks * chunk_bytes }

fn Notes.drained(edit self, rank: Size) -> List<u32> {
  var slots = List<u32>()
  while @newest(rank) is some(newest) {
    slots.extend(newest)
    @drop_newest(rank)
  }

  slots.sorted()
}

test "an overflow costs the notes of the blocks that move last" {
  var notes = Notes.new(2 * chunk_bytes, 4)
  notes.restart(4)
  notes.add(2, 20)
  notes.add(1, 10)
  expect notes.are_complete_before(4)

  notes.add(0, 5)
  expect notes.are_complete_before(2) and not notes.are_complete_before(3)
  expect notes.drained(0) == [5] and notes.drained(1) == [10] and notes.used_bytes() == 0
}

type Rank = u32 where it < 4
type Count = Int where 0 <= it <= 40
type Step = add(Rank, Count) | drain(Rank) | restart

test "notes that are called complete are just those that were added" (
  chunks: Count,
  steps: List<Step>,
) {
  var notes = Notes.new(chunks * chunk_bytes, 4), model = List.filled(4, List<u32>()), slot: u32 = 0
  notes.restart(4)
  for step in steps + [:drain(0), :drain(1), :drain(2), :drain(3)] {
    match step {
      :add(rank, count) => for _ in 0..count {
        notes.add(rank, slot)
        model[rank].push(slot)
        slot += 1
      }
      :drain(rank) => if notes.are_complete_before(rank + 1) {
        expect notes.drained(rank) == model[rank]
        model[rank].clear()
      }
      :restart => {
        notes.restart(4)
        model = List.filled(4, List<u32>())
      }
    }

    expect notes.used_bytes() <= chunks * chunk_bytes
  }

  expect notes.used_bytes() == 0
}
