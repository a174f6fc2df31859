fn alike(count: Int, live_words: u32, largest_words: u32) -> List<Tally> {
  List.filled(count, Tally { block: 0, live_words, largest_words })
}

test "sparse blocks share a window" {
  expect window_size(alike(9, 4, 4), Spare { blocks: 1, room: 0 }, 16) == 4
  expect window_size(alike(9, 4, 4), Spare { blocks: 1, room: 4 }, 16) == 5
  expect window_size(alike(3, 4, 4), Spare { blocks: 1, room: 0 }, 16) == 3
}

test "a window allows for the gaps that its survivors leave at the ends of blocks" {
  // Three objects of 9 words are less than two blocks of 16, but need three.
  expect window_size(alike(9, 9, 9), Spare { blocks: 2, room: 0 }, 16) == 2
  expect window_size(alike(9, 9, 1), Spare { blocks: 2, room: 0 }, 16) == 3
}

test "with nothing spare, only blocks with no survivors fit" {
  expect window_size(alike(2, 0, 0) + alike(1, 1, 1), Spare { blocks: 0, room: 0 }, 16) == 2
  expect window_size([], Spare { blocks: 0, room: 0 }, 16) == 0
}
