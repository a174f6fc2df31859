fn Directory.add_object(edit self, blocks: [u32], ref_count: u32) {
  for block in blocks { @add(Piece { block, head: blocks[0] }, ref_count, 7) }
}

fn Directory.blocks(self, head: Int, count: Size) -> List<u32> {
  List.filled_by(count, number => @block(head, number))
}

test "an object's blocks are found in order, wherever they lie" {
  var directory = Directory.new(5)
  directory.add_object([3, 0, 4], 1)
  directory.add_object([2, 1], 20)
  expect directory.blocks(3, 3) == [3, 0, 4] and directory.blocks(2, 2) == [2, 1]
  expect directory.entries[2] == Entry { first: 3, ref_count: 20, payload_words: 7 }
  expect directory.entries[3] == Entry { first: 0, ref_count: 1, payload_words: 7 }
}

test "the room that a dropped object had in the list is used again" {
  var directory = Directory.new(7)
  directory.add_object([0, 1], 1)
  directory.add_object([6, 2, 5], 2)
  directory.add_object([3, 4], 3)
  directory.drop_empty(
    [0, 0, 16, 0, 0, 4, 16],
    proof_only(Dropping { shift: 4, before: [], after: [] }),
  )
  expect directory.pieces().map(piece => piece.block) == [6, 2, 5]

  directory.add_object([4, 3, 1, 0], 4)
  expect directory.blocks(6, 3) == [6, 2, 5] and directory.blocks(4, 4) == [4, 3, 1, 0]
  expect directory.entries[6].ref_count == 2 and directory.entries[4].ref_count == 4
}
