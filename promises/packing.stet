// What really happens to the spare memory as objects are placed, one by one. Only claims use this:
// Space is proved to follow it, and a window is proved to fit by it.

// `blocks` goes negative if memory runs out.
pub spec data Left { blocks: Int, room: Int }

pub spec fn after_object(left: Left, size: Int, block_words: Int) -> Left {
  if size <= left.room {
    Left { blocks: left.blocks, room: left.room - size }
  } else {
    Left { blocks: left.blocks - 1, room: block_words - size }
  }
}

// `sizes` are those of one block's survivors.
pub spec fn after_block(left: Left, sizes: [u32], block_words: Int) -> Left {
  last = sizes.last() else return left
  after_object(after_block(left, sizes[..sizes.size - 1], block_words), last, block_words)
}

// Places the survivors of the first `count` blocks.
pub spec fn after_window(left: Left, survivors: [List<u32>], count: Int, block_words: Int) -> Left {
  if count <= 0 or count > survivors.size { return left }
  after_block(
    after_window(left, survivors, count - 1, block_words),
    survivors[count - 1],
    block_words,
  )
}
