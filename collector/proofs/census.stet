// What it means for a census to be right. None of this is built.

part of census

pub spec fn rank_of(ranks: [u32], block: Int) -> u32 {
  if 0 <= block < ranks.size { ranks[block] } else { settled }
}

pub spec fn Census.size(self) -> Int { @count }

pub spec fn Census.tally(self, rank: Int) -> Tally {
  if 0 <= rank < @by_rank.size { @by_rank[rank] } else { Tally { block: 0 } }
}

// Whether a slot belongs in the notes of this rank: its target is there, and moves before it does.
pub spec fn needs_note(layout: Layout, ranks: [u32], slot: Int, target: Int, rank: Int) -> Bool {
  target != null
    and rank_of(ranks, layout.block_of(target)) == rank
    and rank < rank_of(ranks, layout.block_of(slot))
}

// The blocks that have ranks are those that the collection has yet to release.
pub spec fn Census.has_ranked(self, layout: Layout) -> Bool {
  @ranks.size == layout.blocks.size
    and @count <= @by_rank.size
    and @count <= settled
    and every block, rank in @ranks {
      (rank != settled) == layout.is_handed_over(block)
        and (rank == settled or (rank < @count and @tally(rank).block == block))
    }
}

// From the rank `first` on, just the blocks that have survivors are still there.
pub spec fn Census.is_waiting_from(self, first: Int) -> Bool {
  every rank in first..@count { @has_block(rank) == (@tally(rank).live_words > 0) }
}

pub spec fn Census.has_block(self, rank: Int) -> Bool {
  rank_of(@ranks, @tally(rank).block) == rank
}

// From the rank `first` on, each block's tally is that of its marked objects.
pub spec fn Census.has_counted(self, layout: Layout, words: [u32], first: Int) -> Bool {
  opaque
  (every block, rank in @ranks {
    if first <= rank < settled {
      @tally(rank).live_words
        == marked_words(layout, words, layout.start_of(block), layout.end_of(block))
    }
  })
    and every at in 0..layout.size() {
      rank = rank_of(@ranks, layout.block_of(at))
      if first <= rank < settled { marked_size(layout, words, at) <= @tally(rank).largest_words }
    }
}

// The size of the small object at this address if there's one and it's marked, and otherwise 0.
pub spec fn marked_size(layout: Layout, words: [u32], address: Int) -> Int {
  if layout.is_small_object(address) and object.has(word_at(words, address), marked) {
    layout.owner(address).size
  } else {
    0
  }
}

pub spec fn marked_words(layout: Layout, words: [u32], start: Int, end: Int) -> Int {
  opaque

  decreases end - start
  claim result >= 0

  if start >= end {
    0
  } else {
    marked_size(layout, words, start) + marked_words(layout, words, start + 1, end)
  }
}

pub spec fn Census.has_added(self, before: Census, block: Int, size: Int) -> Bool {
  @ranks == before.ranks
    and @count == before.count
    and @by_rank.size == before.by_rank.size
    and every rank in 0..@by_rank.size {
      (now, was) = (@tally(rank), before.tally(rank))
      if rank == rank_of(@ranks, block) {
        now.block == was.block
          and now.live_words == was.live_words + size
          and now.largest_words == max(was.largest_words, size)
      } else {
        now == was
      }
    }
}

// Two counts differ only by what differs at `address`, if they agree everywhere else.
pub proof fn counts_differ_at(
  a: Layout,
  a_words: [u32],
  b: Layout,
  b_words: [u32],
  start: Int,
  end: Int,
  address: Int,
) {
  require every at in start..end {
    at == address or marked_size(a, a_words, at) == marked_size(b, b_words, at)
  }

  decreases end - start
  claim marked_words(b, b_words, start, end) - marked_words(a, a_words, start, end)
    == if start <= address < end {
      marked_size(b, b_words, address) - marked_size(a, a_words, address)
    } else {
      0
    }

  if start < end {
    counts_differ_at(a, a_words, b, b_words, start + 1, end, address)
  }
}

pub proof fn zero_means_unmarked(layout: Layout, words: [u32], start: Int, end: Int) {
  decreases end - start
  claim (marked_words(layout, words, start, end) == 0)
    == every at in start..end { marked_size(layout, words, at) == 0 }

  if start < end { zero_means_unmarked(layout, words, start + 1, end) }
}

// The tallies stay right if one header is written, and they take in any mark that it gains.
pub proof fn tallies_follow_header(
  before: Census,
  after: Census,
  layout: Layout,
  words: [u32],
  address: Int,
  header: u32,
) {
  spec written = words.with_item_at(address, header)
  spec gain = marked_size(layout, written, address) - marked_size(layout, words, address)

  require layout.is_valid(), layout.is_object(address), 0 <= address < words.size
  require before.has_ranked(layout), before.has_counted(layout, words, 0)
  require if gain == 0 {
    after == before
  } else {
    gain > 0 and after.has_added(before, layout.block_of(address), gain)
  }

  claim after.has_counted(layout, written, 0)

  now = words.with_item_at(address, header)
  prove every block, rank in after.ranks {
    if rank < settled {
      after.tally(rank).live_words
        == marked_words(layout, now, layout.start_of(block), layout.end_of(block))
    }
  } by {
    counts_differ_at(
      layout,
      words,
      layout,
      now,
      layout.start_of(block),
      layout.end_of(block),
      address,
    )
  }
}

pub spec fn Census.has_tallies_of(self, other: Census) -> Bool { @by_rank == other.by_rank }

// A block's tally stays right for as long as its objects and their marks are left alone.
pub proof fn counts_are_kept(
  before: Census,
  was: Layout,
  was_words: [u32],
  after: Census,
  now: Layout,
  words: [u32],
  first: Int,
  next: Int,
) {
  require before.has_counted(was, was_words, first),
    first <= next,
    now.is_valid(),
    now.has_size_of(was),
    after.has_tallies_of(before)
  require every block, rank in after.ranks {
    if next <= rank < settled {
      rank_of(before.ranks, block) == rank and now.block(block) == was.block(block)
    }
  }

  require every at in 0..now.size() {
    if next <= rank_of(after.ranks, now.block_of(at)) < settled {
      marked_size(now, words, at) == marked_size(was, was_words, at)
    }
  }

  claim after.has_counted(now, words, next)

  prove every block, rank in after.ranks {
    if next <= rank < settled {
      after.tally(rank).live_words
        == marked_words(now, words, now.start_of(block), now.end_of(block))
    }
  } by {
    counts_differ_at(was, was_words, now, words, now.start_of(block), now.end_of(block), -1)
  }
}
