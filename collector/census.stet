// The order in which a collection evacuates the blocks, and how much is live in each. A block's
// place in that order is its rank.

part proofs/census

import ./object { marked, null }
import ./resident
import ../promises/layout { Layout, word_at }

// The rank of a block that this collection won't evacuate, or not again: a free one, a large
// object's, or one that holds copies. It's above every other rank.
pub const settled: u32 = 0xffff_ffff

pub data Tally { block: u32, live_words: u32 = 0, largest_words: u32 = 0 }

pub type Census {
  // Each block's rank.
  pub readonly ranks: List<u32>,
  // The first `count` are the tallies, by rank.
  by_rank: List<Tally>,
  count: Size = 0,
}

pub fn Census.new(block_count: Size) -> Census {
  Census {
    ranks: resident.filled(block_count, settled),
    by_rank: resident.filled(block_count, Tally { block: 0 }),
  }
}

// Ranks the blocks in the order given, with nothing live in them yet.
pub fn Census.begin(edit self, blocks: [u32]) {
  claim @count == blocks.size and @count <= @by_rank.size
  claim every rank, block in blocks { @tally(rank) == Tally { block } }
  claim every block, rank in @ranks {
    if any each in blocks { each == block } {
      rank < blocks.size and blocks[rank] == block
    } else {
      rank == (old @ranks)[block]
    }
  }

  @count = blocks.size
  for rank, block in blocks {
    @ranks[block] = u32(rank)
    @by_rank[rank] = Tally { block }
  }
}

pub fn Census.tallies(self) -> [Tally] { @by_rank[..@count] }

pub inline fn Census.add_survivor(edit self, block: Int, size: Int) {
  claim @has_added(old self, block, size)

  edit tally = @by_rank[@ranks[block]]
  tally.live_words += u32(size)
  tally.largest_words = max(tally.largest_words, u32(size))
}

pub fn Census.settle(edit self, block: u32) { @ranks[block] = settled }
