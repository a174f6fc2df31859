// For each block, the addresses of the slots that will need repair when it's evacuated.
//
// The notes share a fixed pool. When it runs out, those of the blocks that move last are dropped,
// so the notes are always complete up to some rank, which is the horizon. Dropping them here and
// there would force a rescan in nearly every pass.

part proofs/notes

import ./budget { chunk_bytes, word_bytes }
import ./resident

// A chunk is a link to the next chunk in its list, and then notes. A link or a list's head is the
// index just past the last word that the chunk uses, and 0 ends the list.
const chunk_words = chunk_bytes / word_bytes

pub type Notes {
  pool: List<u32>,
  // Each block's list, by rank. All but the first chunk of a list are full.
  heads: List<u32>,
  free_head: u32,
  used_chunks: Size = 0,
  peak_chunks: Size = 0,
  pub readonly horizon: Size = 0,
  chains: ProofOnly<Chains>,
}
  claim @chains.are_in(@pool, @heads, @free_head)
  claim every rank in @horizon..@heads.size { @heads[rank] == 0 }
  // The count of chunks is that of the ones that aren't on the free list.
  claim @used_chunks + @chains.free_length == @chains.links.size
  claim @used_chunks <= @peak_chunks <= @chains.links.size

pub spec fn Notes.pool_bytes(self) -> Int { @pool.size * word_bytes }

// The slots that are noted for a block, oldest first.
pub spec fn Notes.slots(self, rank: Int) -> [u32] { @chains.slots(rank) }

pub spec fn Notes.count(self, rank: Int, slot: u32) -> Int {
  opaque

  claim result >= 0

  @slots(rank).count_of(slot)
}

// A block's slots, without those in its newest chunk.
pub spec fn Notes.older_slots(self, rank: Int) -> [u32] { @chains.older(rank) }

pub fn Notes.new(notes_bytes: Size, block_count: Size) -> Notes {
  require notes_bytes % chunk_bytes == 0
  claim result.pool_bytes() == notes_bytes

  // Each chunk starts on the free list, linked to the one that ends where it begins.
  pool = resident.filled_by(notes_bytes / word_bytes, i => u32(i))
  Notes {
    free_head: u32(pool.size),
    pool,
    heads: resident.filled(block_count, u32(0)),
    chains: proof_only(Chains.all_free(pool.size / chunk_words, block_count)),
  }
}

// Drops any notes, and starts to keep them for each of `rank_count` blocks.
pub fn Notes.restart(edit self, rank_count: Size) {
  claim @horizon == rank_count
  claim every rank in 0..rank_count { @slots(rank).is_empty() }

  for rank in 0..@horizon { @drop(rank) }

  @horizon = rank_count
}

// Whether no note has been lost for any block before `rank`.
pub fn Notes.are_complete_before(self, rank: Size) -> Bool { rank <= @horizon }

// The most that the notes have taken up since the last call.
pub fn Notes.take_peak_bytes(edit self) -> Int {
  replace(edit @peak_chunks, @used_chunks) * chunk_bytes
}

// Notes that `slot` refers to the block with this rank, unless that's beyond the horizon.
pub inline fn Notes.add(edit self, rank: u32, slot: u32) {
  // Short of the horizon, this note is added, and no other is lost or made up.
  claim @horizon <= old @horizon
  claim every kept in 0..@horizon {
    every each: u32 {
      @count(kept, each) == (old self).count(kept, each) + Int(kept == rank and each == slot)
    }
  }

  if rank >= @horizon { return }
  if @heads[rank] % chunk_words == 0 and not @add_chunk(rank) { return }

  @pool[@heads[rank]] = slot
  @heads[rank] += 1
  @chains = proof_only(@chains.with_note(rank, slot))
}

// Returns false if the horizon had to come down to this block, so that it has no notes any more.
fn Notes.add_chunk(edit self, rank: u32) -> Bool {
  proved require rank < @horizon, rank < @heads.size and @heads[rank] % chunk_words == 0
  claim @horizon <= old @horizon and result == (rank < @horizon)
  claim every kept in 0..@horizon { @slots(kept) == (old self).slots(kept) }
  claim if result { @heads[rank] % chunk_words == 1 }

  while @free_head == 0 {
    invariant rank < @horizon <= old @horizon and @heads[rank] % chunk_words == 0
    invariant every kept in 0..@horizon { @slots(kept) == (old self).slots(kept) }

    @drop(@horizon - 1)
    @horizon -= 1
    if rank == @horizon { return false }
  }

  start = @free_head - chunk_words
  @free_head = @pool[start]
  @pool[start] = @heads[rank]
  @heads[rank] = start + 1
  @chains = proof_only(@chains.with_chunk(rank, start / chunk_words))
  @used_chunks += 1
  @peak_chunks = max(@peak_chunks, @used_chunks)
  true
}

// The notes in a block's newest chunk, or none if it has no chunk left.
pub fn Notes.newest(self, rank: Size) -> [u32]? {
  claim if result is some(newest) {
    @slots(rank) == @older_slots(rank) + newest
  } else {
    @slots(rank).is_empty()
  }

  end = @heads[rank]
  if end == 0 { none } else { @pool[chunk_start(end) + 1..end] }
}

// Frees the chunk that `newest` reads.
pub fn Notes.drop_newest(edit self, rank: Size) {
  require rank < @heads.size and @heads[rank] != 0
  claim @slots(rank) == (old self).older_slots(rank)
  claim @is_same_but_for(old self, rank)

  start = chunk_start(@heads[rank])
  @heads[rank] = @pool[start]
  @pool[start] = @free_head
  @free_head = start + chunk_words
  @chains = proof_only(@chains.without_chunk(rank, start / chunk_words))
  @used_chunks -= 1
}

fn Notes.drop(edit self, rank: Size) {
  claim rank < @heads.size and @heads[rank] == 0
  claim @is_same_but_for(old self, rank)

  while @heads[rank] != 0 { @drop_newest(rank) }
}

fn chunk_start(end: u32) -> u32 { (end - 1) / chunk_words * chunk_words }
