// For each block, the addresses of the slots that will need repair when it's evacuated.
//
// The notes share a fixed pool. When it runs out, those of the blocks that move last are dropped,
// so the notes are always complete up to some rank, which is the horizon. Dropping them here and
// there would force a rescan in nearly every pass.

import ./budget { chunk_bytes, word_bytes }

// A chunk is a link to the next chunk in its list, and then notes. A link or a list's head is the
// index just past the last word that the chunk uses, and 0 ends the list.
const chunk_words = chunk_bytes / word_bytes

pub type Notes {
  pool: List<u32>,
  // Each block's list, by rank. All but the first chunk of a list are full.
  heads: List<u32>,
  free_head: u32,
  used_chunks: Size = 0,
  peak_chunks: Size = 0,
  horizon: Size = 0,
}

pub fn Notes.new(notes_bytes: Size, block_count: Size) -> Notes {
  require notes_bytes % chunk_bytes == 0

  // Each chunk starts on the free list, linked to the one that ends where it begins.
  pool = List.filled_by(notes_bytes / word_bytes, i => u32(i))
  Notes { free_head: u32(pool.size), pool, heads: List.filled(block_count, u32(0)) }
}

// Drops any notes, and starts to keep them for each of `rank_count` blocks.
pub fn Notes.restart(edit self, rank_count: Size) {
  for rank in 0..@horizon { @drop(rank) }
  @horizon = rank_count
}

// Whether no note has been lost for any block before `rank`.
pub fn Notes.are_complete_before(self, rank: Size) -> Bool { rank <= @horizon }

// The most that the notes have taken up since the last call.
pub fn Notes.take_peak_bytes(edit self) -> Int {
  replace(edit @peak_chunks, @used_chunks) * chunk_bytes
}

// Notes that `slot` refers to the block with this rank, unless that's beyond the horizon.
pub inline fn Notes.add(edit self, rank: u32, slot: u32) {
  if rank >= @horizon { return }
  if @heads[rank] % chunk_words == 0 and not @add_chunk(rank) { return }

  @pool[@heads[rank]] = slot
  @heads[rank] += 1
}

// Returns false if the horizon had to come down to this block, so that it has no notes any more.
fn Notes.add_chunk(edit self, rank: u32) -> Bool {
  while @free_head == 0 {
    @horizon -= 1
    @drop(@horizon)
    if rank == @horizon { return false }
  }

  start = @free_head - chunk_words
  @free_head = @pool[start]
  @pool[start] = @heads[rank]
  @heads[rank] = start + 1
  @used_chunks += 1
  @peak_chunks = max(@peak_chunks, @used_chunks)
  true
}

// Passes a block's notes to `visit`, a few at a time, and frees them.
pub fn Notes.drain(edit self, rank: Size, visit: fn([u32])) {
  var end = replace(edit @heads[rank], 0)
  while end != 0 {
    start = (end - 1) / chunk_words * chunk_words
    visit(@pool[start + 1..end])
    end = @pool[start]
    @pool[start] = @free_head
    @free_head = start + chunk_words
    @used_chunks -= 1
  }
}

fn Notes.drop(edit self, rank: Size) {
  @drain(rank, _ => {})
}
