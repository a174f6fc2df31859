// Lists the blocks of each large object, which may lie anywhere in the heap.
//
// An object's blocks are next to each other in one list, so any of them is found in constant time.
// The list is outside the heap, so that an object takes no more blocks than its words need.

part proofs/directory

import ./object { null }
import ./resident
import ../promises/layout { Layout, Portion, block_at, blocks_for, portion_at }

// One block of a large object. `head` is the object's first block, which has its header.
pub data Piece { block: u32 = 0, head: u32 = 0 }

// Where an object's pieces begin in the list, and the counts that are too large for its header.
pub data Entry { first: u32 = 0, ref_count: u32 = 0, payload_words: u32 = 0 }

pub type Directory {
  // The first `count` are in use, with the oldest object's first.
  list: List<Piece>,
  pub readonly count: Size = 0,
  // Each object's entry, by its head.
  pub readonly entries: List<Entry>,
}

pub fn Directory.new(block_count: Size) -> Directory {
  claim result.count == 0 and result.has_room_for(block_count)

  Directory {
    list: resident.filled(block_count, Piece {}),
    entries: resident.filled(block_count, Entry {}),
  }
}

pub fn Directory.pieces(self) -> [Piece] { @list[..@count] }

// One of an object's blocks, counting from 0.
pub fn Directory.block(self, head: Int, number: Int) -> u32 {
  @list[@entries[head].first + number].block
}

// Adds the next block of an object that has these counts. Its head comes first.
pub fn Directory.add(edit self, piece: Piece, ref_count: u32, payload_words: u32) {
  claim @has_added(old self, piece, ref_count, payload_words)

  if piece.block == piece.head {
    @entries[piece.head] = Entry { first: u32(@count), ref_count, payload_words }
  }

  @list[@count] = piece
  @count += 1
}

// Drops the blocks that have no words in use, and closes the gaps that they leave in the list.
pub fn Directory.drop_empty(edit self, used_words: [u32], change: ProofOnly<Dropping>) {
  spec sound = (old self).lists(change.shift, change.before) and change.follows(used_words)
  claim if sound { @lists(change.shift, change.after) }

  var kept = 0
  for place in 0..@count {
    invariant 0 <= kept <= place
    invariant if sound { @has_kept(old self, change, place, kept) }

    piece = @list[place]
    if used_words[piece.block] == 0 { continue }
    if piece.block == piece.head { @entries[piece.head].first = u32(kept) }
    @list[kept] = piece
    kept += 1
  }

  @count = kept
}
