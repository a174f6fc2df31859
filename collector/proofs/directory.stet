// What it means for the directory to be right. None of this is built.

part of directory

import ../budget { Shift }

pub spec fn Directory.piece(self, place: Int) -> Piece {
  if 0 <= place < @list.size { @list[place] } else { Piece {} }
}

pub spec fn Directory.entry(self, head: Int) -> Entry {
  if 0 <= head < @entries.size { @entries[head] } else { Entry {} }
}

pub spec fn Directory.has_room_for(self, block_count: Int) -> Bool {
  @list.size == block_count and @entries.size == block_count and @count <= block_count
}

// Where a large object's block belongs in the list.
pub spec fn Directory.place_of(self, shift: Shift, portion: Portion) -> Int {
  @entry(block_at(shift, portion.owner.address)).first + portion.number
}

spec fn is_head(portion: Portion) -> Bool { portion.owner.is_large and portion.number == 0 }

// Where the object's pieces end in the list, given its head.
pub spec fn Directory.end_of(self, shift: Shift, portions: [Portion], head: Int) -> Int {
  @entry(head).first + blocks_for(shift, portion_at(portions, head).owner.size)
}

// Every block of every large object is listed in its place, and nothing else is.
pub spec fn Directory.lists(self, shift: Shift, portions: [Portion]) -> Bool {
  opaque
  @lists_all_but(shift, portions, -1)
}

// The same, but the object with the head `unfinished` may have more blocks to come.
pub spec fn Directory.lists_all_but(
  self,
  shift: Shift,
  portions: [Portion],
  unfinished: Int,
) -> Bool {
  @has_room_for(portions.size)
    and (every block in 0..portions.size {
      portion = portion_at(portions, block)
      (owner, place) = (portion.owner, @place_of(shift, portion))
      head = block_at(shift, owner.address)
      if owner.is_large {
        portion_at(portions, head) == Portion { owner, number: 0 }
          and 0 <= portion.number < blocks_for(shift, owner.size)
          and @entry(head).ref_count == owner.ref_count
          and 1 + owner.ref_count + @entry(head).payload_words == owner.size
          and place < @count
          and @piece(place).block == block
          and @piece(place).head == head
      }
    })
    and (every place in 0..@count {
      portion = portion_at(portions, @piece(place).block)
      portion.owner.is_large and @place_of(shift, portion) == place
    })
    and (every head in 0..portions.size {
      if is_head(portion_at(portions, head)) and head != unfinished {
        @end_of(shift, portions, head) <= @count
      }
    })
    and @has_no_gaps(shift, portions, @count)
}

// Up to `end`, no other object's piece lies among an object's own.
spec fn Directory.has_no_gaps(self, shift: Shift, portions: [Portion], end: Int) -> Bool {
  every head in 0..portions.size {
    every place in 0..end {
      if is_head(portion_at(portions, head))
          and @entry(head).first <= place < @end_of(shift, portions, head) {
        @piece(place).head == head
      }
    }
  }
}

pub spec fn Directory.has_added(
  self,
  before: Directory,
  piece: Piece,
  ref_count: Int,
  payload_words: Int,
) -> Bool {
  @count == before.count + 1
    and @count <= @list.size
    and @list.size == before.list.size
    and @entries.size == before.entries.size
    and (every place in 0..@count {
      @piece(place) == if place == before.count { piece } else { before.piece(place) }
    })
    and every head in 0..@entries.size {
      entry = @entry(head)
      if head == piece.block == piece.head {
        entry.first == before.count
          and entry.ref_count == ref_count
          and entry.payload_words == payload_words
      } else {
        entry == before.entry(head)
      }
    }
}

pub proof fn piece_is_listed(
  was: Directory,
  now: Directory,
  before: Layout,
  after: Layout,
  piece: Piece,
) {
  spec portion = after.portion(piece.block)
  spec owner = portion.owner

  require was.lists_all_but(before.shift, before.portions, piece.head), after.has_size_of(before)
  require now.has_added(was, piece, owner.ref_count, owner.size - 1 - owner.ref_count)
  require every block in 0..after.portions.size {
    block == piece.block or after.portion(block) == before.portion(block)
  }

  require owner.is_large,
    not before.is_large(piece.block),
    piece.head == after.block_of(owner.address)
  require 0 <= portion.number < blocks_for(after.shift, owner.size)
  require if portion.number == 0 {
    piece.block == piece.head
  } else {
    before.portion(piece.head) == Portion { owner, number: 0 }
      and was.place_of(before.shift, portion) == was.count
  }

  claim now.lists_all_but(after.shift, after.portions, piece.head)
}

// The blocks of the large objects, before and after some of them were released.
pub spec data Dropping { shift: Shift, before: List<Portion>, after: List<Portion> }

// Whole objects have been released, and their blocks are just the empty ones.
pub spec fn Dropping.follows(self, used_words: [u32]) -> Bool {
  @after.size == @before.size
    and used_words.size == @before.size
    and every block in 0..@before.size {
      (was, now) = (portion_at(@before, block), portion_at(@after, block))
      if was.owner.is_large and used_words[block] > 0 { now == was } else { not now.owner.is_large }
        and (not was.owner.is_large
          or now.owner.is_large
            == portion_at(@after, block_at(@shift, was.owner.address)).owner.is_large)
    }
}

// The live pieces before `next` have moved to the first `kept` places, and the rest are waiting.
spec fn Directory.has_kept(self, was: Directory, change: Dropping, next: Int, kept: Int) -> Bool {
  Dropping { shift, after, .. } = change
  @has_room_for(after.size)
    and (every place in next..@count { @piece(place) == was.piece(place) })
    and (every head in 0..after.size {
      @entry(head).ref_count == was.entry(head).ref_count
        and @entry(head).payload_words == was.entry(head).payload_words
    })
    and (every block in 0..after.size {
      portion = portion_at(after, block)
      (from, to) = (was.place_of(shift, portion), @place_of(shift, portion))
      if portion.owner.is_large and from < next { to < kept and @piece(to) == was.piece(from) }
    })
    and (every place in 0..kept {
      portion = portion_at(after, @piece(place).block)
      portion.owner.is_large
        and was.place_of(shift, portion) < next
        and @place_of(shift, portion) == place
    })
    and (every head in 0..after.size {
      if is_head(portion_at(after, head)) and was.entry(head).first < next {
        if was.end_of(shift, after, head) <= next {
          @end_of(shift, after, head) <= kept
        } else {
          kept - @entry(head).first == next - was.entry(head).first
        }
      }
    })
    and every head in 0..after.size {
      every place in 0..kept {
        if is_head(portion_at(after, head))
            and was.entry(head).first < next
            and @entry(head).first <= place < @end_of(shift, after, head) {
          @piece(place).head == head
        }
      }
    }
}
