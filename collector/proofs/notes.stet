// What the links in the pool of notes stand for. None of this is built.

part of notes

// The free chunks make a list too, and this stands for its rank.
const free_list = -1

// Which list a chunk is in, and how many chunks follow it there.
spec data Link { list: Int, depth: Int }

// How many chunks a block's list has, and the notes in them.
spec data Chain { length: Int = 0, slots: List<u32> = [] }

spec data Chains { links: List<Link>, by_rank: List<Chain>, free_length: Int }

spec fn Chains.all_free(chunk_count: Int, block_count: Int) -> Chains {
  Chains {
    links: range_list(0, chunk_count).map(depth => Link { list: free_list, depth }),
    by_rank: range_list(0, block_count).map(_ => Chain {}),
    free_length: chunk_count,
  }
}

spec fn Chains.slots(self, rank: Int) -> [u32] {
  if 0 <= rank < @by_rank.size { @by_rank[rank].slots } else { [] }
}

spec fn Chains.length(self, list: Int) -> Int {
  if 0 <= list < @by_rank.size { @by_rank[list].length } else { @free_length }
}

// A block's notes, without those in its newest chunk.
spec fn Chains.older(self, rank: Int) -> [u32] {
  @slots(rank)[..min(max(0, notes_in(@length(rank) - 1)), @slots(rank).size)]
}

spec fn notes_in(full_chunks: Int) -> Int { full_chunks * (chunk_words - 1) }

spec fn Chains.with_note(self, rank: Int, slot: u32) -> Chains {
  require 0 <= rank < @by_rank.size

  chain = Chain { length: @length(rank), slots: @slots(rank) + [slot] }
  Chains { ..self, by_rank: @by_rank.with_item_at(rank, chain) }
}

spec fn Chains.with_chunk(self, rank: Int, chunk: Int) -> Chains {
  require 0 <= rank < @by_rank.size, 0 <= chunk < @links.size

  Chains {
    links: @links.with_item_at(chunk, Link { list: rank, depth: @length(rank) }),
    by_rank: @by_rank.with_item_at(rank, Chain { length: @length(rank) + 1, slots: @slots(rank) }),
    free_length: @free_length - 1,
  }
}

spec fn Chains.without_chunk(self, rank: Int, chunk: Int) -> Chains {
  require 0 <= rank < @by_rank.size, 0 <= chunk < @links.size

  Chains {
    links: @links.with_item_at(chunk, Link { list: free_list, depth: @free_length }),
    by_rank: @by_rank.with_item_at(rank, Chain { length: @length(rank) - 1, slots: @older(rank) }),
    free_length: @free_length + 1,
  }
}

// Whether `end`, which is a head or a link, leads to the last `length` chunks of a list.
spec fn Chains.leads_to(self, end: Int, list: Int, length: Int) -> Bool {
  if end == 0 { return length == 0 }
  chunk = (end - 1) / chunk_words
  0 <= chunk < @links.size and @links[chunk].list == list and @links[chunk].depth == length - 1
}

spec fn Chains.are_in(self, pool: [u32], heads: [u32], free_head: Int) -> Bool {
  pool.size == @links.size * chunk_words
    and heads.size == @by_rank.size
    and free_head % chunk_words == 0
    and @leads_to(free_head, free_list, @free_length)
    and (every rank, head in heads {
      @leads_to(head, rank, @length(rank))
        and @slots(rank).size
          == if head == 0 { 0 } else { notes_in(@length(rank) - 1) + (head - 1) % chunk_words }
    })
    and (every chunk, link in @links {
      free_list <= link.list < heads.size
        and 0 <= link.depth < @length(link.list)
        and pool[chunk * chunk_words] % chunk_words == 0
        and @leads_to(pool[chunk * chunk_words], link.list, link.depth)
    })
    and (every chunk, link in @links {
      every other in 0..chunk {
        @links[other].list != link.list or @links[other].depth != link.depth
      }
    })
    and every at, word in pool {
      link = @links[at / chunk_words]
      index = notes_in(link.depth) + at % chunk_words - 1
      if at % chunk_words != 0 and 0 <= index < @slots(link.list).size {
        word == @slots(link.list)[index]
      }
    }
}

spec fn Notes.is_same_but_for(self, before: Notes, rank: Int) -> Bool {
  @heads.size == before.heads.size and every other in 0..@heads.size {
    other == rank or (@heads[other] == before.heads[other] and @slots(other) == before.slots(other))
  }
}
