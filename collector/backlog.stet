// Remembers roughly where the objects are that are large, or didn't fit on the mark stack.

import ./resident

// The part of a block that has deferred objects, as offsets in words. It's empty if `end` is 0.
pub data Span { start: u16 = 0xffff, end: u16 = 0 }

pub type Backlog {
  pub readonly spans: List<Span>,
  // A ring of the blocks whose spans aren't empty. Taking the oldest first lets a block gather many
  // objects before it's searched.
  ring: List<u32>,
  start: Size = 0,
  pub readonly count: Size = 0,
  blocks: ProofOnly<List<u32>> = proof_only([]),
}
  claim @ring.size == @spans.size and @count == @blocks.size
  claim is_ring_of(@blocks, @ring, @start)
  claim are_those_with_spans(@blocks, @spans)

spec fn is_ring_of(blocks: [u32], ring: [u32], start: Size) -> Bool {
  opaque
  blocks.size <= ring.size and start < max(1, ring.size) and every i, block in blocks {
    block == ring[if start + i < ring.size { start + i } else { start + i - ring.size }]
  }
}

spec fn are_those_with_spans(blocks: [u32], spans: [Span]) -> Bool {
  opaque
  blocks.all_distinct(block => block)
    and (every block in blocks { block < spans.size })
    and every block, span in spans {
      (span.end != 0) == (any each in blocks { each == block })
    }
}

pub fn Backlog.new(block_count: Size) -> Backlog {
  Backlog {
    spans: resident.filled(block_count, Span {}),
    ring: resident.filled(block_count, u32(0)),
  }
}

pub fn Backlog.is_empty(self) -> Bool {
  claim if result {
    every span in @spans { span.end == 0 }
  }

  @count == 0
}

// Widens a block's span to take in the object at this offset.
pub fn Backlog.add(edit self, block: u32, offset: u16) {
  require block < @spans.size
  claim every each, span in @spans {
    was = (old @spans)[each]
    if each == block {
      span.start == min(was.start, offset) and span.end == max(was.end, offset + 1)
    } else {
      span == was
    }
  }

  span = @spans[block]
  if span.end == 0 {
    // No block is in the ring twice, so there's room.
    proof pigeonhole_in_range(@blocks + [block], each => each, 0, @ring.size)
    @ring[(@start + @count) % @ring.size] = block
    @count += 1
    @blocks = proof_only(@blocks + [block])
  }

  @spans[block] = Span { start: min(span.start, offset), end: max(span.end, offset + 1) }
}

// Returns the block that has waited longest and its span, which is emptied.
pub fn Backlog.take_oldest(edit self) -> (u32, Span) {
  proved require not @is_empty()
  claim result.0 < @spans.size and (old @spans).get(result.0) == result.1
  claim @spans == (old @spans).with_item_at(result.0, Span {})

  block = @ring[@start]
  @start = (@start + 1) % @ring.size
  @count -= 1
  @blocks = proof_only(@blocks[1..])
  (block, replace(edit @spans[block], Span {}))
}
