// Marks everything that the roots reach, in a fixed amount of memory.
//
// Marks are kept in the objects' headers, since a bitmap would cost more than the whole reserve. To
// hide the cache miss on a header, each address waits in a short queue while it's prefetched.

import ./budget { Budget }
import ./census { Census }
import ./notes { Notes }
import ./object { deferred, marked, null }
import ./space { Space }

const queue_size = 16

// The part of a block that has deferred objects, as offsets in words. It's empty if `end` is 0.
data Span { start: u16 = 0xffff, end: u16 = 0 }

pub type Marker {
  // A ring of the addresses that are being prefetched, with counts of those put in and taken out.
  queue: [u32; queue_size] = [0; queue_size],
  enqueued: u64 = 0,
  dequeued: u64 = 0,
  // The first `depth` are marked objects whose references are still to be followed.
  stack: List<u32>,
  depth: Size = 0,
  // An object that doesn't fit on the stack is flagged in its header instead, and found again by
  // its block's span.
  spans: List<Span>,
  // A ring of the blocks whose spans aren't empty. Taking the oldest first lets a block gather many
  // objects before it's searched.
  backlog: List<u32>,
  backlog_start: Size = 0,
  backlog_count: Size = 0,
}

pub fn Marker.new(budget: Budget) -> Marker {
  Marker {
    stack: List.filled(budget.mark_stack_size, u32(0)),
    spans: List.filled(budget.block_count, Span {}),
    backlog: List.filled(budget.block_count, u32(0)),
  }
}

// Marks each live object and counts it in the census. An object's references are followed once, and
// noted if their targets will move before it does.
pub fn Marker.mark(
  edit self,
  roots: [u32],
  edit space: Space,
  edit census: Census,
  edit notes: Notes,
) {
  for root in roots {
    if root != null { @reach(root, edit space, edit census) }
  }

  @drain(edit space, edit census, edit notes)
  while @backlog_count > 0 { @resume_block(edit space, edit census, edit notes) }
}

fn Marker.drain(edit self, edit space: Space, edit census: Census, edit notes: Notes) {
  loop {
    if @depth > 0 {
      @depth -= 1
      @follow(@stack[@depth], edit space, edit census, edit notes)
    } else if @dequeued != @enqueued {
      @mark_next(edit space, edit census)
    } else {
      return
    }
  }
}

inline fn Marker.follow(
  edit self,
  address: Int,
  edit space: Space,
  edit census: Census,
  edit notes: Notes,
) {
  holder_rank = census.ranks[space.block_of(address)]
  for slot in address + 1..address + 1 + object.ref_count(space.words[address]) {
    target = space.words[slot]
    if target == null { continue }
    rank = census.ranks[space.block_of(target)]
    if rank < holder_rank { notes.add(rank, u32(slot)) }
    @reach(target, edit space, edit census)
  }
}

inline fn Marker.reach(edit self, address: u32, edit space: Space, edit census: Census) {
  space.words.prefetch(address)
  if @enqueued -% @dequeued == queue_size { @mark_next(edit space, edit census) }
  @queue[@enqueued % queue_size] = address
  @enqueued +%= 1
}

// Marks the object that has waited longest in the queue.
inline fn Marker.mark_next(edit self, edit space: Space, edit census: Census) {
  address = @queue[@dequeued % queue_size]
  @dequeued +%= 1
  header = space.words[address]
  if object.has(header, marked) { return }

  space.words[address] = header | marked
  census.add_survivor(space.block_of(address), object.size(header))
  if object.ref_count(header) == 0 { return }

  if @depth < @stack.size {
    @stack[@depth] = address
    @depth += 1
  } else {
    @defer(address, edit space)
  }
}

fn Marker.defer(edit self, address: Int, edit space: Space) {
  space.words[address] |= deferred
  block = space.block_of(address)
  span = @spans[block]
  if span.end == 0 {
    @backlog[(@backlog_start + @backlog_count) % @backlog.size] = u32(block)
    @backlog_count += 1
  }

  offset = u16(address - space.start_of(block))
  @spans[block] = Span { start: min(span.start, offset), end: max(span.end, offset + 1) }
}

// Follows the references of the deferred objects in the backlog's first block.
fn Marker.resume_block(edit self, edit space: Space, edit census: Census, edit notes: Notes) {
  block = @backlog[@backlog_start]
  @backlog_start = (@backlog_start + 1) % @backlog.size
  @backlog_count -= 1

  span = replace(edit @spans[block], Span {})
  start = space.start_of(block)
  var address = start + span.start
  while address < start + span.end {
    header = space.words[address]
    if object.has(header, deferred) {
      space.words[address] = header & ~deferred
      @follow(address, edit space, edit census, edit notes)
      @drain(edit space, edit census, edit notes)
    }

    address += object.size(header)
  }
}
