// Marks everything that the roots reach, in a fixed amount of memory.
//
// Marks are kept in the objects' headers, since a bitmap would cost more than the whole reserve. To
// hide the cache miss on a header, each address waits in a short queue while it's prefetched.

import ./backlog { Backlog }
import ./budget { Budget }
import ./census { Census }
import ./notes { Notes }
import ./object { deferred, marked, null }
import ./queue { Queue }
import ./space { Space }

pub type Marker {
  queue: Queue,
  // The first `depth` are marked objects whose references are still to be followed.
  stack: List<u32>,
  depth: Size = 0,
  // An object that doesn't fit on the stack is flagged in its header instead, and found again by
  // its block's span.
  backlog: Backlog,
}

pub fn Marker.new(budget: Budget) -> Marker {
  Marker {
    queue: Queue.new(),
    stack: List.filled(budget.mark_stack_size, u32(0)),
    backlog: Backlog.new(budget.block_count),
  }
}

// Marks each live object and counts it in the census. An object's references are followed once, and
// noted if their targets will move before it does.
pub fn Marker.mark(
  edit self,
  roots: [u32],
  edit space: Space,
  edit census: Census,
  edit notes: Notes,
) {
  for root in roots {
    if root != null { @reach(root, edit space, edit census) }
  }

  @drain(edit space, edit census, edit notes)
  while not @backlog.is_empty() { @resume_block(edit space, edit census, edit notes) }
}

fn Marker.drain(edit self, edit space: Space, edit census: Census, edit notes: Notes) {
  loop {
    if @depth > 0 {
      @depth -= 1
      @follow(@stack[@depth], edit space, edit census, edit notes)
    } else if not @queue.is_empty() {
      @mark_next(edit space, edit census)
    } else {
      return
    }
  }
}

inline fn Marker.follow(
  edit self,
  address: Int,
  edit space: Space,
  edit census: Census,
  edit notes: Notes,
) {
  holder_rank = census.ranks[space.block_of(address)]
  for slot in address + 1..address + 1 + object.ref_count(space.words[address]) {
    target = space.words[slot]
    if target == null { continue }
    rank = census.ranks[space.block_of(target)]
    if rank < holder_rank { notes.add(rank, u32(slot)) }
    @reach(target, edit space, edit census)
  }
}

inline fn Marker.reach(edit self, address: u32, edit space: Space, edit census: Census) {
  space.words.prefetch(address)
  if @queue.is_full() { @mark_next(edit space, edit census) }
  @queue.push(address)
}

// Marks the object that has waited longest in the queue.
inline fn Marker.mark_next(edit self, edit space: Space, edit census: Census) {
  proved require not @queue.is_empty()

  address = @queue.pop()
  header = space.words[address]
  if object.has(header, marked) { return }

  space.words[address] = header | marked
  census.add_survivor(space.block_of(address), object.size(header))
  if object.ref_count(header) == 0 { return }

  if @depth < @stack.size {
    @stack[@depth] = address
    @depth += 1
  } else {
    @defer(address, edit space)
  }
}

fn Marker.defer(edit self, address: Int, edit space: Space) {
  space.words[address] |= deferred
  block = space.block_of(address)
  @backlog.add(u32(block), u16(address - space.start_of(block)))
}

// Follows the references of the deferred objects in the backlog's first block.
fn Marker.resume_block(edit self, edit space: Space, edit census: Census, edit notes: Notes) {
  proved require not @backlog.is_empty()

  (block, span) = @backlog.take_oldest()
  start = space.start_of(block)
  var address = start + span.start
  while address < start + span.end {
    header = space.words[address]
    if object.has(header, deferred) {
      space.words[address] = header & ~deferred
      @follow(address, edit space, edit census, edit notes)
      @drain(edit space, edit census, edit notes)
    }

    address += object.size(header)
  }
}
