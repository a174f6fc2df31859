// Marks everything that the roots reach, in a fixed amount of memory.
//
// Marks are kept in the objects' headers, since a bitmap would cost more than the whole reserve. To
// hide the cache miss on a header, each address waits in a short queue while it's prefetched.

part proofs/marker

import ./backlog { Backlog, Span }
import ./budget { Budget }
import ./census { Census, needs_note, rank_of, settled, tallies_follow_header }
import ./notes { Notes }
import ./object { deferred, marked, null }
import ./queue { Queue }
import ./resident
import ./space { Space }
import ../promises/image { Image, closed_set_has_all_reached, roots_are_reached, target_is_reached }
import ../promises/layout { Layout, Object, next_is_object, word_at }

pub type Marker {
  queue: Queue,
  // The first `depth` are marked objects whose references are still to be followed.
  stack: List<u32>,
  depth: Size = 0,
  // An object that's large or doesn't fit on the stack is flagged in its header instead, and found
  // again by its block's span.
  backlog: Backlog,
  progress: ProofOnly<Progress> = proof_only(Progress {}),
  roots_done: ProofOnly<Int> = proof_only(0),
  // What's left of the span that `resume_block` is going through.
  unsearched: ProofOnly<Range> = proof_only(Range {}),
}

pub spec fn Marker.stack_size(self) -> Int { @stack.size }

pub spec fn Marker.is_idle(self) -> Bool {
  @is_drained() and @unsearched.is_empty() and every span in @backlog.spans { span == Span {} }
}

// A sound heap's blocks have been handed over and ranked, and none has been released.
pub spec fn is_collecting(space: Space, census: Census) -> Bool {
  space.is_valid()
    and space.original.is_sound()
    and space.layout == space.original.layout.handed_over()
    and census.has_ranked(space.layout)
}

pub spec fn is_unmarked(roots: [u32], space: Space, census: Census, notes: Notes) -> Bool {
  is_collecting(space, census)
    and space.words == space.original.words
    and roots == space.original.roots
    and census.has_counted(space.layout, space.words, 0)
    and every rank in 0..notes.horizon { notes.slots(rank).is_empty() }
}

// Just the reachable objects are marked and counted, and nothing else has changed. Short of the
// horizon, each of their slots that needs a note has one.
pub spec fn is_marked(space: Space, census: Census, notes: Notes) -> Bool {
  (words, original) = (space.words, space.original)
  is_collecting(space, census)
    and census.has_counted(space.layout, words, 0)
    and has_only_new_flags(space.layout, words, original)
    and (every at in 0..space.layout.size() {
      if space.layout.is_object(at) {
        has_flag(words, at, marked) == original.reaches(at) and not has_flag(words, at, deferred)
      }
    })
    and every rank in 0..notes.horizon {
      every slot: u32 {
        is_live =
          space.layout.is_slot(slot) and has_flag(words, space.layout.owner(slot).address, marked)
        notes.count(rank, slot) == Int(
          is_live and needs_note(space.layout, census.ranks, slot, original.word(slot), rank)
        )
      }
    }
}

pub fn Marker.new(budget: Budget) -> Marker {
  claim result.is_idle() and result.stack_size() == budget.mark_stack_size

  Marker {
    queue: Queue.new(),
    stack: resident.filled(budget.mark_stack_size, u32(0)),
    backlog: Backlog.new(budget.block_count),
  }
}

// Marks each live object, and counts each small one in the census. An object's references are
// followed once, and noted if their targets will move before it does.
pub fn Marker.mark(
  edit self,
  roots: [u32],
  edit space: Space,
  edit census: Census,
  edit notes: Notes,
) {
  spec sound = (old self).is_idle() and is_unmarked(roots, old space, old census, old notes)
  claim if sound { @is_idle() and is_marked(space, census, notes) }

  @progress = proof_only(Progress { followed: space.layout.owners.map(_ => false) })
  @roots_done = proof_only(0)
  for done, root in roots {
    invariant if sound {
      @is_between_objects(space, census, notes) and @roots_done == done
    }

    proof roots_are_reached(space.original)
    if root != null { @reach(root, edit space, edit census) }
    @roots_done = proof_only(done + 1)
  }

  @drain(edit space, edit census, edit notes)
  while not @backlog.is_empty() {
    decreases (words_without_mark(space.words), @backlog.count)
    invariant if sound {
      @is_between_objects(space, census, notes) and @is_drained() and @unsearched.is_empty()
    }

    @resume_block(edit space, edit census, edit notes)
  }

  proof if sound { idle_means_marked(self, space, census, notes) }
}

fn Marker.drain(edit self, edit space: Space, edit census: Census, edit notes: Notes) {
  spec sound = (old self).is_between_objects(old space, old census, old notes)
  claim if sound { @is_between_objects(space, census, notes) and @is_drained() }
  claim @has_paid_for_work(space, old self, old space.words)

  loop {
    decreases (words_without_mark(space.words), @depth, @queue.items.size)
    invariant @has_paid_for_work(space, old self, old space.words)
    invariant if sound { @is_between_objects(space, census, notes) }

    if @depth > 0 {
      @depth -= 1
      address = @stack[@depth]
      @progress = proof_only(@progress.following(space.layout.owner(address)))
      @follow(address, edit space, edit census, edit notes)
    } else if not @queue.is_empty() {
      @mark_next(edit space, edit census)
    } else {
      return
    }
  }
}

inline fn Marker.follow(
  edit self,
  address: Int,
  edit space: Space,
  edit census: Census,
  edit notes: Notes,
) {
  spec sound = (old self).can_follow(address, old space, old census, old notes)
    and not (old space).layout.owner(address).is_large
  claim if sound { @is_between_objects(space, census, notes) }
  claim @has_paid_for_work(space, old self, old space.words)

  holder_rank = census.ranks[space.block_of(address)]
  for slot in address + 1..address + 1 + object.ref_count(space.words[address]) {
    invariant if sound {
      @is_noting(space, census, notes) and @progress.is_at(old @progress, slot - address)
    }

    @follow_slot(slot, holder_rank, edit space, edit census, edit notes)
  }
}

// A large object never moves, so each of its references to a small one needs a note.
fn Marker.follow_large(
  edit self,
  address: Int,
  edit space: Space,
  edit census: Census,
  edit notes: Notes,
) {
  spec sound = (old self).can_follow(address, old space, old census, old notes)
    and (old space).layout.owner(address).is_large
  claim if sound { @is_between_objects(space, census, notes) }
  claim @has_paid_for_work(space, old self, old space.words)

  for offset in 1..1 + space.ref_count(address) {
    invariant if sound {
      @is_noting(space, census, notes) and @progress.is_at(old @progress, offset)
    }

    slot = space.address_in(address, offset)
    @follow_slot(slot, settled, edit space, edit census, edit notes)
  }
}

inline fn Marker.follow_slot(
  edit self,
  slot: Int,
  holder_rank: u32,
  edit space: Space,
  edit census: Census,
  edit notes: Notes,
) {
  spec began = old @progress
  spec sound = (old self).is_noting(old space, old census, old notes)
    and not began.unfollowed.is_empty()
    and (old space).layout.has_word_at(began.holder, began.unfollowed.start, slot)
    and holder_rank == rank_of(old census.ranks, (old space).layout.block_of(slot))
  claim if sound {
    @is_noting(space, census, notes) and @progress.is_at(began, began.unfollowed.start + 1)
  }

  claim @has_paid_for_work(space, old self, old space.words)

  target = space.words[slot]
  prove if sound {
    space.layout.is_slot(slot)
      and @progress.followed.get(slot) == false
      and target == space.original.word(slot)
  }

  if target != null {
    proof if sound { target_is_reached(space.original, slot) }
    rank = census.ranks[space.block_of(target)]
    if rank < holder_rank { notes.add(rank, u32(slot)) }
    @reach(target, edit space, edit census)
  }

  @progress = proof_only(@progress.past(slot))
}

inline fn Marker.reach(edit self, address: u32, edit space: Space, edit census: Census) {
  claim if (old self).is_marking(old space, old census)
      and space.layout.is_object(address)
      and space.original.reaches(address) {
    @is_marking(space, census) and is_among(@queue.items, address)
  }

  claim @has_paid_for_work(space, old self, old space.words)

  space.words.prefetch(address)
  if @queue.is_full() { @mark_next(edit space, edit census) }
  @queue.push(address)
}

// Marks the object that has waited longest in the queue.
inline fn Marker.mark_next(edit self, edit space: Space, edit census: Census) {
  proved require not @queue.is_empty()

  spec sound = (old self).is_marking(old space, old census)
  claim if sound { @is_marking(space, census) }
  claim not @queue.is_full() and @queue.items.size < (old @queue).items.size
  claim @has_paid_for_work(space, old self, old space.words)

  address = @queue.pop()
  header = space.words[address]
  if object.has(header, marked) { return }

  proof object.flags_are_apart(header, marked)
  space.words[address] = header | marked
  if not object.is_large(header) {
    census.add_survivor(space.block_of(address), object.size(header))
  }

  proof if sound {
    tallies_follow_header(
      old census,
      census,
      space.layout,
      old space.words,
      address,
      header | marked,
    )
  }

  if object.ref_count(header) == 0 { return }

  // A large object always waits in the backlog, so that the loop in `drain` needn't test for one.
  if @depth < @stack.size and not object.is_large(header) {
    @stack[@depth] = address
    @depth += 1
  } else {
    proof if sound {
      tallies_follow_header(
        census,
        census,
        space.layout,
        space.words,
        address,
        header | marked | deferred,
      )
    }

    proof object.flags_are_apart(header | marked, deferred)
    @defer(address, edit space)
    proof if sound {
      prove is_collecting(space, census)
      prove has_only_new_flags(space.layout, space.words, space.original)
      prove is_sound_stack(@stacked(), space.layout, space.words)
      prove are_sound_spans(@backlog.spans, space.layout)
      prove will_find_deferred(@backlog.spans, @unsearched, space.layout, space.words)
      prove are_those_followed(@progress, @stacked(), space.layout, space.words)
    }
  }
}

fn Marker.defer(edit self, address: Int, edit space: Space) {
  space.words[address] |= deferred
  block = space.block_of(address)
  @backlog.add(u32(block), u16(address - space.start_of(block)))
}

// Follows the references of the deferred objects in the backlog's first block.
fn Marker.resume_block(edit self, edit space: Space, edit census: Census, edit notes: Notes) {
  proved require not @backlog.is_empty()

  spec sound = (old self).is_between_objects(old space, old census, old notes)
    and (old self).is_drained()
    and (old @unsearched).is_empty()
  claim if sound {
    @is_between_objects(space, census, notes) and @is_drained() and @unsearched.is_empty()
  }

  claim (words_without_mark(space.words), @backlog.count)
    < (words_without_mark(old space.words), old @backlog.count)

  (block, span) = @backlog.take_oldest()
  start = space.start_of(block)
  end = start + span.end
  var address = start + span.start
  @unsearched = proof_only(Range { start: address, end })
  while address < end {
    invariant @unsearched == Range { start: address, end } and start <= address
    invariant if sound {
      @is_between_objects(space, census, notes)
        and @is_drained()
        and (address >= end or space.layout.is_object(address))
    }

    header = space.words[address]
    if object.has(header, deferred) {
      proof if sound {
        tallies_follow_header(
          census,
          census,
          space.layout,
          space.words,
          address,
          header & ~deferred,
        )
      }

      proof object.flags_are_apart(header, deferred)
      space.words[address] = header & ~deferred
      @progress = proof_only(@progress.following(space.layout.owner(address)))
      @unsearched = proof_only(Range { start: address + 1, end })
      proof if sound {
        prove has_only_new_flags(space.layout, space.words, space.original)
        prove are_those_followed(@progress, @stacked(), space.layout, space.words)
        prove @is_noting(space, census, notes)
      }

      if object.is_large(header) {
        @follow_large(address, edit space, edit census, edit notes)
      } else {
        @follow(address, edit space, edit census, edit notes)
      }

      @drain(edit space, edit census, edit notes)
    }

    // The size in a large object's header takes this past the end of its block.
    proof if sound and space.layout.is_small_object(address) {
      next_is_object(space.layout, address)
    }

    address += object.size(header)
    @unsearched = proof_only(Range { start: address, end })
  }
}
