// What holds all through a marking. None of this is built.

part of marker

spec data Range { start: Int = 0, end: Int = 0 }

spec fn Range.has(self, address: Int) -> Bool { @start <= address < @end }

spec fn Range.is_empty(self) -> Bool { @start >= @end }

// How far a marking has got, with a flag for each slot that it has followed.
spec data Progress {
  followed: List<Bool> = [],
  // The object that `follow` is going through, and the offsets of the slots that are left.
  holder: Int = 0,
  unfollowed: Range = Range {},
}

spec fn Progress.following(self, holder: Object) -> Progress {
  Progress {
    ..self,
    holder: holder.address,
    unfollowed: Range { start: 1, end: 1 + holder.ref_count },
  }
}

spec fn Progress.past(self, slot: Int) -> Progress {
  Progress {
    followed: if 0 <= slot < @followed.size {
      @followed.with_item_at(slot, true)
    } else {
      @followed
    },
    holder: @holder,
    unfollowed: Range { ..@unfollowed, start: @unfollowed.start + 1 },
  }
}

spec fn Progress.is_at(self, began: Progress, offset: Int) -> Bool {
  @holder == began.holder and @unfollowed == Range { ..began.unfollowed, start: offset }
}

// `follow` can begin on the object at this address.
spec fn Marker.can_follow(self, address: Int, space: Space, census: Census, notes: Notes) -> Bool {
  @is_noting(space, census, notes)
    and space.layout.is_object(address)
    and @progress == @progress.following(space.layout.owner(address))
}

spec fn Marker.is_marking(self, space: Space, census: Census) -> Bool {
  (layout, words, original) = (space.layout, space.words, space.original)
  is_collecting(space, census)
    and has_only_new_flags(layout, words, original)
    and census.has_counted(layout, words, 0)
    and is_sound_queue(@queue.items, layout, original)
    and is_sound_stack(@stacked(), layout, words)
    and are_sound_spans(@backlog.spans, layout)
    and will_find_deferred(@backlog.spans, @unsearched, layout, words)
    and are_those_followed(@progress, @stacked(), layout, words)
    and are_targets_reached(@progress.followed, @roots_done, @queue.items, words, original)
}

spec fn Marker.is_noting(self, space: Space, census: Census, notes: Notes) -> Bool {
  @is_marking(space, census) and are_noted(@progress.followed, notes, census.ranks, space.original)
}

spec fn Marker.is_between_objects(self, space: Space, census: Census, notes: Notes) -> Bool {
  @is_noting(space, census, notes) and @progress.unfollowed.is_empty()
}

spec fn Marker.is_drained(self) -> Bool { @depth == 0 and @queue.items.is_empty() }

spec fn Marker.stacked(self) -> [u32] { @stack[..min(@depth, @stack.size)] }

spec fn has_flag(words: [u32], address: Int, flag: u32) -> Bool {
  object.has(word_at(words, address), flag)
}

spec fn is_among(addresses: [u32], address: Int) -> Bool {
  any each in addresses { each == address }
}

// Marking changes only the flags, and marks only what's reachable.
spec fn has_only_new_flags(layout: Layout, words: [u32], original: Image) -> Bool {
  opaque
  every at in 0..layout.size() {
    if layout.is_object(at) {
      layout.owner(at).has_header(word_at(words, at))
        and (not has_flag(words, at, marked) or original.reaches(at))
    } else {
      word_at(words, at) == original.word(at)
    }
  }
}

spec fn is_sound_queue(queued: [u32], layout: Layout, original: Image) -> Bool {
  opaque
  every address in queued { layout.is_object(address) and original.reaches(address) }
}

// No object waits twice, so no reference is noted twice.
spec fn is_sound_stack(stacked: [u32], layout: Layout, words: [u32]) -> Bool {
  opaque
  stacked.all_distinct(address => address) and every address in stacked {
    layout.is_small_object(address)
      and has_flag(words, address, marked)
      and not has_flag(words, address, deferred)
  }
}

spec fn are_sound_spans(spans: [Span], layout: Layout) -> Bool {
  opaque
  every block, span in spans {
    span == Span {}
      or (span.start < span.end <= layout.block(block).used_words
        and layout.is_object(layout.start_of(block) + span.start))
  }
}

spec fn will_find_deferred(spans: [Span], unsearched: Range, layout: Layout, words: [u32]) -> Bool {
  opaque
  every at in 0..layout.size() {
    block = layout.block_of(at)
    if layout.is_object(at) and has_flag(words, at, deferred) {
      has_flag(words, at, marked)
        and (unsearched.has(at)
          or (spans.get(block) is some(span)
            and span.start <= at - layout.start_of(block) < span.end))
    }
  }
}

// An object is marked, and no longer waits for its references to be followed.
spec fn is_visited(address: Int, stacked: [u32], words: [u32]) -> Bool {
  has_flag(words, address, marked)
    and not has_flag(words, address, deferred)
    and not is_among(stacked, address)
}

spec fn are_those_followed(
  progress: Progress,
  stacked: [u32],
  layout: Layout,
  words: [u32],
) -> Bool {
  opaque
  progress.followed.size == layout.size() and every slot, is_followed in progress.followed {
    is_due = layout.is_slot(slot) and is_visited(layout.owner(slot).address, stacked, words)
    is_ahead = layout.owner(slot).address == progress.holder
      and layout.is_used(slot)
      and progress.unfollowed.has(layout.offset(slot))
    if is_ahead { is_due and not is_followed } else { is_followed == is_due }
  }
}

spec fn is_reached(address: Int, queued: [u32], words: [u32]) -> Bool {
  address == null or has_flag(words, address, marked) or is_among(queued, address)
}

spec fn are_targets_reached(
  followed: [Bool],
  roots_done: Int,
  queued: [u32],
  words: [u32],
  original: Image,
) -> Bool {
  opaque
  (every i, root in original.roots { i >= roots_done or is_reached(root, queued, words) })
    and every slot, is_followed in followed {
      not is_followed or is_reached(original.word(slot), queued, words)
    }
}

spec fn are_noted(followed: [Bool], notes: Notes, ranks: [u32], original: Image) -> Bool {
  opaque
  every rank in 0..notes.horizon {
    every slot: u32 {
      notes.count(rank, slot) == Int(
        followed.get(slot) == true
          and needs_note(original.layout, ranks, slot, original.word(slot), rank)
      )
    }
  }
}

proof fn idle_means_marked(marker: Marker, space: Space, census: Census, notes: Notes) {
  require marker.is_between_objects(space, census, notes), marker.is_idle()
  require marker.roots_done == space.original.roots.size
  claim is_marked(space, census, notes)

  marks = range_list(0, space.layout.size()).map(at => has_flag(space.words, at, marked))
  prove space.original.is_closed(marks)
  prove every at in 0..space.layout.size() {
    if space.original.reaches(at) { has_flag(space.words, at, marked) }
  } by {
    closed_set_has_all_reached(space.original, marks, at)
  }
}

// Marking ends because this goes down whenever more work is put off. Payloads count too, so that it
// holds for any heap.
spec fn words_without_mark(words: [u32]) -> Int {
  words.count(word => not object.has(word, marked))
}

// Unless it has marked something, it has added nothing to the stack or the backlog.
spec fn Marker.has_paid_for_work(self, space: Space, before: Marker, words_before: [u32]) -> Bool {
  (now, was) = (words_without_mark(space.words), words_without_mark(words_before))
  now < was or (now == was and @depth <= before.depth and @backlog.count == before.backlog.count)
}
