// What holds while a large object is placed, and while the dead ones are swept. None of this is
// built.

part of space

pub spec fn Space.has_no_new_handed_over(self, before: Space) -> Bool {
  @layout.has_size_of(before.layout) and every block in 0..@layout.blocks.size {
    @layout.is_handed_over(block) == before.layout.is_handed_over(block)
  }
}

// It's valid, but that this object has only its first `count` blocks so far.
spec fn Space.is_valid_but_for(self, owner: Object, count: Int) -> Bool {
  head = @layout.block_of(owner.address)
  @layout.is_valid()
    and @has_tables()
    and @directory.lists_all_but(@layout.shift, @layout.portions, head)
    and if count == 0 {
      @free_count > 0 and @free[@free_count - 1] == head
    } else {
      @layout.portion(head) == Portion { owner, number: 0 }
        and @directory.entry(head).first + count == @directory.count
    }
}

spec fn Space.can_add(self, portion: Portion) -> Bool {
  @is_valid_but_for(portion.owner, portion.number)
    and portion.owner.size > @block_words
    and 0 <= portion.number < blocks_for(@layout.shift, portion.owner.size)
}

// The block that was on top of the free ones is now this portion, and is blank.
spec fn Space.has_added(self, before: Space, portion: Portion) -> Bool {
  if before.free_count == 0 or before.free_count > before.free.size { return false }
  block = before.free[before.free_count - 1]
  start = @layout.start_of(block)
  @is_valid_but_for(portion.owner, portion.number + 1)
    and before.layout.can_take(block, portion)
    and @layout == before.layout.with_portion(block, portion)
    and every at in 0..@words.size {
      word_at(@words, at)
        == if start <= at < start + @layout.words_in(portion) {
          blank_word(portion.owner, @layout.start_of(portion.number) + at - start)
        } else {
          word_at(before.words, at)
        }
    }
}

spec fn blank_word(owner: Object, offset: Int) -> u32 {
  if offset <= owner.ref_count { null } else { 0 }
}

spec fn Space.has_pieces(self, before: Space, added: Object, count: Int) -> Bool {
  @is_valid_but_for(added, count) and @has_no_new_handed_over(before)
}

// The object's words so far are blank, and were unused. No other word has changed.
spec fn Space.has_blanks(self, before: Space, added: Object) -> Bool {
  opaque
  every at in 0..@layout.size() {
    if @layout.owner(at) == added {
      not before.layout.is_used(at) and word_at(@words, at) == blank_word(added, @layout.offset(at))
    } else {
      @layout.owner(at) == before.layout.owner(at)
        and @layout.offset(at) == before.layout.offset(at)
        and word_at(@words, at) == word_at(before.words, at)
    }
  }
}

proof fn blanks_go_on(first: Space, before: Space, after: Space, added: Object, number: Int) {
  require before.has_pieces(first, added, number), before.has_blanks(first, added)
  require after.has_added(before, Portion { owner: added, number })
  claim after.has_pieces(first, added, number + 1) and after.has_blanks(first, added)
}

// The block is one of a large object that isn't marked.
pub spec fn Space.is_dead(self, block: Int) -> Bool {
  @layout.is_large(block)
    and not object.has(word_at(@words, @layout.portion(block).owner.address), marked)
}

spec fn Space.is_dead_before(self, block: Int, place: Int) -> Bool {
  @is_dead(block) and @directory.place_of(@layout.shift, @layout.portion(block)) < place
}

// This is what's left of the layout without the dead pieces that come before `place`.
pub spec fn Space.has_left(self, now: Layout, place: Int) -> Bool {
  now.has_size_of(@layout)
    and now.origins == @layout.origins
    and (every block in 0..now.blocks.size {
      if @is_dead_before(block, place) {
        now.block(block) == Block {} and now.portion(block) == no_portion()
      } else {
        now.block(block) == @layout.block(block) and now.portion(block) == @layout.portion(block)
      }
    })
    and every at in 0..now.size() {
      now.owner(at)
        == if @is_dead_before(now.block_of(at), place) { no_object() } else { @layout.owner(at) }
    }
}

proof fn whole_objects_are_released(before: Space, now: Layout) {
  require before.is_valid(), before.has_left(now, before.directory.count)
  claim now.is_valid()
}

// The headers of the large objects before `place` have lost their flags.
spec fn Space.has_unmarked(self, before: [u32], place: Int) -> Bool {
  every at in 0..@layout.size() {
    is_done = @layout.is_object(at)
      and @layout.owner(at).is_large
      and @directory.entry(@layout.block_of(at)).first < place
    word_at(@words, at) == if is_done { object.large_header } else { word_at(before, at) }
  }
}

// The unmarked large objects are gone, the rest have lost their marks, and nothing else has
// changed.
pub spec fn Space.has_swept(self, before: Space) -> Bool {
  @is_valid()
    and @layout.has_size_of(before.layout)
    and @layout.origins == before.layout.origins
    and (every block in 0..@layout.blocks.size {
      if before.is_dead(block) {
        @layout.block(block) == Block {} and not @layout.is_large(block)
      } else {
        @layout.block(block) == before.layout.block(block)
          and @layout.portion(block) == before.layout.portion(block)
      }
    })
    and every at in 0..@layout.size() {
      is_header = @layout.is_object(at) and @layout.owner(at).is_large
      word_at(@words, at)
          == (if is_header { object.large_header } else { word_at(before.words, at) })
        and if before.is_dead(@layout.block_of(at)) {
          not @layout.is_used(at)
        } else {
          @layout.owner(at) == before.layout.owner(at)
            and @layout.offset(at) == before.layout.offset(at)
        }
    }
}
