// Why a window's notes can stand in for a scan of all but its copies. None of this is built.

part of repair

// A stale slot that the scan won't come to.
spec fn Plan.relies_on_note(self, slot: Int, turn: Int) -> Bool {
  @stage.is_live_slot(slot) and @stage.is_stale(@stage.word(slot)) and not @is_unscanned(slot, turn)
}

// Such a slot has been repaired just if its note is gone.
spec fn Plan.has_drained_words(self, words: [u32], notes: Notes, turn: Int) -> Bool {
  opaque
  every at: u32 {
    is_noted = @relies_on_note(at, turn) and notes.count(@stage.rank(@stage.word(at)), at) > 0
    @has_word(words, at, is_noted or @is_unscanned(at, turn))
  }
}

// The window's other notes are of slots in its old objects, which it does no harm to write.
spec fn Plan.has_window_notes(self, notes: Notes, turn: Int) -> Bool {
  opaque
  every rank in 0..@stage.next_rank {
    every slot: u32 {
      if @stage.is_live_slot(slot) {
        notes.count(rank, slot)
          <= Int(@relies_on_note(slot, turn) and @stage.rank(@stage.word(slot)) == rank)
      } else {
        notes.count(rank, slot) == 0 or @stage.layout.is_slot(slot)
      }
    }
  }
}

spec fn Plan.has_drained(self, words: [u32], notes: Notes, turn: Int, next_rank: Int) -> Bool {
  @stage.next_rank <= notes.horizon
    and @has_drained_words(words, notes, turn)
    and @has_window_notes(notes, turn)
    and @has_later_notes(notes, turn)
    and has_no_notes_before(notes, next_rank)
}

pub spec fn Plan.can_use_notes(
  self,
  words: [u32],
  notes: Notes,
  window: Window,
  first_copy: Position,
) -> Bool {
  not @rescans
    and can_scan_from(@stage.layout, first_copy)
    and @has_drained(words, notes, first_copy.turn(), window.start)
}

pub proof fn notes_outlast_copying(
  outset: Outset,
  space: Space,
  notes: Notes,
  window: Window,
  first_copy: Position,
) {
  spec plan = Plan {
    stage: outset.stage_at(space, window.end, 0),
    directory: space.directory,
    rescans: false,
  }

  require outset.has_reached(space, window.end, 0), outset.stage.is_steady(notes)
  require outset.stage.next_rank == window.start, window.end <= min(notes.horizon, settled)
  require outset.first_turn == first_copy.turn(),
    first_copy.index < 1 << 56,
    first_copy.offset <= 1 << 15

  claim plan.can_use_notes(space.words, notes, window, first_copy)

  (was, now, turn) = (outset.stage, plan.stage, outset.first_turn)
  prove every at in 0..now.layout.size() {
    if now.layout.is_used(at) { plan.is_unscanned(at, turn) != was.layout.is_used(at) }
  }

  prove every slot: u32 {
    if was.layout.is_used(slot) {
      now.is_live_slot(slot) == (was.is_live_slot(slot) and was.rank(slot) >= window.end)
    }
  }

  prove can_scan_from(now.layout, first_copy)
  prove has_no_notes_before(notes, window.start)
  prove plan.has_later_notes(notes, turn)
  prove plan.has_window_notes(notes, turn)
}

// A chunk's slots, and the words and notes from before they were redirected.
spec data Drained { words: List<u32>, notes: Notes, slots: List<u32> }

proof fn chunk_is_repaired(
  plan: Plan,
  before: Drained,
  words: [u32],
  notes: Notes,
  turn: Int,
  rank: Int,
) {
  require plan.stage.is_intact(), plan.stage.next_address == 0, 0 <= rank < plan.stage.next_rank
  require plan.has_drained(before.words, before.notes, turn, rank)
  require are_redirected(before.words, words, before.slots), notes.horizon == before.notes.horizon
  require before.notes.slots(rank) == notes.slots(rank) + before.slots
  require every other in 0..notes.horizon {
    other == rank or notes.slots(other) == before.notes.slots(other)
  }

  claim plan.has_drained(words, notes, turn, rank)

  stale_targets_are_forwarded(plan.stage)
  prove every each in 0..notes.horizon {
    every slot: u32 {
      before.notes.count(each, slot)
        == notes.count(each, slot) + if each == rank { before.slots.count_of(slot) } else { 0 }
    }
  }

  prove every slot: u32 {
    before.slots.count_of(slot) + notes.count(rank, slot) == before.notes.count(rank, slot)
  }

  prove every slot: u32 {
    before.slots.count_of(slot) == 0 or plan.stage.layout.is_slot(slot)
  }

  prove every at: u32 {
    if plan.stage.is_live_slot(at) and before.slots.count_of(at) > 0 {
      target = plan.stage.word(at)
      before.slots.count_of(at) == 1
        and plan.relies_on_note(at, turn)
        and plan.stage.rank(target) == rank
        and word_at(before.words, at) == target
        and before.slots.count_of(target) == 0
        and word_at(before.words, target) == plan.stage.word(target)
    }
  }

  prove plan.has_drained_words(words, notes, turn)
}

proof fn draining_ends(plan: Plan, words: [u32], notes: Notes, turn: Int) {
  require plan.stage.next_address == 0, plan.has_drained(words, notes, turn, plan.stage.next_rank)
  claim plan.has_scanned(words, notes, turn, [])
}
