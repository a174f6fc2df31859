// What holds all through a repair. None of this is built.

part of repair

// The heap as a window's copying left it, and whether the scan goes on past the copies.
pub spec data Plan { stage: Stage, directory: Directory, rescans: Bool }

pub spec fn Plan.is_for(self, space: Space, census: Census, window: Window) -> Bool {
  space.is_valid()
    and census.has_ranked(space.layout)
    and window.end <= census.size()
    and @stage.is_intact()
    and @stage.layout == space.layout
    and @directory == space.directory
    and @stage.ranks == census.ranks
    and @stage.next_rank == window.end
    and @stage.next_address == 0
}

// A scan takes the large objects' blocks as the directory lists them, then the copies in the order
// that they were made, and then the waiting blocks by rank.
spec fn Plan.piece_turn(self, place: Int) -> Int { turn_at(place - @directory.count, 0) }

spec fn waiting_turn(rank: Int) -> Int { turn_at((1 << 56) + rank, 0) }

spec fn Plan.first_turn_in(self, block: Int) -> Int {
  rank = rank_of(@stage.ranks, block)
  layout = @stage.layout
  if rank != settled { return waiting_turn(rank) }
  if not layout.is_large(block) { return turn_at(layout.block(block).index, 0) }
  @piece_turn(min(@directory.place_of(layout.shift, layout.portion(block)), @directory.count - 1))
}

spec fn Plan.turn_in(self, block: Int, address: Int) -> Int {
  @first_turn_in(block) + address - @stage.layout.start_of(block)
}

spec fn Plan.turn_after(self, block: Int) -> Int { @first_turn_in(block) + turn_at(1, 0) }

spec fn Plan.can_scan(self, space: Space, census: Census, window: Window, block: Int) -> Bool {
  rank = rank_of(census.ranks, block)
  @is_for(space, census, window)
    and space.layout.block(block).used_words > 0
    and (rank == settled or (@rescans and rank >= window.end))
}

spec fn Plan.is_unscanned(self, slot: Int, turn: Int) -> Bool {
  @turn_in(@stage.layout.block_of(slot), slot) >= turn
    and (@rescans or @stage.rank(slot) == settled)
}

spec fn Plan.repaired(self, target: u32) -> u32 {
  if @stage.is_stale(target) { @stage.word(target) } else { target }
}

// Only slots have changed, and a live one has been repaired unless it's pending.
spec fn Plan.has_word(self, words: [u32], at: Int, is_pending: Bool) -> Bool {
  (now, was) = (word_at(words, at), @stage.word(at))
  if @stage.is_live_slot(at) {
    now == if is_pending { was } else { @repaired(was) }
  } else {
    now == was or @stage.layout.is_slot(at)
  }
}

spec fn Plan.has_scanned_words(self, words: [u32], turn: Int, batch: [u32]) -> Bool {
  opaque
  every at: u32 {
    count = batch.count_of(at)
    @has_word(words, at, count > 0 or @is_unscanned(at, turn))
      and count <= Int(
        @stage.is_live_slot(at) and @stage.is_stale(@stage.word(at)) and not @is_unscanned(at, turn)
      )
  }
}

spec fn Plan.has_later_notes(self, notes: Notes, turn: Int) -> Bool {
  opaque
  every rank in @stage.next_rank..notes.horizon {
    every slot: u32 {
      notes.count(rank, slot)
        == Int(@stage.needs_note(slot, rank) and not @is_unscanned(slot, turn))
    }
  }
}

spec fn has_no_notes_before(notes: Notes, end: Int) -> Bool {
  opaque
  every rank in 0..min(end, notes.horizon) {
    every slot: u32 { notes.count(rank, slot) == 0 }
  }
}

// Each live slot before this turn is repaired or in the batch, and is noted if it needs to be.
spec fn Plan.has_scanned(self, words: [u32], notes: Notes, turn: Int, batch: [u32]) -> Bool {
  @has_scanned_words(words, turn, batch)
    and @has_later_notes(notes, turn)
    and has_no_notes_before(notes, @stage.next_rank)
}

pub spec fn Plan.is_done(self, words: [u32], notes: Notes) -> Bool {
  @has_scanned(words, notes, waiting_turn(settled), [])
}

// A scan can start here without landing inside an object.
spec fn is_boundary(layout: Layout, block: Int, address: Int) -> Bool {
  layout.start_of(block) <= address
    and (address >= layout.end_of(block) or layout.is_object(address))
}

spec fn can_scan_from(layout: Layout, from: Position) -> Bool {
  from.index < 1 << 56 and from.offset <= 1 << 15 and every block in 0..layout.blocks.size {
    layout.block(block).index != from.index
      or is_boundary(layout, block, layout.start_of(block) + from.offset)
  }
}

proof fn rescan_begins(plan: Plan, space: Space, notes: Notes, census: Census, window: Window) {
  require plan.is_for(space, census, window), plan.rescans, plan.stage.words == space.words
  require every rank in 0..notes.horizon { notes.slots(rank).is_empty() }
  claim plan.has_scanned(space.words, notes, plan.piece_turn(0), [])
    and can_scan_from(space.layout, Position {})

  prove every slot: u32 {
    if plan.stage.is_live_slot(slot) { plan.is_unscanned(slot, plan.piece_turn(0)) }
  }
}

proof fn scan_skips(plan: Plan, words: [u32], notes: Notes, batch: [u32], from: Int, to: Int) {
  require plan.has_scanned(words, notes, from, batch)
  require every slot: u32 {
    if plan.stage.is_live_slot(slot) {
      plan.is_unscanned(slot, from) == plan.is_unscanned(slot, to)
    }
  }

  claim plan.has_scanned(words, notes, to, batch)
}

// A piece's turns are those of its block's words, and of no others.
proof fn piece_has_turns(plan: Plan, space: Space, census: Census, window: Window, place: Int) {
  spec block = plan.directory.piece(place).block

  require plan.is_for(space, census, window), 0 <= place < plan.directory.count

  claim space.layout.is_large(block) and plan.can_scan(space, census, window, block)
  claim rank_of(census.ranks, block) == settled
    and plan.first_turn_in(block) == plan.piece_turn(place)
  claim every slot: u32 {
    turn = plan.turn_in(space.layout.block_of(slot), slot)
    if space.layout.is_used(slot) {
      (plan.piece_turn(place) <= turn < plan.piece_turn(place + 1))
        == (space.layout.block_of(slot) == block)
    }
  }
}

// A step of the scan passes this slot and no other.
proof fn turn_is_unique(plan: Plan, space: Space, census: Census, window: Window, slot: Int) {
  spec turn = plan.turn_in(space.layout.block_of(slot), slot)

  require plan.is_for(space, census, window), plan.stage.is_live_slot(slot)

  claim every other: u32 {
    if plan.stage.is_live_slot(other) and other != slot {
      plan.is_unscanned(other, turn) == plan.is_unscanned(other, turn + 1)
    }
  }
}

proof fn scan_passes_header(
  plan: Plan,
  space: Space,
  notes: Notes,
  census: Census,
  window: Window,
  batch: [u32],
  block: Int,
  address: Int,
) {
  spec header = word_at(space.words, address)
  spec holder = space.layout.owner(address)

  require plan.can_scan(space, census, window, block),
    not space.layout.is_large(block),
    is_boundary(space.layout, block, address),
    address < space.layout.end_of(block)
  require plan.has_scanned(space.words, notes, plan.turn_in(block, address), batch)

  claim plan.has_scanned(space.words, notes, plan.turn_in(block, address + 1), batch)
  claim header == plan.stage.word(address) and holder.has_header(header)
  claim space.layout.block_of(address) == block and is_boundary(space.layout, block, holder.end())
  claim holder.end() <= space.layout.start_of(block) + (1 << 15)
  claim every at in address..holder.end() {
    space.layout.owner(at) == holder and space.layout.block_of(at) == block
  }

  next_is_object(space.layout, address)
  scan_skips(
    plan,
    space.words,
    notes,
    batch,
    plan.turn_in(block, address),
    plan.turn_in(block, address + 1),
  )
}

// The rest of an object is its payload, or all of it if it's dead.
proof fn scan_passes_rest(
  plan: Plan,
  space: Space,
  notes: Notes,
  census: Census,
  window: Window,
  batch: [u32],
  address: Int,
  scanned: Int,
) {
  spec block = space.layout.block_of(address)
  spec holder = space.layout.owner(address)

  require plan.can_scan(space, census, window, block), space.layout.is_small_object(address)
  require scanned == address + 1 + if plan.stage.is_live(address) { holder.ref_count } else { 0 }
  require plan.has_scanned(space.words, notes, plan.turn_in(block, scanned), batch)

  claim plan.has_scanned(space.words, notes, plan.turn_in(block, holder.end()), batch)

  next_is_object(space.layout, address)
  scan_skips(
    plan,
    space.words,
    notes,
    batch,
    plan.turn_in(block, scanned),
    plan.turn_in(block, holder.end()),
  )
}

proof fn scan_passes_gap(
  plan: Plan,
  space: Space,
  notes: Notes,
  census: Census,
  window: Window,
  batch: [u32],
  block: Int,
  address: Int,
) {
  require plan.can_scan(space, census, window, block)
  require space.layout.end_of(block) <= address <= space.layout.start_of(block) + (1 << 15)
  require plan.has_scanned(space.words, notes, plan.turn_in(block, address), batch)
  claim plan.has_scanned(space.words, notes, plan.turn_after(block), batch)

  scan_skips(plan, space.words, notes, batch, plan.turn_in(block, address), plan.turn_after(block))
}

proof fn stale_targets_are_forwarded(stage: Stage) {
  require stage.is_intact()
  claim every slot: u32 {
    if stage.is_live_slot(slot) and stage.is_stale(stage.word(slot)) {
      stage.is_forwarded(stage.word(slot))
    }
  }
}

// A slot that's listed twice would follow two forwarding addresses, so nothing is said of it.
spec fn are_redirected(before: [u32], after: [u32], slots: [u32]) -> Bool {
  opaque
  every at: u32 {
    was = word_at(before, at)
    (slots.count_of(at) > 0 or word_at(after, at) == was)
      and (slots.count_of(at) != 1
        or slots.count_of(was) > 0
        or word_at(after, at) == word_at(before, was))
  }
}

proof fn batch_is_repaired(plan: Plan, before: [u32], after: [u32], turn: Int, batch: [u32]) {
  require plan.stage.is_intact(),
    plan.has_scanned_words(before, turn, batch),
    are_redirected(before, after, batch)
  claim plan.has_scanned_words(after, turn, [])

  stale_targets_are_forwarded(plan.stage)

  // No forwarding address is in the batch, since a header isn't a slot.
  prove every at: u32 {
    if batch.count_of(at) > 0 {
      target = plan.stage.word(at)
      batch.count_of(at) == 1
        and plan.stage.is_live_slot(at)
        and word_at(before, at) == target
        and not plan.stage.layout.is_slot(target)
        and batch.count_of(target) == 0
        and word_at(before, target) == plan.stage.word(target)
    }
  }
}

pub spec fn Plan.has_repaired_roots(self, repaired: [u32]) -> Bool {
  repaired.size == @stage.roots.size
    and every i, root in repaired { root == @repaired(@stage.roots[i]) }
}

pub proof fn repaired_heap_is_steady(plan: Plan, now: Stage, notes: Notes) {
  require plan.stage.is_intact(), plan.stage.next_address == 0
  require now == Stage { ..plan.stage, words: now.words, roots: now.roots },
    now.words.size == plan.stage.words.size
  require plan.is_done(now.words, notes), plan.has_repaired_roots(now.roots)
  require every block in 0..now.layout.blocks.size { now.layout.block(block).index <= 1 << 56 }
  claim now.is_steady(notes)
  claim every at in 0..now.layout.size() {
    now.layout.is_slot(at) or now.word(at) == plan.stage.word(at)
  }

  was = plan.stage
  stale_targets_are_forwarded(was)
  prove every at in 0..now.layout.size() { plan.has_word(now.words, at, false) }
  prove every at in 0..now.layout.size() { now.is_live(at) == was.is_live(at) }
  prove every at in 0..now.layout.size() { now.has_content_at(at) } by {
    prove was.has_content_at(at)
  }

  prove every at in 0..now.layout.size() { now.is_live_slot(at) == was.is_live_slot(at) }
  prove every slot: u32 {
    if was.is_live_slot(slot) { not plan.is_unscanned(slot, waiting_turn(settled)) }
  }

  prove now.has_headers()
  prove now.has_roots()
  prove now.is_repaired()
  prove now.is_noted(notes)
}
