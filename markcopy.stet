// A simulated heap with a mark-copy collector. It evacuates one window of blocks at a time into
// blocks that it has just emptied, so it needs a small reserve, and not half of the heap.
//
// The public calls are here and in collect.stet, and each begins with its claims. promises/ defines
// the terms that those use, and has the claims on `payload` and `stretch`.

pub module

part collect, promises/heap, promises/reading, proofs/collect

import clock
import ./collector/budget as budgets { word_bytes }
import ./collector/census { Census }
import ./collector/marker { Marker }
import ./collector/notes { Notes }
import ./collector/object { null }
import ./collector/resident
import ./collector/space { Space }
import ./promises/image { Image, blank_object_is_sound }
import ./promises/layout { Object }
import ./promises/packing { after_object }

pub type BlockBytes = budgets.BlockBytes

pub type Options = budgets.Options
pub type Budget = budgets.Budget
pub type BadLimit = budgets.BadLimit
pub type BadReserve = budgets.BadReserve

pub type NoRoom = full | larger_than_heap

NoRoom is Shown {
  fn text(self) -> Text {
    match self {
      :full => "the heap is full"
      :larger_than_heap => "the object is too large for the heap, even when that's empty"
    }
  }
}

// Refers to an object until the next collection, which moves it. Using the Ref after that panics,
// so keep what you need in a root, and read it again. Using it with another heap panics too. A set
// or map that's keyed by Refs is also good only until then, but it just misses, and doesn't panic.
pub type Ref { address: u32, epoch: Int }

pub Ref is Equal

// It's unique, since an unnoticed copy would take the whole limit a second time.
pub unique type Heap {
  pub readonly budget: Budget,
  space: Space,
  roots: List<u32>,
  census: Census,
  marker: Marker,
  notes: Notes,
  // This goes up whenever objects are moved or freed, so that an older Ref can be refused.
  epoch: Int,
}
  // The whole reserve is free between calls, and after each pass.
  claim @space.free_count >= @budget.reserve_blocks
  // The blocks, the notes and the mark stack have just the memory that the budget allows them.
  claim @space.words.size * word_bytes == @budget.block_count * @budget.block_bytes
  claim @space.block_words * word_bytes == @budget.block_bytes
  claim @notes.pool_bytes() == @budget.notes_bytes
  claim @marker.stack_size() == @budget.mark_stack_size
  // Only `set_reserve` changes the budget, and only a collection expires a Ref.
  claim every pub method except [payload, stretch, set_reserve] { @budget == old @budget }
  claim every pub method except [payload, stretch, collect, collect_watching] {
    @epoch == old @epoch
  }
  // A Ref that this heap gave out goes on being an object's address until it expires.
  claim every pub method except [payload, stretch] {
    if (old self).is_sound() {
      every ref: Ref {
        if (old self).gave_out(ref) { @gave_out(ref) }
      }
    }
  }

// Takes all the memory that the heap will ever use, which is at most `limit_bytes`. It writes all
// of it once, so that it's resident.
pub fn Heap.new(limit_bytes: Int, options: Options = Options {}) -> Heap fails BadLimit
    uses Random {
  claim if succeeds {
    result.budget.total_bytes() <= limit_bytes and result.budget.limit_bytes == limit_bytes
  }

  claim if succeeds { result.is_sound() }

  // It accepts just the limits that a budget does, and divides them in the same way.
  claim if Budget.new(limit_bytes, options) succeeds {
    succeeds and result.budget == Budget.new(limit_bytes, options)
  } else {
    fails
  }

  budget = Budget.new(limit_bytes, options)

  // Fields are made in the order that they're written here, so keep `space` after the other arrays.
  // Once a program holds over 32 MB, the runtime may round each new array up to a huge page. It's
  // usually the blocks in `space` that take it past that, so the arrays before them are spared.
  // With `space` first, a default heap of 256 MiB takes 2 MiB more.
  Heap {
    budget,
    roots: resident.filled(budget.root_count, null),
    census: Census.new(budget.block_count),
    marker: Marker.new(budget),
    notes: Notes.new(budget.notes_bytes, budget.block_count),
    space: Space.new(budget),
    epoch: first_epoch(),
  }
}

// Sets the memory that's kept empty to copy into, which is rounded as `Options.reserve_bytes` is.
// This never collects, so a larger reserve has to be free already. If it isn't, collect and try
// again.
pub fn Heap.set_reserve(edit self, reserve_bytes: Size) fails BadReserve {
  spec blocks = max(1, reserve_bytes / (old @budget).block_bytes)
  claim if blocks >= (old @budget).block_count {
    fails :too_large
  } else if blocks > old @space.free_count {
    fails :not_free
  } else {
    succeeds and @budget.reserve_blocks == blocks
  }

  // Nothing else changes, so every object and every Ref is as it was.
  claim identical(self, Heap { ..old self, budget: @budget })
  claim @budget.differs_only_in_reserve(old @budget)
  claim if (old self).is_sound() { @is_sound() }
  claim if fails { identical(self, old self) }
  claim never allocates
  claim never panics
  claim terminates

  budget = @budget.with_reserve(reserve_bytes)
  if budget.reserve_blocks > @space.free_count { fail :not_free }
  @budget = budget
}

// Makes an object whose references are none and whose payload is zeros. It takes 4 bytes for each
// of those, and 4 for a header. This never collects, so if the heap is full, collect and try again.
// An object that's larger than a block takes whole blocks, wherever there are free ones.
pub fn Heap.allocate(edit self, ref_count: Size, payload_words: Size) -> Ref fails NoRoom {
  spec words = 1 + ref_count + payload_words
  spec block_words = (old @space).block_words
  spec is_large = words > block_words
  claim if (old self).is_sound() { @is_sound() and (fails or @gave_out(result)) }
  claim if (old self).is_sound() and succeeds {
    added = Object { address: result.address, ref_count, size: words, is_large }
    result.epoch == @epoch and @image().has_added((old self).image(), added)
  }

  // It fails just if the object doesn't fit, and then changes nothing. For a large one, all that
  // matters is how many blocks are free.
  spec left = after_object((old @space).left(), words, block_words)
  claim if words > (@budget.block_count - @budget.reserve_blocks) * block_words {
    fails :larger_than_heap
  } else if is_large and words > (old @space.free_count - @budget.reserve_blocks) * block_words {
    fails :full
  } else if not is_large and left.blocks < @budget.reserve_blocks {
    fails :full
  } else {
    succeeds
  }

  // A large object takes no more blocks than it needs, and small ones keep the room that they had.
  claim if is_large and succeeds {
    taken = old @space.free_count - @space.free_count
    (taken - 1) * block_words < words <= taken * block_words
      and @space.room() == (old @space).room()
  }

  claim if fails { identical(self, old self) }
  claim never allocates

  size = object.size_for(ref_count, payload_words)
  address = if size > @space.block_words {
    blocks = @space.blocks_for(size)
    if blocks > @budget.block_count - @budget.reserve_blocks { fail :larger_than_heap }
    if blocks > @space.free_count - @budget.reserve_blocks { fail :full }
    @space.place_large(u32(ref_count), u32(payload_words))
  } else {
    if size > @space.room() and @space.free_count <= @budget.reserve_blocks { fail :full }
    @space.place_blank(ref_count, payload_words)
  }

  proof if (old self).is_sound() {
    added = Object { address, ref_count, size, is_large }
    blank_object_is_sound((old self).image(), @image(), added)
  }

  Ref { address, epoch: @epoch }
}

pub fn Heap.root(self, index: Size) -> Ref? {
  require index < @budget.root_count
  claim @stands_for(result, @roots[index])
  claim if @is_sound() { @gave_out(result) }
  claim never allocates

  @decode(@roots[index])
}

pub fn Heap.set_root(edit self, index: Size, target: Ref?) {
  require index < @budget.root_count
  claim @image()
    == Image { ..(old self).image(), roots: (old @roots).with_item_at(index, encoded(target)) }
  claim if (old self).is_sound() and (old self).gave_out(target) { @is_sound() }
  claim never allocates

  @roots[index] = @encode(target)
}

pub fn Heap.ref_count(self, holder: Ref) -> Int {
  claim if @can_read(holder) { result == @space.layout.owner(holder.address).ref_count }
  claim never allocates

  @space.ref_count(@address_of(holder))
}

// Reads one of an object's references.
pub fn Heap.ref(self, holder: Ref, index: Size) -> Ref? {
  claim if @can_read(holder) { @has_slot(holder, index) }
  claim @stands_for(result, @image().word(@locate_slot(holder, index)))
  claim if @is_sound() and @gave_out(holder) { @gave_out(result) }
  claim never allocates

  @decode(@space.words[@address_of_slot(holder, index)])
}

pub fn Heap.set_ref(edit self, holder: Ref, index: Size, target: Ref?) {
  spec words =
    (old @space.words).with_item_at((old self).locate_slot(holder, index), encoded(target))
  claim @image() == Image { ..(old self).image(), words }
  claim if (old self).is_sound() and (old self).gave_out(holder) { @has_slot(holder, index) }
  claim if (old self).is_sound() and (old self).gave_out(holder) and (old self).gave_out(target) {
    @is_sound()
  }

  claim never allocates

  slot = @address_of_slot(holder, index)
  @space.words[slot] = @encode(target)
}

// The words of an object that the collector doesn't interpret. They can be changed in place. A
// large object's aren't in one stretch of memory, so this panics for one. Its claim is in
// promises/reading.stet.
pub fn Heap.payload(self, holder: Ref) -> edit [u32] {
  address = @address_of(holder)
  header = @space.words[address]
  if object.is_large(header) {
    panic("a large object's payload isn't in one piece, so use `stretch`, `word` or `set_word`")
  }

  @space.words[address + 1 + object.ref_count(header)..address + object.size(header)]
}

// How many words of payload an object has.
pub fn Heap.payload_words(self, holder: Ref) -> Int {
  spec owner = @space.layout.owner(holder.address)
  claim if @can_read(holder) { 1 + owner.ref_count + result == owner.size }
  claim never allocates

  @space.payload_words(@address_of(holder))
}

// Reads one word of an object's payload, in constant time.
pub fn Heap.word(self, holder: Ref, index: Size) -> u32 {
  claim if @can_read(holder) {
    @has_payload_word(holder, index) and result == @image().word(@locate_word(holder, index))
  }

  claim never allocates

  @space.words[@address_of_word(holder, index)]
}

pub fn Heap.set_word(edit self, holder: Ref, index: Size, value: u32) {
  claim if (old self).is_sound() and (old self).gave_out(holder) {
    at = (old self).locate_word(holder, index)
    @is_sound()
      and @has_payload_word(holder, index)
      and @image()
        == Image { ..(old self).image(), words: (old @space.words).with_item_at(at, value) }
  }

  claim never allocates

  at = @address_of_word(holder, index)
  @space.words[at] = value
}

// The payload from `index` to the end of that word's block or of the payload, whichever comes
// first. It's never empty, and can be changed in place. Its claims are in promises/reading.stet.
pub fn Heap.stretch(self, holder: Ref, index: Size) -> edit [u32] {
  start = @address_of_word(holder, index)
  block_end = @space.start_of(@space.block_of(start) + 1)
  @space.words[start..min(block_end, start + @payload_words(holder) - index)]
}

// Which block an object's header is in, from 0 up to `budget.block_count`.
pub fn Heap.block_of(self, ref: Ref) -> Int {
  claim result == @space.layout.block_of(ref.address)
  claim never allocates

  @space.block_of(@address_of(ref))
}

// How much of a block is taken up by objects, live or dead. It's 0 just if the block is free.
pub fn Heap.used_bytes_in(self, block: Size) -> Int {
  require block < @budget.block_count
  claim if @space.is_valid() {
    result == @space.layout.block(block).used_words * word_bytes
      and (result == 0) == @space.is_free(block)
  }

  claim never allocates

  (@space.end_of(block) - @space.start_of(block)) * word_bytes
}

// How many blocks are empty, including the reserve.
pub fn Heap.free_blocks(self) -> Int { @space.free_count }

// It's random, so that the test for an expired Ref also refuses another heap's, but for one chance
// in 2^62. `Random.below` won't do, since it repeats itself in a generated test.
fn first_epoch() -> Int { clock.random_id(1 << 62) }

fn Heap.address_of(self, ref: Ref) -> Int {
  if ref.epoch != @epoch {
    panic("a Ref is from another heap, or was kept across a collection")
  }

  ref.address
}

fn Heap.address_of_slot(self, holder: Ref, index: Size) -> Int {
  if index >= @ref_count(holder) { panic("the object has no reference with that index") }
  @space.address_in(@address_of(holder), 1 + index)
}

fn Heap.address_of_word(self, holder: Ref, index: Size) -> Int {
  if index >= @payload_words(holder) { panic("the object has no payload word with that index") }
  @space.address_in(@address_of(holder), 1 + @ref_count(holder) + index)
}

fn Heap.encode(self, target: Ref?) -> u32 {
  if target is some(ref) { u32(@address_of(ref)) } else { null }
}

fn Heap.decode(self, address: u32) -> Ref? {
  if address == null { none } else { Ref { address, epoch: @epoch } }
}
