// Divides the memory limit among the heap's blocks and everything that the collector keeps.

// A header, a reference and an item of payload each take one word.
pub const word_bytes = 4

// An address counts words in 32 bits, so it can reach 16 GiB.
pub const max_limit_bytes = word_bytes << 32

// Notes are handed out in chunks of this size.
pub const chunk_bytes = 64

// What the tables hold for each block: 12 bytes in Space, 20 in its Directory, 16 in Census, 8 in
// Marker and 4 in Notes.
const table_bytes_per_block = 60

// An allowance for the Heap record itself, which holds counters and the headers of its lists, and
// for the few bytes that a very short list is rounded up by.
pub const record_bytes = 1024

// A default is the limit divided by one of these: 2% for the reserve and for the notes, and 0.5%
// for the mark stack.
const default_reserve_divisor = 50
const default_notes_divisor = 50
const default_stack_divisor = 200

// However small the limit is, the default mark stack has this many entries.
const least_default_stack_size = 1024

// From this limit up, the notes and the mark stack each get at least the limit divided by
// `least_share_divisor`. In a heap so large, less can stall a collection.
const large_limit_bytes = 16 << 20
const least_share_divisor = 1024

// An object's header has two counts of 15 bits, so a block holds at most 2^15 words.
pub type BlockBytes = Int where 16 <= it <= 128 << 10 and it.is_power_of_two()

// How far an address is shifted to give its block.
pub type Shift = Int where 0 <= it <= 15

pub data Options {
  // An object that's larger than a block takes whole blocks, and is never moved.
  block_bytes: BlockBytes = 32 << 10,
  // The memory that's kept empty to copy into. It's rounded down to whole blocks, but is at least
  // one. Less of it means more passes. The default is 2% of the limit.
  reserve_bytes: Size? = none,
  // The memory for notes of the references that will need repair, rounded down to whole chunks.
  // Less of it means more rescans. The default is 2% of the limit. A limit of 16 MiB or more gives
  // the notes at least 1/1024 of it, and a smaller one allows 0.
  notes_bytes: Size? = none,
  // How many references the program can keep outside the heap across a collection.
  root_count: Size = 256,
  // How many objects can wait on the mark stack. An overflow may cost a walk through the heap. The
  // default is as many as fit in 0.5% of the limit, but at least 1024. A limit of 16 MiB or more
  // gives the stack at least 1/1024 of it.
  mark_stack_size: Size? = none,
}

// How a limit is spent.
pub type Budget {
  pub readonly limit_bytes: Int,
  pub readonly block_bytes: BlockBytes,
  // This includes the reserve.
  pub readonly block_count: Size,
  pub readonly reserve_blocks: Size,
  pub readonly notes_bytes: Size,
  pub readonly root_count: Size,
  pub readonly mark_stack_size: Size,
}
  // The heap and its bookkeeping fit in the limit.
  claim @total_bytes() <= @limit_bytes <= max_limit_bytes
  // There's a block to copy into, and another to allocate in.
  claim 1 <= @reserve_blocks < @block_count
  // From 16 MiB up, the notes and the mark stack each have 1/1024 of the limit, but for rounding.
  claim if @limit_bytes >= 16 << 20 {
    @limit_bytes < 1024 * (@notes_bytes + chunk_bytes)
      and @limit_bytes < 1024 * (@mark_stack_size + 1) * word_bytes
  }

pub type BadLimit = too_small | too_large

BadLimit is Shown {
  fn text(self) -> Text {
    match self {
      :too_small => "the limit leaves no block for objects after the reserve and the bookkeeping"
      :too_large => "the limit is over 16 GiB, which is all that a 32-bit reference can reach"
    }
  }
}

pub type BadReserve = too_large | not_free

BadReserve is Shown {
  fn text(self) -> Text {
    match self {
      :too_large => "the reserve would leave no block for objects"
      :not_free => "the reserve is more than the blocks that are free"
    }
  }
}

// Sets the bookkeeping aside, and makes as many blocks as the rest of the limit pays for.
pub fn Budget.new(limit_bytes: Int, options: Options = Options {}) -> Budget fails BadLimit {
  claim if succeeds { result.limit_bytes == limit_bytes }
  claim if options == Options {} and 1 << 20 <= limit_bytes <= max_limit_bytes { succeeds }
  claim if succeeds { result.follows(options) }

  // Not even one more block would fit.
  claim if succeeds {
    result.total_bytes() + options.block_bytes + table_bytes_per_block > limit_bytes
  }

  // Each time the reserve, the notes or the mark stack fills up, it may cost a walk through the
  // whole heap. By default they keep pace with it, so that a larger heap needs no more walks.
  claim if succeeds {
    heap_bytes = result.block_count * result.block_bytes
    (options.reserve_bytes is not none or result.block_count < 50 * (result.reserve_blocks + 1))
      and (options.notes_bytes is not none or heap_bytes < 50 * (result.notes_bytes + chunk_bytes))
      and (options.mark_stack_size is not none
        or heap_bytes < 200 * (result.mark_stack_size + 1) * word_bytes)
  }

  if limit_bytes > max_limit_bytes { fail :too_large }
  if limit_bytes < 0 { fail :too_small }

  Options { block_bytes, root_count, .. } = options
  reserve_blocks = granted_reserve_blocks(limit_bytes, options.reserve_bytes, block_bytes)
  notes_bytes = granted_notes_bytes(limit_bytes, options.notes_bytes)
  mark_stack_size = granted_stack_size(limit_bytes, options.mark_stack_size)

  rest = limit_bytes - record_bytes - (root_count + mark_stack_size) * word_bytes - notes_bytes
  block_count = rest / (block_bytes + table_bytes_per_block)
  if block_count <= reserve_blocks { fail :too_small }

  Budget {
    limit_bytes,
    block_bytes,
    block_count,
    reserve_blocks,
    notes_bytes,
    root_count,
    mark_stack_size,
  }
}

// The same budget with another reserve. That's a share of the blocks, so nothing else depends on
// it.
pub fn Budget.with_reserve(self, reserve_bytes: Size) -> Budget fails BadReserve {
  reserve_blocks = blocks_in_reserve(reserve_bytes, @block_bytes)
  if @block_count <= reserve_blocks { fail :too_large }
  Budget { ..self, reserve_blocks }
}

// Each of these three gives what a request for its option gets, or else the default.
fn granted_reserve_blocks(limit_bytes: Size, asked_bytes: Size?, block_bytes: BlockBytes) -> Size {
  wanted_bytes = asked_bytes else (limit_bytes / default_reserve_divisor)
  blocks_in_reserve(wanted_bytes, block_bytes)
}

fn granted_notes_bytes(limit_bytes: Size, asked_bytes: Size?) -> Size {
  wanted_bytes = asked_bytes else (limit_bytes / default_notes_divisor)
  whole_chunks = max(wanted_bytes, least_share_bytes(limit_bytes)) / chunk_bytes
  whole_chunks * chunk_bytes
}

fn granted_stack_size(limit_bytes: Size, asked_size: Size?) -> Size {
  default_size = max(least_default_stack_size, limit_bytes / default_stack_divisor / word_bytes)
  max(asked_size else default_size, least_share_bytes(limit_bytes) / word_bytes)
}

fn blocks_in_reserve(reserve_bytes: Size, block_bytes: BlockBytes) -> Size {
  max(1, reserve_bytes / block_bytes)
}

// What the notes and the mark stack each get, however little is asked for.
fn least_share_bytes(limit_bytes: Size) -> Size {
  if limit_bytes >= large_limit_bytes { limit_bytes / least_share_divisor } else { 0 }
}

// Each option that's given is met, but for rounding. From 16 MiB up, asking for less than 1/1024 of
// the limit for the notes or the mark stack is the same as asking for that.
spec fn Budget.follows(self, options: Options) -> Bool {
  least_bytes = if @limit_bytes < 16 << 20 { 0 } else { @limit_bytes / 1024 }
  @block_bytes == options.block_bytes
    and @root_count == options.root_count
    and (if options.mark_stack_size is some(size) {
      @mark_stack_size == max(size, least_bytes / word_bytes)
    })
    and (if options.notes_bytes is some(bytes) {
      @notes_bytes <= max(bytes, least_bytes) < @notes_bytes + chunk_bytes
    })
    and if options.reserve_bytes is some(bytes) { @reserve_blocks == max(1, bytes / @block_bytes) }
}

pub spec fn Budget.differs_only_in_reserve(self, other: Budget) -> Bool {
  self == Budget { ..other, reserve_blocks: @reserve_blocks }
}

// The bookkeeping apart from the notes: the roots, the mark stack and the tables of blocks.
pub fn Budget.table_bytes(self) -> Int {
  record_bytes
    + (@root_count + @mark_stack_size) * word_bytes
    + @block_count * table_bytes_per_block
}

// All that a heap takes from its host.
pub fn Budget.total_bytes(self) -> Int {
  @block_count * @block_bytes + @notes_bytes + @table_bytes()
}
