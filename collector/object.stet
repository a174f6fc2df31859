// How an object is laid out: a header word, then its references, and then its payload. A reference
// is the address of a header, counted in words from the start of the heap.
//
// The low 15 bits of a header count the references, and the next 15 count the words of payload.
// The top two are flags, which are only set during a collection. A large object, which is one that
// doesn't fit in a block, has its counts in the directory instead.

// No object has this address, since some of even the largest limit goes to bookkeeping.
pub const null: u32 = 0xffff_ffff

const count_bits = 15
const count_mask: u32 = (1 << count_bits) - 1

// The object is live.
pub const marked: u32 = 1 << 31

// The object is marked, but waits in the backlog for its references to be followed.
pub const deferred: u32 = 1 << 30

// Its counts add up to more than any block holds, which is how a large object is recognized.
pub const large_header: u32 = count_mask | (count_mask << count_bits)

pub fn is_large(header: u32) -> Bool {
  claim result == (size(header) == size(large_header))

  header & large_header == large_header
}

pub fn header(ref_count: Int, payload_words: Int) -> u32 {
  require 0 <= ref_count <= count_mask, 0 <= payload_words <= count_mask
  claim result & count_mask == ref_count and size(result) == 1 + ref_count + payload_words
  claim not has(result, marked) and not has(result, deferred)
  claim is_large(result) == (ref_count == count_mask and payload_words == count_mask)

  u32(ref_count) | (u32(payload_words) << count_bits)
}

pub fn ref_count(header: u32) -> Int { header & count_mask }

pub fn payload_words(header: u32) -> Int { (header >> count_bits) & count_mask }

// The size in words of any object that has these counts, with its header.
pub inline fn size_for(ref_count: Size, payload_words: Size) -> Int {
  1 + ref_count + payload_words
}

// A small object's whole size, in words.
pub fn size(header: u32) -> Int { size_for(ref_count(header), payload_words(header)) }

pub fn has(header: u32, flag: u32) -> Bool { (header & flag) != 0 }

pub spec fn has_counts_of(header: u32, other: u32) -> Bool {
  is_large(header) == is_large(other)
    and ref_count(header) == ref_count(other)
    and (header >> count_bits) & count_mask == (other >> count_bits) & count_mask
}

// Setting or clearing one flag changes nothing else.
pub proof fn flags_are_apart(header: u32, flag: u32) {
  spec other = (marked | deferred) ^ flag

  require flag == marked or flag == deferred

  claim has_counts_of(header | flag, header) and has_counts_of(header & ~flag, header)
  claim has(header | flag, flag) and not has(header & ~flag, flag)
  claim has(header | flag, other) == has(header, other)
    and has(header & ~flag, other) == has(header, other)
}

test "a header keeps both counts, whatever its flags" {
  refs = each(0, 1, 32767)
  payload = each(0, 1, 32767)
  plain = header(refs, payload)
  expect not has(plain, marked) and not has(plain, deferred)
  for word in [plain, plain | marked | deferred] {
    expect ref_count(word) == refs and size(word) == 1 + refs + payload
  }
}

test "no object that fits in a block is taken for a large one, whatever its flags" {
  (refs, flags) = (each(0, 1, 16384, 32767), each(0, marked, marked | deferred))
  expect not is_large(header(refs, 32767 - refs) | flags) and is_large(large_header | flags)
}
