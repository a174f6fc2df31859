// A short ring of addresses, which wait there while they're prefetched.

const queue_size = 16

pub type Queue {
  ring: [u32; queue_size] = [0; queue_size],
  // Counts of the addresses that were put in and taken out.
  enqueued: u64 = 0,
  dequeued: u64 = 0,
  // What's waiting, oldest first.
  pub readonly items: ProofOnly<List<u32>> = proof_only([]),
}
  claim is_ring_of(@items, @ring, @enqueued, @dequeued)

spec fn is_ring_of(items: [u32], ring: [u32; queue_size], enqueued: u64, dequeued: u64) -> Bool {
  opaque
  items.size == enqueued -% dequeued
    and items.size <= queue_size
    and every i, item in items { item == ring[(dequeued + i) % queue_size] }
}

pub fn Queue.new() -> Queue { Queue {} }

pub inline fn Queue.is_empty(self) -> Bool {
  claim result == @items.is_empty()

  @enqueued == @dequeued
}

pub inline fn Queue.is_full(self) -> Bool { @enqueued -% @dequeued == queue_size }

pub inline fn Queue.push(edit self, address: u32) {
  proved require not @is_full()
  claim @items == old @items + [address]

  @ring[@enqueued % queue_size] = address
  @enqueued +%= 1
  @items = proof_only(@items + [address])
}

pub inline fn Queue.pop(edit self) -> u32 {
  proved require not @is_empty()
  claim old @items == [result] + @items and not @is_full()

  address = @ring[@dequeued % queue_size]
  @dequeued +%= 1
  @items = proof_only(@items[1..])
  address
}
