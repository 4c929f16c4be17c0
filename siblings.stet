// Finds a sender's entries in a table of blocks, without reading any other sender's.
//
// Each sender's positions are in a chain of their own. The first of each is also in its bucket's
// chain, which is how it's found. So all the memory goes by the table's size, and none by senders.

import ./chains { Chains, Link, firsts_are_members, no_chain }
import ./hashing
import ./senders { Slot }

pub type Siblings { by_sender: Chains, firsts: Firsts }
  claim @firsts.capacity() == @by_sender.capacity()
  claim has_exact_firsts(@by_sender, @firsts)

// A hash table from a sender to the first position in its chain.
type Firsts { buckets: List<Link>, by_bucket: Chains, seed: u64 }
  claim 1 <= @buckets.size <= 1 << 29 and @buckets.size == @by_bucket.capacity()
  claim every bucket, link in @buckets { link == @by_bucket.first_of(bucket) }
  claim every position: Int {
    bucket = @by_bucket.chain_of(position)
    bucket == no_chain or bucket == home_of(@by_bucket.label_of(position), @seed, @buckets.size)
  }

// What `sender_at` gives for a position that's free.
pub const nobody = no_chain

pub spec fn Siblings.capacity(self) -> Int { @by_sender.capacity() }

pub spec fn Siblings.sender_at(self, position: Int) -> Int { @by_sender.chain_of(position) }

pub fn Siblings.new(capacity: Size, seed: u64) -> Siblings {
  proved require 1 <= capacity <= 1 << 29
  claim result.capacity() == capacity
  claim every position: Int { result.sender_at(position) == nobody }

  firsts = Firsts { buckets: List.filled(capacity, Link(0)), by_bucket: Chains(capacity), seed }
  Siblings { by_sender: Chains(capacity), firsts }
}

// Returns one of a sender's positions, if it has any.
pub fn Siblings.find(self, sender: Slot) -> Size? {
  claim if result is some(position) {
    position < @capacity() and @sender_at(position) == sender
  } else {
    every position: Int { @sender_at(position) != sender }
  }

  first = @first_of(sender)
  if first == 0 { none } else { Size(first - 1) }
}

// Gives a free position to a sender.
pub fn Siblings.add(edit self, position: Size, sender: Slot) {
  proved require position < @capacity() and @sender_at(position) == nobody
  claim @capacity() == (old self).capacity()
  claim every at: Int {
    @sender_at(at) == if at == position { Int(sender) } else { (old self).sender_at(at) }
  }

  first = @first_of(sender)
  @by_sender.add(proof_only(sender), first, position, sender)
  if first == 0 { @firsts.add(position, sender) }
}

pub fn Siblings.remove(edit self, position: Size) {
  proved require @sender_at(position) != nobody
  claim @capacity() == (old self).capacity()
  claim every at: Int {
    @sender_at(at) == if at == position { nobody } else { (old self).sender_at(at) }
  }

  sender = @by_sender.label(position)
  new_first = @by_sender.remove(position) else return
  proof firsts_are_members(@by_sender)
  @firsts.remove(position)
  if new_first != 0 { @firsts.add(new_first - 1, sender) }
}

// Frees every position. None from `end` on may be in use.
pub fn Siblings.clear(edit self, end: Size) {
  proved require end <= @capacity()
  proved require every position: Int { position < end or @sender_at(position) == nobody }
  claim @capacity() == (old self).capacity()
  claim every position: Int { @sender_at(position) == nobody }

  @by_sender.clear()
  @firsts.clear(end)
}

fn Siblings.first_of(self, sender: Slot) -> Link {
  claim result == @by_sender.first_of(sender)

  proof firsts_are_members(@by_sender)
  @firsts.find(sender)
}

// Each position is labeled with its own chain's sender, and just the first of each can be found.
spec fn has_exact_firsts(by_sender: Chains, firsts: Firsts) -> Bool {
  opaque

  every position: Int {
    sender = by_sender.chain_of(position)
    is_first = sender != nobody and by_sender.first_of(sender) == position + 1
    (sender == nobody or sender == by_sender.label_of(position))
      and firsts.sender_at(position) == if is_first { sender } else { nobody }
  }
}

spec fn Firsts.capacity(self) -> Int { @buckets.size }

spec fn Firsts.sender_at(self, position: Int) -> Int {
  if @by_bucket.chain_of(position) == no_chain { nobody } else { @by_bucket.label_of(position) }
}

fn Firsts.find(self, sender: Slot) -> Link {
  claim result == 0 or @sender_at(result - 1) == sender
  claim every position: Int { @sender_at(position) != sender or result != 0 }

  bucket = bucket_of(sender, @seed, @buckets.size)
  @by_bucket.find(proof_only(bucket), @buckets[bucket], sender)
}

fn Firsts.add(edit self, position: Size, sender: Slot) {
  proved require position < @capacity() and @sender_at(position) == nobody
  claim @capacity() == (old self).capacity()
  claim every at: Int {
    @sender_at(at) == if at == position { Int(sender) } else { (old self).sender_at(at) }
  }

  bucket = bucket_of(sender, @seed, @buckets.size)
  @by_bucket.add(proof_only(bucket), @buckets[bucket], position, sender)
  if @buckets[bucket] == 0 { @buckets[bucket] = Link(position + 1) }
}

fn Firsts.remove(edit self, position: Size) {
  proved require @sender_at(position) != nobody
  claim @capacity() == (old self).capacity()
  claim every at: Int {
    @sender_at(at) == if at == position { nobody } else { (old self).sender_at(at) }
  }

  bucket = bucket_of(@by_bucket.label(position), @seed, @buckets.size)
  if @by_bucket.remove(position) is some(new_first) { @buckets[bucket] = new_first }
}

fn Firsts.clear(edit self, end: Size) {
  proved require end <= @capacity()
  proved require every position: Int { position < end or @sender_at(position) == nobody }
  claim @capacity() == (old self).capacity()
  claim every position: Int { @sender_at(position) == nobody }

  // A position that's in no chain still has some label, and emptying that bucket does no harm.
  proof firsts_are_members(@by_bucket)
  for position in 0..end {
    invariant every bucket, link in @buckets {
      link == 0 or link == (old @buckets)[bucket] > position
    }

    @buckets[bucket_of(@by_bucket.label(position), @seed, @buckets.size)] = 0
  }

  @by_bucket.clear()
}

fn bucket_of(sender: Slot, seed: u64, count: Size) -> Size {
  require count > 0
  claim result == home_of(sender, seed, count) and result < count

  hashing.place(hashing.mix(sender, seed), count)
}

spec fn home_of(sender: Slot, seed: u64, count: Int) -> Int {
  opaque

  if 0 < count <= 1 << 56 { hashing.place(hashing.mix(sender, seed), count) } else { 0 }
}
