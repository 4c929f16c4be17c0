// Finds a sender's entries in a table of blocks, without reading any other sender's.
//
// Each sender's positions are in a chain of their own. The first of each is also in its bucket's
// chain, which is how it's found. So all the memory goes by the table's size, and none by senders.

import ./chains { Chains, Link, firsts_are_members, no_chain }
import ./hashing
import ./senders { Slot }

pub type Siblings { by_slot: Chains, directory: Directory }
  claim @directory.capacity() == @by_slot.capacity()
  claim has_exact_directory(@by_slot, @directory)

// A hash table from a sender to the first position in its chain.
type Directory { buckets: List<Link>, by_bucket: Chains, seed: u64 }
  claim 1 <= @buckets.size <= 1 << 29 and @buckets.size == @by_bucket.capacity()
  claim every bucket, link in @buckets { link == @by_bucket.first_of(bucket) }
  claim every position: Int {
    bucket = @by_bucket.chain_of(position)
    bucket == no_chain or bucket == home_of(@by_bucket.label_of(position), @seed, @buckets.size)
  }

// What `slot_at` gives for a position that's free.
pub const nobody = no_chain

pub spec fn Siblings.capacity(self) -> Int { @by_slot.capacity() }

pub spec fn Siblings.slot_at(self, position: Int) -> Int { @by_slot.chain_of(position) }

pub fn Siblings.new(capacity: Size, seed: u64) -> Siblings {
  proved require 1 <= capacity <= 1 << 29
  claim result.capacity() == capacity
  claim every position: Int { result.slot_at(position) == nobody }

  directory = Directory {
    buckets: List.filled(capacity, Link(0)),
    by_bucket: Chains(capacity),
    seed,
  }

  Siblings { by_slot: Chains(capacity), directory }
}

// Returns one of a sender's positions, if it has any.
pub fn Siblings.find(self, slot: Slot) -> Size? {
  claim if result is some(position) {
    position < @capacity() and @slot_at(position) == slot
  } else {
    every position: Int { @slot_at(position) != slot }
  }

  first = @first_of(slot)
  if first == 0 { none } else { Size(first - 1) }
}

// Gives a free position to a sender.
pub fn Siblings.add(edit self, position: Size, slot: Slot) {
  proved require position < @capacity() and @slot_at(position) == nobody
  claim @capacity() == (old self).capacity()
  claim every at: Int {
    @slot_at(at) == if at == position { Int(slot) } else { (old self).slot_at(at) }
  }

  first = @first_of(slot)
  @by_slot.add(proof_only(slot), first, position, slot)
  if first == 0 { @directory.add(position, slot) }
}

pub fn Siblings.remove(edit self, position: Size) {
  proved require @slot_at(position) != nobody
  claim @capacity() == (old self).capacity()
  claim every at: Int {
    @slot_at(at) == if at == position { nobody } else { (old self).slot_at(at) }
  }

  slot = @by_slot.label(position)
  new_first = @by_slot.remove(position) else return
  proof firsts_are_members(@by_slot)
  @directory.remove(position)
  if new_first != 0 { @directory.add(new_first - 1, slot) }
}

// Frees a position, and then has the last one's sender move there, as the table's entries do.
pub inline fn Siblings.swap_remove(edit self, position: Size, last: Size) {
  proved require @slot_at(position) != nobody and @slot_at(last) != nobody
  claim @capacity() == (old self).capacity()
  claim every at: Int {
    @slot_at(at)
      == if at == last {
        nobody
      } else {
        (old self).slot_at(if at == position { last } else { at })
      }
  }

  @remove(position)
  if position == last { return }

  slot = @by_slot.label(last)
  @remove(last)
  @add(position, slot)
}

// Frees every position. None from `end` on may be in use.
pub fn Siblings.clear(edit self, end: Size) {
  proved require end <= @capacity()
  proved require every position: Int { position < end or @slot_at(position) == nobody }
  claim @capacity() == (old self).capacity()
  claim every position: Int { @slot_at(position) == nobody }

  @by_slot.clear()
  @directory.clear(end)
}

fn Siblings.first_of(self, slot: Slot) -> Link {
  claim result == @by_slot.first_of(slot)

  proof firsts_are_members(@by_slot)
  @directory.find(slot)
}

// Each position is labeled with its own chain's slot, and just the first of each can be found.
spec fn has_exact_directory(by_slot: Chains, directory: Directory) -> Bool {
  opaque

  every position: Int {
    slot = by_slot.chain_of(position)
    is_first = slot != nobody and by_slot.first_of(slot) == position + 1
    (slot == nobody or slot == by_slot.label_of(position))
      and directory.slot_at(position) == if is_first { slot } else { nobody }
  }
}

spec fn Directory.capacity(self) -> Int { @buckets.size }

spec fn Directory.slot_at(self, position: Int) -> Int {
  if @by_bucket.chain_of(position) == no_chain { nobody } else { @by_bucket.label_of(position) }
}

fn Directory.find(self, slot: Slot) -> Link {
  claim result == 0 or @slot_at(result - 1) == slot
  claim every position: Int { @slot_at(position) != slot or result != 0 }

  bucket = bucket_of(slot, @seed, @buckets.size)
  @by_bucket.find(proof_only(bucket), @buckets[bucket], slot)
}

fn Directory.add(edit self, position: Size, slot: Slot) {
  proved require position < @capacity() and @slot_at(position) == nobody
  claim @capacity() == (old self).capacity()
  claim every at: Int {
    @slot_at(at) == if at == position { Int(slot) } else { (old self).slot_at(at) }
  }

  bucket = bucket_of(slot, @seed, @buckets.size)
  @by_bucket.add(proof_only(bucket), @buckets[bucket], position, slot)
  if @buckets[bucket] == 0 { @buckets[bucket] = Link(position + 1) }
}

fn Directory.remove(edit self, position: Size) {
  proved require @slot_at(position) != nobody
  claim @capacity() == (old self).capacity()
  claim every at: Int {
    @slot_at(at) == if at == position { nobody } else { (old self).slot_at(at) }
  }

  bucket = bucket_of(@by_bucket.label(position), @seed, @buckets.size)
  if @by_bucket.remove(position) is some(new_first) { @buckets[bucket] = new_first }
}

fn Directory.clear(edit self, end: Size) {
  proved require end <= @capacity()
  proved require every position: Int { position < end or @slot_at(position) == nobody }
  claim @capacity() == (old self).capacity()
  claim every position: Int { @slot_at(position) == nobody }

  // A position that's in no chain still has some label, and emptying that bucket does no harm.
  proof firsts_are_members(@by_bucket)
  for position in 0..end {
    invariant every bucket, link in @buckets {
      link == 0 or link == (old @buckets)[bucket] > position
    }

    @buckets[bucket_of(@by_bucket.label(position), @seed, @buckets.size)] = 0
  }

  @by_bucket.clear()
}

fn bucket_of(slot: Slot, seed: u64, count: Size) -> Size {
  require count > 0
  claim result == home_of(slot, seed, count) and result < count

  hashing.place(hashing.mix(slot, seed), count)
}

spec fn home_of(slot: Slot, seed: u64, count: Int) -> Int {
  opaque

  if 0 < count <= 1 << 56 { hashing.place(hashing.mix(slot, seed), count) } else { 0 }
}
