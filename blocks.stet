// A table that holds any stragglers. It maps a block of 64 numbers from one sender to a word with a
// bit for each of them.
//
// The entries are packed at the front of one list, and chained from their buckets by position. So
// emptying the table takes time for what it holds, and not for what it could hold.

import ./hashing
import ./senders { Slot }

// The upper limit lets 32 bits count the entries of all the generations.
pub type BlockCount = Int where 1 <= it <= 1 << 29

// Names the numbers from block * 64 to block * 64 + 63 of one sender.
pub data Key { block: u64, sender: Slot }

// One more than an entry's position, or 0 at the end of a chain. So a new table is all zeros, and
// the system needn't provide its memory until it's used.
type Link = u32

type Entry { block: u64, bits: u64, sender: Slot, next: Link }

pub type Blocks { buckets: List<Link>, entries: List<Entry>, seed: u64, pub readonly size: Size }

pub fn Blocks.new(capacity: BlockCount, seed: u64) -> Blocks {
  Blocks {
    buckets: List.filled(capacity, Link(0)),
    entries: List.filled(capacity, Entry { block: 0, bits: 0, sender: 0, next: 0 }),
    seed,
    size: 0,
  }
}

// Returns the key and the bits of an entry. Removing one moves the last entry into its position.
pub fn Blocks.entry(self, position: Size) -> (Key, u64) {
  require position < @size

  (@entries[position].key(), @entries[position].bits)
}

pub fn Blocks.bits(self, key: Key) -> u64 {
  position = @find(key) else return 0
  @entries[position].bits
}

// Sets some bits of a block. Returns true if that took a new entry, for which there must be room.
pub fn Blocks.add(edit self, key: Key, bits: u64) -> Bool {
  require bits != 0

  if @find(key) is some(position) {
    @entries[position].bits |= bits
    return false
  }

  bucket = @bucket_of(key)
  @entries[@size] = Entry { block: key.block, bits, sender: key.sender, next: @buckets[bucket] }
  @size += 1
  @buckets[bucket] = Link(@size)
  true
}

// Clears some bits of a block. Returns true if they were its last, so that its entry was freed.
pub fn Blocks.remove(edit self, key: Key, bits: u64) -> Bool {
  position = @find(key) else return false
  @entries[position].bits &= ~bits
  if @entries[position].bits != 0 { return false }

  @redirect(position + 1, @entries[position].next)
  if position + 1 != @size {
    @redirect(Link(@size), position + 1)
    @entries[position] = @entries[@size - 1]
  }

  @size -= 1
  true
}

pub fn Blocks.clear(edit self) {
  for position in 0..@size { @buckets[@bucket_of(@entries[position].key())] = 0 }
  @size = 0
}

fn Entry.key(self) -> Key { Key { block: @block, sender: @sender } }

fn Blocks.bucket_of(self, key: Key) -> Size {
  hashing.place(hashing.mix(key.block, hashing.mix(key.sender, @seed)), @buckets.size)
}

fn Blocks.find(self, key: Key) -> u32? {
  var link = @buckets[@bucket_of(key)]
  while link != 0 {
    if @entries[link - 1].key() == key { return link - 1 }
    link = @entries[link - 1].next
  }

  none
}

// Replaces the link `from` with `to`, in the chain that has it.
fn Blocks.redirect(edit self, from: Link, to: Link) {
  bucket = @bucket_of(@entries[from - 1].key())
  var link = @buckets[bucket]
  if link == from {
    @buckets[bucket] = to
    return
  }

  while @entries[link - 1].next != from { link = @entries[link - 1].next }
  @entries[link - 1].next = to
}
