// One of the small tables that hold stragglers. It maps a block of 64 numbers from one sender to a
// word with a bit for each of them.
//
// The entries are packed at the front of one list, and chained from their buckets by position. So
// emptying a generation takes time for what it holds, and not for what it could hold.

import ./hashing
import ./senders { Slot }

// The upper limit lets 32 bits count the entries of all the generations.
pub type BlockCount = Int where 1 <= it <= 1 << 29

// Names the numbers from block * 64 to block * 64 + 63 of one sender. It carries its hash, since
// one key is looked up in every generation.
pub data Key { block: u64, sender: Slot, hash: u32 }

// Ends a chain.
const no_entry: u32 = 0xffff_ffff

type Entry { key: Key, bits: u64, next: u32 }

pub type Generation { buckets: List<u32>, entries: List<Entry>, pub readonly size: Size }

pub fn Generation.new(capacity: BlockCount) -> Generation {
  unused = Entry { key: Key { block: 0, sender: 0, hash: 0 }, bits: 0, next: no_entry }

  // Most lookups miss, and spare buckets let them do so without reading an entry.
  Generation {
    buckets: List.filled(2 * capacity, no_entry),
    entries: List.filled(capacity, unused),
    size: 0,
  }
}

// Returns the key and the bits of an entry. Removing one moves the last entry into its position.
pub fn Generation.entry(self, position: Size) -> (Key, u64) {
  require position < @size

  (@entries[position].key, @entries[position].bits)
}

pub fn Generation.bits(self, key: Key) -> u64 {
  position = @find(key) else return 0
  @entries[position].bits
}

// Sets some bits of a block. Returns true if that took a new entry, for which there must be room.
pub fn Generation.add(edit self, key: Key, bits: u64) -> Bool {
  require bits != 0

  if @find(key) is some(position) {
    @entries[position].bits |= bits
    return false
  }

  bucket = @bucket_of(key)
  @entries[@size] = Entry { key, bits, next: @buckets[bucket] }
  @buckets[bucket] = u32(@size)
  @size += 1
  true
}

// Clears some bits of a block. Returns true if they were its last, so that its entry was freed.
pub fn Generation.remove(edit self, key: Key, bits: u64) -> Bool {
  position = @find(key) else return false
  @entries[position].bits &= ~bits
  if @entries[position].bits != 0 { return false }

  @redirect(position, @entries[position].next)
  @size -= 1
  if position != @size {
    @redirect(u32(@size), position)
    @entries[position] = @entries[@size]
  }

  true
}

pub fn Generation.clear(edit self) {
  for position in 0..@size { @buckets[@bucket_of(@entries[position].key)] = no_entry }
  @size = 0
}

fn Generation.bucket_of(self, key: Key) -> Size {
  hashing.place(u64(key.hash) << 32, @buckets.size)
}

fn Generation.find(self, key: Key) -> u32? {
  var position = @buckets[@bucket_of(key)]
  while position != no_entry {
    if @entries[position].key == key { return position }
    position = @entries[position].next
  }

  none
}

// Makes the link that leads to the entry at `from` lead to `to` instead.
fn Generation.redirect(edit self, from: u32, to: u32) {
  bucket = @bucket_of(@entries[from].key)
  var position = @buckets[bucket]
  if position == from {
    @buckets[bucket] = to
    return
  }

  while @entries[position].next != from { position = @entries[position].next }
  @entries[position].next = to
}
