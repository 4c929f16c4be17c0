// A table that holds any stragglers. It maps a block of 64 numbers from one sender to a word with a
// bit for each of them.
//
// The entries are packed at the front of one list, and chained from their buckets by position. So
// emptying the table takes time for what it holds, and not for what it could hold. Each sender's
// entries are also linked as siblings (siblings.stet), so that a skip finds them without a search.
//
// The buckets are linked by hand, and not with chains.stet, for speed and memory. Their chains are
// short, so a link in one direction is enough, and it fits in what would be an entry's padding. A
// lookup then finds the key, the bits and the link together. Chains would take 4 more bytes for
// each entry, and keep part of it in a second list, which is another wait for memory.

part proofs/blocks

import ./chains { Link }
import ./hashing
import ./senders { Slot }
import ./siblings { Siblings, nobody }

// The upper limit lets 32 bits count the entries of all the generations.
pub type BlockCount = Int where 1 <= it <= 1 << 29

// Names the numbers from block * 64 to block * 64 + 63 of one sender.
pub data Key { block: u64, slot: Slot }

type Entry { block: u64, bits: u64, slot: Slot, next: Link }

// The bits of each of one sender's blocks.
pub type Words = SpecMap<u64, u64>

pub type Blocks {
  buckets: List<Link>,
  entries: List<Entry>,
  siblings: Siblings,
  seed: u64,
  pub readonly size: Size,
  // For proofs: what the table holds, where each key is, and the order of each chain.
  contents: ProofOnly<SpecMap<Slot, Words>>,
  positions: ProofOnly<SpecMap<Key, Size>>,
  heights: ProofOnly<List<Height>>,
}
  claim @buckets.size == @entries.size == @heights.size
  claim every height in @heights { height.value > 0 }
  claim 1 <= @entries.size <= 1 << 29 and @size <= @entries.size
  claim has_contents(@entries, @size, @contents, @positions)
  claim has_counts(@entries, @size, @contents)
  claim is_chained(@buckets, @entries, Live { size: @size }, @heights, @seed)
  claim @siblings.capacity() == @entries.size and has_siblings(@entries, @size, @siblings)

pub spec fn Blocks.words(self, slot: Slot) -> Words { words_in(@contents, slot) }

pub spec fn Blocks.capacity(self) -> Int { @entries.size }

pub spec fn Blocks.position_of(self, key: Key) -> Int { @positions.get(key) else 0 }

// How many of the entries before a position are the sender's.
pub spec fn Blocks.count_before(self, position: Int, slot: Slot) -> Int {
  count_in(@entries, position, slot)
}

// It holds the same for all the other senders.
pub spec fn Blocks.changed_only(self, earlier: Blocks, slot: Slot) -> Bool {
  @capacity() == earlier.capacity()
    and @size - earlier.size == @words(slot).size() - earlier.words(slot).size()
    and every other: Slot {
      other == slot or identical(@words(other), earlier.words(other))
    }
}

pub fn Blocks.new(capacity: BlockCount, seed: u64) -> Blocks {
  claim result.size == 0 and result.capacity() == capacity
  claim every slot: Slot { result.words(slot).size() == 0 }

  Blocks {
    buckets: List.filled(capacity, Link(0)),
    entries: List.filled(capacity, Entry { block: 0, bits: 0, slot: 0, next: 0 }),
    siblings: Siblings(capacity, seed),
    seed,
    size: 0,
    contents: proof_only(SpecMap<Slot, Words>()),
    positions: proof_only(SpecMap<Key, Size>()),
    heights: proof_only(range_list(0, capacity).map(_ => Height { value: 1 })),
  }
}

// Returns the key and the bits of an entry. Removing one moves the last entry into its position.
pub fn Blocks.entry(self, position: Size) -> (Key, u64) {
  require position < @size
  claim @words(result.0.slot).get(result.0.block) == result.1
  claim result.0.block < 1 << 58 and result.1 != 0
  claim every key: Key {
    if @words(key.slot).has(key.block) and @position_of(key) == position { key == result.0 }
  }

  claim every slot: Slot {
    @count_before(position + 1, slot) == @count_before(position, slot) + Int(slot == result.0.slot)
  }

  (@entries[position].key(), @entries[position].bits)
}

pub fn Blocks.bits(self, key: Key) -> u64 {
  claim result == (@words(key.slot).get(key.block) else 0)

  position = @find(key) else return 0
  @entries[position].bits
}

// Sets some bits of a block. Returns true if that took a new entry, for which there must be room.
pub fn Blocks.add(edit self, key: Key, bits: u64) -> Bool {
  require bits != 0
  proved require key.block < 1 << 58 and (@words(key.slot).has(key.block) or @size < @capacity())
  spec words = (old self).words(key.slot)
  spec grown = words.with_entry(key.block, (words.get(key.block) else 0) | bits)

  claim identical(@words(key.slot), grown) and @changed_only(old self, key.slot)
  claim result == not words.has(key.block)

  if @find(key) is some(position) {
    @set_bits(position, @entries[position].bits | bits)
    return false
  }

  bucket = bucket_of(key, @seed, @buckets.size)
  spec height = Height { value: height_of(@heights, @buckets[bucket]) + 1 }
  @contents = proof_only(@contents.with_entry(key.slot, grown))
  @positions = proof_only(@positions.with_entry(key, @size))
  @heights = proof_only(@heights.with_item_at(@size, height))

  @entries[@size] = Entry { block: key.block, bits, slot: key.slot, next: @buckets[bucket] }
  prove every slot: Slot {
    count_in(@entries, @size + 1, slot)
      == count_in(old @entries, @size, slot) + Int(slot == key.slot)
  }

  proof storing(old @entries, @entries, @size, old @contents, @contents, old @positions, @size)
  proof linking(@buckets, old @entries, @size, @entries[@size], old @heights, @seed)
  @siblings.add(@size, key.slot)
  @size += 1
  @buckets[bucket] = Link(@size)
  true
}

// Clears some bits of a block. Returns true if they were its last, so that its entry was freed.
pub fn Blocks.remove(edit self, key: Key, bits: u64) -> Bool {
  spec words = (old self).words(key.slot)
  spec left = (words.get(key.block) else 0) & ~bits
  spec shrunk = if left == 0 { words.without(key.block) } else { words.with_entry(key.block, left) }

  claim identical(@words(key.slot), if words.has(key.block) { shrunk } else { words })
  claim @changed_only(old self, key.slot) and @size == old @size - Int(result)

  position = @find(key) else return false
  kept = @entries[position].bits & ~bits
  if kept == 0 { @free(position) } else { @set_bits(position, kept) }
  kept == 0
}

// Frees all of one sender's entries, in a time that doesn't depend on the others'.
pub fn Blocks.remove_sender(edit self, slot: Slot) {
  claim @words(slot).size() == 0 and @changed_only(old self, slot)

  while @siblings.find(slot) is some(position) {
    decreases @size
    invariant @changed_only(old self, slot)

    @free(position)
  }

  prove count_in(@entries, @size, slot) == 0
}

pub fn Blocks.clear(edit self) {
  claim @size == 0 and @capacity() == (old self).capacity()
  claim every slot: Slot { identical(@words(slot), SpecMap<u64, u64>()) }

  for position in 0..@size {
    invariant every bucket, link in @buckets {
      link == 0 or link == (old @buckets)[bucket] > position
    }

    @buckets[bucket_of(@entries[position].key(), @seed, @buckets.size)] = 0
  }

  @siblings.clear(@size)
  @size = 0
  @contents = proof_only(SpecMap<Slot, Words>())
}

fn Entry.key(self) -> Key { Key { block: @block, slot: @slot } }

fn bucket_of(key: Key, seed: u64, count: Size) -> Size {
  require count > 0
  claim result == home_of(key, seed, count) and result < count

  hashing.place(hashing.mix(key.block, hashing.mix(key.slot, seed)), count)
}

fn Blocks.find(self, key: Key) -> u32? {
  claim (result is not none) == @words(key.slot).has(key.block)
  claim if result is some(position) { position < @size and @entries[position].key() == key }

  bucket = bucket_of(key, @seed, @buckets.size)
  var link = @buckets[bucket]
  while link != 0 {
    decreases height_of(@heights, link)
    invariant is_in_chain(@entries, Live { size: @size }, @seed, bucket, link)
    invariant if @words(key.slot).has(key.block) {
      link != 0 and height_of(@heights, link) >= height_of(@heights, @position_of(key) + 1)
    }

    if @entries[link - 1].key() == key { return link - 1 }
    link = @entries[link - 1].next
  }

  none
}

inline fn Blocks.set_bits(edit self, position: Size, bits: u64) {
  proved require position < @size and bits != 0
  spec key = (old @entries)[position].key()
  spec words = (old self).words(key.slot).with_entry(key.block, bits)

  claim identical(@words(key.slot), words) and @changed_only(old self, key.slot)
  claim @size == old @size

  @entries[position].bits = bits
  @contents = proof_only(@contents.with_entry(key.slot, words))
  proof keeping_chains(@buckets, old @entries, @entries, @size, position, @heights, @seed)
  proof storing(old @entries, @entries, @size, old @contents, @contents, @positions, position)
}

// Frees an entry, and keeps the others packed by moving the last into its position.
fn Blocks.free(edit self, position: Size) {
  proved require position < @size
  spec key = (old @entries)[position].key()
  spec words = (old self).words(key.slot).without(key.block)

  claim identical(@words(key.slot), words) and @changed_only(old self, key.slot)
  claim @size == old @size - 1

  last = @size - 1
  unlink(edit @buckets, edit @entries, @seed, position, @size, @heights)
  if position != last {
    move_last(edit @buckets, edit @entries, @seed, position, @size, @heights)
    @positions = proof_only(@positions.with_entry(@entries[position].key(), position))
    @heights = proof_only(@heights.with_item_at(position, @heights[last]))
  }

  @siblings.swap_remove(position, last)
  @contents = proof_only(@contents.with_entry(key.slot, words))
  proof discarding(
    old @entries,
    @entries,
    @size,
    old @contents,
    @contents,
    old @positions,
    @positions,
    position,
  )
  proof counting_removal(old @entries, @entries, @size, position)
  @size = last
}

// Takes an entry out of its bucket's chain, which leaves a hole among the positions.
inline fn unlink(
  edit buckets: List<Link>,
  edit entries: List<Entry>,
  seed: u64,
  hole: Size,
  size: Size,
  heights: ProofOnly<List<Height>>,
) {
  proved require is_chained(buckets, entries, Live { size }, heights, seed) and hole < size
  claim is_chained(buckets, entries, Live { size, hole }, heights, seed)
  claim if hole == size - 1 {
    is_chained(buckets, entries, Live { size: hole }, heights, seed)
  }

  claim entries.size == (old entries).size
  claim every at, entry in entries { entry.holds_the_same((old entries)[at]) }

  spec live = Live { size }
  redirect(
    edit buckets,
    edit entries,
    seed,
    Link(hole + 1),
    entries[hole].next,
    proof_only(live),
    heights,
  )
}

// Fills the hole with the last entry, which keeps its place in its chain.
inline fn move_last(
  edit buckets: List<Link>,
  edit entries: List<Entry>,
  seed: u64,
  hole: Size,
  size: Size,
  heights: ProofOnly<List<Height>>,
) {
  proved require is_chained(buckets, entries, Live { size, hole }, heights, seed)
    and hole < size - 1
  spec new_heights = heights.with_item_at(hole, heights[size - 1])

  claim is_chained(buckets, entries, Live { size: size - 1 }, new_heights, seed)
  claim entries.size == (old entries).size
  claim every at, entry in entries {
    entry.holds_the_same((old entries)[if at == hole { size - 1 } else { at }])
  }

  spec live = Live { size, hole }
  redirect(edit buckets, edit entries, seed, Link(size), Link(hole + 1), proof_only(live), heights)
  entries[hole] = entries[size - 1]
}

// Replaces the link `from` with `to`, in the chain that has it.
fn redirect(
  edit buckets: List<Link>,
  edit entries: List<Entry>,
  seed: u64,
  from: Link,
  to: Link,
  live: ProofOnly<Live>,
  heights: ProofOnly<List<Height>>,
) {
  proved require is_chained(buckets, entries, live, heights, seed) and live.has(from - 1)
  claim is_redirected(old buckets, old entries, buckets, entries, live, from, to)

  bucket = bucket_of(entries[from - 1].key(), seed, buckets.size)
  var link = buckets[bucket]
  if link == from {
    buckets[bucket] = to
    return
  }

  while entries[link - 1].next != from {
    decreases height_of(heights, link) - height_of(heights, from)
    invariant link != 0 and is_in_chain(entries, live, seed, bucket, link)
    invariant height_of(heights, link) > height_of(heights, from)

    link = entries[link - 1].next
  }

  entries[link - 1].next = to
}
