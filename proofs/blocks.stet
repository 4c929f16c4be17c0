// Why the table of blocks finds all that was put in it, and nothing else.
//
// proofs/chains.stet makes a like argument about heights, but of another shape. Here the links go
// one way, a key's hash says which chain it's in, and entries move. blocks.stet says why.

part of blocks

// The entries of a chain get lower along it. That says which follow which, with no need to follow
// the links.
spec data Height { value: Int }

// The positions that are in a chain. There's a hole among them while an entry is being removed.
spec data Live { size: Int, hole: Int = -1 }

spec fn Live.has(self, position: Int) -> Bool { 0 <= position < @size and position != @hole }

spec fn height_of(heights: [Height], link: Int) -> Int {
  if 0 < link <= heights.size { heights[link - 1].value } else { 0 }
}

spec fn words_in(contents: SpecMap<Slot, Words>, slot: Slot) -> Words {
  contents.get(slot) else SpecMap<u64, u64>()
}

spec fn home_of(key: Key, seed: u64, count: Int) -> Int {
  opaque

  if not 0 < count <= 1 << 56 { return 0 }

  hashing.place(hashing.mix(key.block, hashing.mix(key.slot, seed)), count)
}

spec fn count_in(entries: [Entry], end: Int, slot: Slot) -> Int {
  opaque

  if 0 <= end <= entries.size { entries[..end].count(entry => entry.slot == slot) } else { 0 }
}

spec fn has_contents(
  entries: [Entry],
  size: Int,
  contents: SpecMap<Slot, Words>,
  positions: SpecMap<Key, Size>,
) -> Bool {
  opaque

  size <= entries.size
    and (every at in 0..size {
      entry = entries[at]
      entry.bits != 0
        and entry.block < 1 << 58
        and words_in(contents, entry.slot).get(entry.block) == entry.bits
        and positions.get(entry.key()) is some(position)
        and position == at
    })
    and every slot: Slot {
      every block: u64 {
        key = Key { block, slot }
        if words_in(contents, slot).has(block) {
          positions.get(key) is some(at) and at < size and entries[at].key() == key
        }
      }
    }
}

spec fn has_counts(entries: [Entry], size: Int, contents: SpecMap<Slot, Words>) -> Bool {
  opaque

  every slot: Slot {
    count_in(entries, size, slot) == words_in(contents, slot).size()
  }
}

spec fn has_siblings(entries: [Entry], size: Int, siblings: Siblings) -> Bool {
  opaque

  size <= entries.size and every at: Int {
    siblings.slot_at(at) == if 0 <= at < size { Int(entries[at].slot) } else { nobody }
  }
}

// The link is the end, or leads to an entry that belongs in this bucket.
spec fn is_in_chain(entries: [Entry], live: Live, seed: u64, bucket: Int, link: Int) -> Bool {
  link == 0
    or (live.has(link - 1)
      and link <= entries.size
      and home_of(entries[link - 1].key(), seed, entries.size) == bucket)
}

// Each bucket links to the highest of its entries, and each of those to the next highest.
spec fn is_chained(
  buckets: [Link],
  entries: [Entry],
  live: Live,
  heights: [Height],
  seed: u64,
) -> Bool {
  buckets.size == entries.size == heights.size
    and 0 <= live.size <= entries.size <= 1 << 29
    and heads_belong(buckets, entries, live, seed)
    and heads_are_highest(buckets, entries, live, heights, seed)
    and links_descend(entries, live, heights, seed)
    and links_skip_nothing(entries, live, heights, seed)
}

spec fn heads_belong(buckets: [Link], entries: [Entry], live: Live, seed: u64) -> Bool {
  opaque

  every bucket, link in buckets { is_in_chain(entries, live, seed, bucket, link) }
}

spec fn heads_are_highest(
  buckets: [Link],
  entries: [Entry],
  live: Live,
  heights: [Height],
  seed: u64,
) -> Bool {
  opaque

  every at, entry in entries {
    if live.has(at) {
      bucket = home_of(entry.key(), seed, entries.size)
      0 <= bucket < buckets.size
        and buckets[bucket] != 0
        and height_of(heights, buckets[bucket]) >= height_of(heights, at + 1)
    }
  }
}

spec fn links_descend(entries: [Entry], live: Live, heights: [Height], seed: u64) -> Bool {
  opaque

  every at, entry in entries {
    if live.has(at) and entry.next != 0 {
      is_in_chain(entries, live, seed, home_of(entry.key(), seed, entries.size), entry.next)
        and height_of(heights, entry.next) < height_of(heights, at + 1)
    }
  }
}

spec fn links_skip_nothing(entries: [Entry], live: Live, heights: [Height], seed: u64) -> Bool {
  opaque

  every at, entry in entries {
    every other_at, other in entries {
      if live.has(at)
          and live.has(other_at)
          and at != other_at
          and home_of(entry.key(), seed, entries.size) == home_of(other.key(), seed, entries.size)
          and height_of(heights, at + 1) >= height_of(heights, other_at + 1) {
        entry.next != 0 and height_of(heights, entry.next) >= height_of(heights, other_at + 1)
      }
    }
  }
}

// Only the link may differ.
spec fn Entry.holds_the_same(self, other: Entry) -> Bool {
  @block == other.block and @bits == other.bits and @slot == other.slot
}

spec fn is_redirected(
  buckets: [Link],
  entries: [Entry],
  new_buckets: [Link],
  new_entries: [Entry],
  live: Live,
  from: Int,
  to: Int,
) -> Bool {
  new_buckets.size == buckets.size
    and new_entries.size == entries.size
    and (every at in 0..buckets.size {
      new_buckets[at] == if buckets[at] == from { to } else { buckets[at] }
    })
    and every at in 0..entries.size {
      (was, now) = (entries[at], new_entries[at])
      now.holds_the_same(was)
        and (not live.has(at) or now.next == if was.next == from { to } else { was.next })
    }
}

// An entry has new bits, or else is a new key's and comes after all the others.
proof fn storing(
  entries: [Entry],
  new_entries: [Entry],
  size: Int,
  contents: SpecMap<Slot, Words>,
  new_contents: SpecMap<Slot, Words>,
  positions: SpecMap<Key, Size>,
  at: Size,
) {
  require has_contents(entries, size, contents, positions), at <= size, at < new_entries.size

  spec entry = new_entries[at]
  spec words = words_in(contents, entry.slot)

  require new_entries.size == entries.size, new_entries == entries.with_item_at(at, entry)
  require identical(
    new_contents,
    contents.with_entry(entry.slot, words.with_entry(entry.block, entry.bits)),
  )
  require entry.bits != 0, entry.block < 1 << 58
  require if at < size { entries[at].key() == entry.key() } else { not words.has(entry.block) }

  claim if at < size {
    has_contents(new_entries, size, new_contents, positions)
  } else {
    has_contents(new_entries, size + 1, new_contents, positions.with_entry(entry.key(), at))
  }
}

// An entry is gone, and the last has taken its position.
proof fn discarding(
  entries: [Entry],
  new_entries: [Entry],
  size: Int,
  contents: SpecMap<Slot, Words>,
  new_contents: SpecMap<Slot, Words>,
  positions: SpecMap<Key, Size>,
  new_positions: SpecMap<Key, Size>,
  hole: Size,
) {
  require has_contents(entries, size, contents, positions)
  require hole < size <= entries.size, new_entries.size == entries.size
  require every at in 0..size - 1 {
    was = entries[if at == hole { size - 1 } else { at }]
    new_entries[at].key() == was.key() and new_entries[at].bits == was.bits
  }

  spec gone = entries[hole]

  require identical(
    new_contents,
    contents.with_entry(gone.slot, words_in(contents, gone.slot).without(gone.block)),
  )
  require identical(
    new_positions,
    if hole == size - 1 { positions } else { positions.with_entry(entries[size - 1].key(), hole) },
  )

  claim has_contents(new_entries, size - 1, new_contents, new_positions)
}

// Only an entry's bits have changed.
proof fn keeping_chains(
  buckets: [Link],
  entries: [Entry],
  new_entries: [Entry],
  size: Int,
  at: Int,
  heights: [Height],
  seed: u64,
) {
  require is_chained(buckets, entries, Live { size }, heights, seed)
  require 0 <= at < size, new_entries.size == entries.size
  require new_entries
    == entries.with_item_at(at, Entry { ..entries[at], bits: new_entries[at].bits })

  claim is_chained(buckets, new_entries, Live { size }, heights, seed)
}

// A new entry goes at the top of its bucket's chain.
proof fn linking(
  buckets: [Link],
  entries: [Entry],
  size: Int,
  entry: Entry,
  heights: [Height],
  seed: u64,
) {
  spec bucket = home_of(entry.key(), seed, entries.size)

  require is_chained(buckets, entries, Live { size }, heights, seed), size < entries.size
  require 0 <= bucket < buckets.size, entry.next == buckets[bucket]

  claim is_chained(
    buckets.with_item_at(bucket, Link(size + 1)),
    entries.with_item_at(size, entry),
    Live { size: size + 1 },
    heights.with_item_at(size, Height { value: height_of(heights, entry.next) + 1 }),
    seed,
  )
}

proof fn counting_removal(entries: [Entry], new_entries: [Entry], size: Int, hole: Int) {
  require 0 <= hole < size <= entries.size, new_entries.size == entries.size
  require every at in 0..size {
    new_entries[at].slot == entries[if at == hole { size - 1 } else { at }].slot
  }

  claim every slot: Slot {
    count_in(new_entries, size - 1, slot)
      == count_in(entries, size, slot) - Int(entries[hole].slot == slot)
  }
}

// A loop over the positions meets each of a sender's blocks once.
pub proof fn entries_are_complete(table: Blocks) {
  claim every slot: Slot {
    table.count_before(0, slot) == 0
      and table.count_before(table.size, slot) == table.words(slot).size()
  }

  claim every key: Key {
    if table.words(key.slot).has(key.block) { table.position_of(key) < table.size }
  }
}

pub proof fn counts_are_bounded(table: Blocks, position: Int, slot: Slot) {
  require 0 <= position <= table.size
  claim table.count_before(position, slot) <= table.words(slot).size()
}
