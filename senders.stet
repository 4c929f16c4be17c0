// The flat table that holds each sender's run.
//
// Its slots come in groups of eight, and each group has a word of one-byte tags, so a lookup tests
// eight slots at once and usually reads just one entry. Senders are never removed or moved.

import ./hashing
import ./runs { Run }

// The upper limit lets a slot's number fit in 32 bits.
pub type SenderCount = Int where 1 <= it <= 1 << 31

// A sender's place in the table, which stands for the sender everywhere else.
pub type Slot = u32

const group_size = 8

// One slot in eight stays vacant, which keeps searches short and makes sure that they end.
const senders_per_group = 7

const low_bits: u64 = 0x0101_0101_0101_0101
const high_bits: u64 = 0x8080_8080_8080_8080

type Entry { sender: u64, run: Run }

pub type Senders {
  // A byte for each slot: 0 if it's vacant, or else a high bit and seven bits of the sender's hash.
  tags: List<u64>,
  entries: List<Entry>,
  // A bit for each slot. It's kept apart because only a number below a run needs it.
  forgotten: List<u8>,
  seed: u64,
  pub readonly capacity: SenderCount,
  pub readonly size: Size,
}

pub fn Senders.new(capacity: SenderCount, seed: u64) -> Senders {
  groups = capacity.ceil_div(senders_per_group)
  Senders {
    tags: List.filled(groups, u64(0)),
    entries: List.filled(groups * group_size, Entry { sender: 0, run: Run.only(0) }),
    forgotten: List.filled(groups, u8(0)),
    seed,
    capacity,
    size: 0,
  }
}

pub fn Senders.run(self, slot: Slot) -> edit Run { @entries[slot].run }

// Whether any number that was accepted from this sender has been forgotten.
pub fn Senders.has_forgotten(self, slot: Slot) -> Bool {
  ((@forgotten[slot / group_size] >> Int(slot % group_size)) & 1) == 1
}

pub fn Senders.mark_forgotten(edit self, slot: Slot) {
  @forgotten[slot / group_size] |= u8(1) << Int(slot % group_size)
}

pub fn Senders.find(self, sender: u64) -> Slot? {
  hash = hashing.mix(sender, @seed)
  var group = hashing.place(hash, @tags.size)
  loop {
    tags = @tags[group]
    var candidates = matching(tags, tag_of(hash))
    while candidates != 0 {
      slot = group * group_size + candidates.trailing_zeros() / 8
      if @entries[slot].sender == sender { return Slot(slot) }
      candidates &= candidates - 1
    }

    if vacant(tags) != 0 { return none }
    group = @group_after(group)
  }
}

// Starts to load the entry that `find` will most likely read first.
pub fn Senders.prefetch(self, sender: u64) {
  hash = hashing.mix(sender, @seed)
  group = hashing.place(hash, @tags.size)
  @entries.prefetch(group * group_size + matching(@tags[group], tag_of(hash)).trailing_zeros() / 8)
}

// Adds a sender that `find` didn't find.
pub fn Senders.add(edit self, sender: u64, run: Run) {
  require @size < @capacity

  hash = hashing.mix(sender, @seed)
  var group = hashing.place(hash, @tags.size)
  while vacant(@tags[group]) == 0 { group = @group_after(group) }

  position = vacant(@tags[group]).trailing_zeros() / 8
  @tags[group] |= u64(tag_of(hash)) << (position * 8)
  @entries[group * group_size + position] = Entry { sender, run }
  @size += 1
}

fn Senders.group_after(self, group: Size) -> Size {
  if group + 1 == @tags.size { 0 } else { group + 1 }
}

type Tag = u8 where it >= 0x80

fn tag_of(hash: u64) -> Tag { u8.wrap(hash >> 24) | 0x80 }

// Returns the high bit of each byte that's vacant.
fn vacant(tags: u64) -> u64 { ~tags & high_bits }

// Returns the high bit of each byte that equals the tag, and now and then of another that's in use.
fn matching(tags: u64, tag: Tag) -> u64 {
  // To miss a sender would make its old messages new.
  claim every i in 0..8 {
    if ((tags >> (i * 8)) & 0xff) == tag { ((result >> (i * 8)) & 0xff) == 0x80 }
  }

  // A vacant slot's entry would pass for sender 0.
  claim (result & vacant(tags)) == 0

  differences = tags ^ (u64(tag) * low_bits)
  (differences -% low_bits) & ~differences & high_bits
}
