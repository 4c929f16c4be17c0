// The flat table that holds each sender's run.
//
// A sender is in the first slot that was vacant, from the one that its hash picks. There's no index
// in front of the slots, since with many senders it would be a second wait for memory. Senders are
// never removed or moved.

import ./hashing
import ./runs { Run }

// The upper limit lets a slot's number fit in 32 bits.
pub type SenderCount = Int where 1 <= it <= 1 << 31

// A sender's place in the table, which stands for the sender everywhere else.
pub type Slot = u32

// There's a spare slot for this many senders, which keeps searches short and makes sure that they
// end.
const senders_per_spare = 5

// Where a sender that has stragglers is in the list of tracks.
pub type TrackNumber = u32

// `next` is a number that's surely new, and is accepted just by counting on from it. It's 0 if
// there's none. For a sender with no stragglers, it's the number after the run.
//
// `state` has two flags, and below them one more than the sender's track number, or else the low 62
// bits of its run's first number. The other two follow from `next`, since a run takes a call of
// `receive` for each of its numbers, and 2^62 calls would take centuries.
//
// A vacant entry is all zeros.
type Entry { sender: u64, next: u64, state: u64 }

const unbroken_flag: u64 = 1 << 63
const forgotten_flag: u64 = 1 << 62
const value_mask: u64 = forgotten_flag - 1

pub type Senders {
  entries: List<Entry>,
  seed: u64,
  // The sender that was last visited, and what `locate` says of it.
  recent_sender: u64,
  pub readonly recent_slot: Size,
  pub readonly capacity: SenderCount,
  pub readonly size: Size,
}

pub fn Senders.new(capacity: SenderCount, seed: u64) -> Senders {
  slots = capacity + capacity.ceil_div(senders_per_spare)
  Senders {
    entries: List.filled(slots, Entry { sender: 0, next: 0, state: 0 }),
    seed,
    recent_sender: 0,
    recent_slot: hashing.place(hashing.mix(0, seed), slots),
    capacity,
    size: 0,
  }
}

// Returns the sender's slot, or else the vacant one that it would take.
pub fn Senders.locate(self, sender: u64) -> Slot { Slot(@search(sender)) }

inline fn Senders.search(self, sender: u64) -> Size {
  var slot = @home_of(sender)
  @prefetch_after(slot)
  while @entries[slot].sender != sender and @entries[slot].state != 0 {
    slot = if slot + 1 == @entries.size { 0 } else { slot + 1 }
  }

  slot
}

// Makes a sender the recent one. A burst of its messages then takes only one search.
pub inline fn Senders.visit(edit self, sender: u64) {
  if sender != @recent_sender {
    @recent_slot = @search(sender)
    @recent_sender = sender
  }
}

// Accepts a number if it's the recent sender's next, and says whether it was. It mustn't be 0.
pub inline fn Senders.count_on(edit self, number: u64) -> Bool {
  if number != @entries[@recent_slot].next { return false }
  @entries[@recent_slot].next = number +% 1
  true
}

// Starts to load the entries that `locate` will most likely read.
pub fn Senders.prefetch(self, sender: u64) {
  home = @home_of(sender)
  @entries.prefetch(home)
  @prefetch_after(home)
}

pub fn Senders.is_vacant(self, slot: Slot) -> Bool { @entries[slot].state == 0 }

// Puts a sender in the vacant slot that `locate` returned for it.
pub fn Senders.add(edit self, slot: Slot, sender: u64, run: Run) {
  require @size < @capacity

  @entries[slot].sender = sender
  @set_run(slot, run)
  @size += 1
}

pub fn Senders.next(self, slot: Slot) -> u64 { @entries[slot].next }

pub fn Senders.set_next(edit self, slot: Slot, next: u64) { @entries[slot].next = next }

// A sender that has stragglers has a track, which holds its run for it.
pub fn Senders.has_track(self, slot: Slot) -> Bool { @entries[slot].state < unbroken_flag }

pub fn Senders.track(self, slot: Slot) -> TrackNumber {
  TrackNumber((@entries[slot].state & value_mask) - 1)
}

pub fn Senders.set_track(edit self, slot: Slot, track: TrackNumber) {
  @entries[slot].state = (@entries[slot].state & forgotten_flag) | (u64(track) + 1)
}

// The run of a sender that has no track.
pub fn Senders.run(self, slot: Slot) -> Run {
  last = @entries[slot].next -% 1
  Run { first: last - ((last -% @entries[slot].state) & value_mask), last }
}

// Sets a sender's run, in place of any track.
pub fn Senders.set_run(edit self, slot: Slot, run: Run) {
  require run.last - run.first <= value_mask

  edit entry = @entries[slot]
  entry.next = run.last +% 1
  entry.state = unbroken_flag | (entry.state & forgotten_flag) | (run.first & value_mask)
}

// Whether any number that was accepted from this sender has been forgotten.
pub fn Senders.has_forgotten(self, slot: Slot) -> Bool {
  (@entries[slot].state & forgotten_flag) != 0
}

pub fn Senders.mark_forgotten(edit self, slot: Slot) { @entries[slot].state |= forgotten_flag }

inline fn Senders.home_of(self, sender: u64) -> Size {
  hashing.place(hashing.mix(sender, @seed), @entries.size)
}

// A search that leaves its first cache line would otherwise wait for memory again.
inline fn Senders.prefetch_after(self, home: Size) {
  @entries.prefetch(home + 3)
  @entries.prefetch(home + 5)
}
