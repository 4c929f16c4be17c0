// The flat table that holds each sender's run.
//
// A sender is in the first slot that was vacant, from the one that its hash picks. There's no index
// in front of the slots, since with many senders it would be a second wait for memory. Senders are
// never removed or moved.

part proofs/senders

import ./hashing
import ./runs { Run }

// The upper limit lets a slot's number fit in 32 bits.
pub type SenderCount = Int where 1 <= it <= 1 << 31

// A sender's place in the table, which stands for the sender everywhere else.
pub type Slot = u32

// Where a sender that has stragglers is in the list of tracks.
pub type TrackNumber = u32 where it < 1 << 31

// There's a spare slot for this many senders, which keeps searches short and makes sure that they
// end.
const senders_per_spare = 5

// A small table has one for each sender, up to this many. It's all in the cache, so its time goes
// on searches of unpredictable length.
const cheap_spares = 4096

// An entry has three fields, kept as bytes because a record would be padded to 24.
//
// - The sender's id.
// - Its next number, which is surely new and is accepted just by counting on, or 0 if there's no
//   such number. Without a track, it's the number after the run.
// - Its state. That's 0 in a vacant slot, or `track_flag` and a track's number, or else `run_flag`,
//   two more flags and the low bits of the run's first number.
type Entry = [u8; 20]

const sender_at = 0
const next_at = 8
const state_at = 16

const track_flag: u32 = 1 << 31
const run_flag: u32 = 1 << 30
const forgotten_flag: u32 = 1 << 29
const long_flag: u32 = 1 << 28

// The low bits of a run's first number are enough to find it from the last, if the run is shorter
// than they can count. A long run keeps the rest too.
const low_bit_count = 28
const short_mask: u64 = (1 << low_bit_count) - 1

// The other 36 bits of a long run's first number, with the lowest byte first.
type HighBits = [u8; 5]

// A run is stored again at each multiple of this, before counting on could outgrow its low bits.
pub const checkpoint: u64 = 1 << (low_bit_count - 1)

// What a slot holds, unpacked for proofs. Its run and its mark mean nothing while it has a track.
pub data Seat {
  is_vacant: Bool = true,
  sender: u64 = 0,
  next: u64 = 0,
  track: TrackNumber? = none,
  run: Run = Run { first: 0, last: 0 },
  has_forgotten: Bool = false,
}

pub type Senders {
  entries: List<Entry>,
  // The further bits of each long run. They're kept apart, since few senders ever need them.
  long_runs: List<HighBits>,
  seed: u64,
  // The sender that was last visited, and what `locate` says of it.
  pub readonly recent_sender: u64,
  pub readonly recent_slot: Size,
  pub readonly capacity: SenderCount,
  pub readonly size: Size,
  pub readonly seats: ProofOnly<List<Seat>>,
}
  claim @seats.size == @entries.size == @long_runs.size and @capacity < @seats.size < 1 << 32
  claim every slot, seat in @seats { is_packed(seat, @entries[slot], @long_runs[slot]) }
  claim every seat in @seats { seat.is_consistent() }
  claim @size == @seats.count(seat => not seat.is_vacant) and @size <= @capacity
  claim is_searchable(@seats, @seed)
  claim is_slot_for(@seats, @recent_slot, @recent_sender)
  claim is_reachable(@seats, @seed, @recent_slot, @recent_sender)

pub spec fn Seat.is_consistent(self) -> Bool {
  if @is_vacant { return @next == 0 and @track is none }

  @track is not none or (@run.first <= @run.last and @next == @run.last +% 1)
}

// The seat once its next number has been accepted.
pub spec fn Seat.counted_on(self) -> Seat {
  Seat {
    ..self,
    next: @next +% 1,
    run: if @track is none { Run { ..@run, last: @next } } else { @run },
  }
}

pub spec fn Seat.is_held_by(self, sender: u64) -> Bool { not @is_vacant and @sender == sender }

// The slot is the sender's or else vacant, and the sender is in no other.
pub spec fn is_slot_for(seats: [Seat], slot: Int, sender: u64) -> Bool {
  0 <= slot < seats.size
    and (seats[slot].is_vacant or seats[slot].sender == sender)
    and every other, seat in seats { other == slot or not seat.is_held_by(sender) }
}

// Nothing has changed but one slot's next number.
pub spec fn Senders.changed_only_next(self, earlier: Senders, slot: Slot) -> Bool {
  @has_same_senders(earlier)
    and slot < @seats.size
    and @seats
      == earlier.seats.with_item_at(slot, Seat { ..earlier.seats[slot], next: @seats[slot].next })
}

// The same senders are in the same slots, and the same one is recent.
pub spec fn Senders.has_same_senders(self, earlier: Senders) -> Bool {
  @size == earlier.size
    and @capacity == earlier.capacity
    and @recent_sender == earlier.recent_sender
    and @recent_slot == earlier.recent_slot
    and @seats.size == earlier.seats.size
    and every slot in 0..@seats.size {
      @seats[slot].is_vacant == earlier.seats[slot].is_vacant
        and @seats[slot].sender == earlier.seats[slot].sender
    }
}

pub fn Senders.new(capacity: SenderCount, seed: u64) -> Senders {
  claim result.capacity == capacity and every seat in result.seats { seat.is_vacant }

  slots = capacity + max(capacity.ceil_div(senders_per_spare), min(capacity, cheap_spares))
  Senders {
    entries: List.filled(slots, [u8(0); 20]),
    long_runs: List.filled(slots, [u8(0); 5]),
    seed,
    recent_sender: 0,
    recent_slot: hashing.place(hashing.mix(0, seed), slots),
    capacity,
    size: 0,
    seats: proof_only(range_list(0, slots).map(_ => Seat {})),
  }
}

// Returns the sender's slot, or else the vacant one that it would take.
pub fn Senders.locate(self, sender: u64) -> Slot {
  claim is_slot_for(@seats, result, sender)

  Slot(@search(sender))
}

// Makes a sender the recent one. A burst of its messages then takes only one search.
pub inline fn Senders.visit(edit self, sender: u64) {
  claim @recent_sender == sender and @seats == old @seats

  if sender != @recent_sender {
    @recent_slot = @search(sender)
    @recent_sender = sender
  }
}

// Accepts a number if it's the recent sender's next, and says whether it was.
pub inline fn Senders.count_on(edit self, number: u64) -> Bool {
  require number % checkpoint != 0
  spec seat = (old @seats)[old @recent_slot]

  claim result == (number == seat.next) and @has_same_senders(old self)
  claim if result {
    @seats == (old @seats).with_item_at(@recent_slot, seat.counted_on())
  } else {
    identical(self, old self)
  }

  if number != @entries[@recent_slot].load_le64(next_at) { return false }
  @entries[@recent_slot].store_le64(next_at, number +% 1)
  prove is_packed(seat.counted_on(), @entries[@recent_slot], @long_runs[@recent_slot])
  @seats = proof_only(@seats.with_item_at(@recent_slot, seat.counted_on()))
  true
}

// Starts to load the entries that `locate` will most likely read.
pub fn Senders.prefetch(self, sender: u64) {
  home = @home_of(sender)
  @entries.prefetch(home)
  @prefetch_after(home)
}

pub fn Senders.slot_count(self) -> Slot {
  claim result == @seats.size

  Slot(@entries.size)
}

pub fn Senders.sender(self, slot: Slot) -> u64 {
  proved require slot < @seats.size
  claim result == @seats[slot].sender

  @entries[slot].load_le64(sender_at)
}

pub fn Senders.is_vacant(self, slot: Slot) -> Bool {
  proved require slot < @seats.size
  claim result == @seats[slot].is_vacant

  @state(slot) == 0
}

// Puts a sender in the vacant slot that `visit` found for it.
pub fn Senders.add(edit self, slot: Slot, sender: u64, run: Run) {
  require @size < @capacity, run.first <= run.last
  proved require slot == @recent_slot and sender == @recent_sender and @seats[slot].is_vacant
  spec seat = Seat { is_vacant: false, sender, next: run.last +% 1, run }

  claim @seats == (old @seats).with_item_at(slot, seat)

  @entries[slot].store_le64(sender_at, sender)
  pack(run, false, edit @entries[slot], edit @long_runs[slot])
  @size += 1
  @seats = proof_only(@seats.with_item_at(slot, seat))
}

// The number before a sender's next. It's the end of its run, or of its tail if it has one.
pub fn Senders.last(self, slot: Slot) -> u64 {
  proved require slot < @seats.size
  claim result == @seats[slot].next -% 1

  @entries[slot].load_le64(next_at) -% 1
}

pub fn Senders.set_next(edit self, slot: Slot, next: u64) {
  proved require slot < @seats.size and @seats[slot].track is not none
  claim @has_same_senders(old self)
  claim @seats == (old @seats).with_item_at(slot, Seat { ..(old @seats)[slot], next })

  @entries[slot].store_le64(next_at, next)
  @seats = proof_only(@seats.with_item_at(slot, Seat { ..@seats[slot], next }))
}

// A sender that has stragglers has a track, which holds its run for it.
pub fn Senders.has_track(self, slot: Slot) -> Bool {
  proved require slot < @seats.size
  claim result == (@seats[slot].track is not none)

  @state(slot) >= track_flag
}

pub fn Senders.track(self, slot: Slot) -> TrackNumber {
  proved require slot < @seats.size and @seats[slot].track is not none
  claim @seats[slot].track == result

  @state(slot) - track_flag
}

pub fn Senders.set_track(edit self, slot: Slot, track: TrackNumber) {
  proved require slot < @seats.size and not @seats[slot].is_vacant
  claim @has_same_senders(old self)
  claim @seats == (old @seats).with_item_at(slot, Seat { ..(old @seats)[slot], track })

  @entries[slot].store_le32(state_at, track_flag | track)
  @seats = proof_only(@seats.with_item_at(slot, Seat { ..@seats[slot], track }))
}

// The run of a sender that has no track.
pub fn Senders.run(self, slot: Slot) -> Run {
  proved require slot < @seats.size and not @seats[slot].is_vacant and @seats[slot].track is none
  claim result == @seats[slot].run

  last = @last(slot)
  low = u64(@state(slot)) & short_mask
  if (@state(slot) & long_flag) == 0 {
    return Run { first: last - ((last -% low) & short_mask), last }
  }

  high = u64(@long_runs[slot].load_le32(0)) | (u64(@long_runs[slot][4]) << 32)
  Run { first: low | (high << low_bit_count), last }
}

// Whether any number that was accepted from a sender that has no track has been forgotten.
pub fn Senders.has_forgotten(self, slot: Slot) -> Bool {
  proved require slot < @seats.size and not @seats[slot].is_vacant and @seats[slot].track is none
  claim result == @seats[slot].has_forgotten

  (@state(slot) & forgotten_flag) != 0
}

// Sets a sender's run, in place of any track.
pub fn Senders.set_run(edit self, slot: Slot, run: Run, has_forgotten: Bool) {
  require run.first <= run.last
  proved require slot < @seats.size and not @seats[slot].is_vacant
  spec seat = Seat { ..(old @seats)[slot], next: run.last +% 1, track: none, run, has_forgotten }

  claim @has_same_senders(old self)
  claim @seats == (old @seats).with_item_at(slot, seat)

  pack(run, has_forgotten, edit @entries[slot], edit @long_runs[slot])
  @seats = proof_only(@seats.with_item_at(slot, seat))
}

inline fn pack(run: Run, has_forgotten: Bool, edit entry: Entry, edit high_bits: HighBits) {
  require run.first <= run.last
  claim holds_run(entry.load_le32(state_at), high_bits, run, has_forgotten)
  claim entry.load_le64(next_at) == run.last +% 1
  claim entry.load_le64(sender_at) == (old entry).load_le64(sender_at)

  var state = run_flag | u32(run.first & short_mask)
  if has_forgotten { state |= forgotten_flag }
  if run.last - run.first >= checkpoint {
    state |= long_flag
    high = run.first >> low_bit_count
    high_bits.store_le32(0, u32.wrap(high))
    high_bits[4] = u8(high >> 32)
  }

  entry.store_le32(state_at, state)
  entry.store_le64(next_at, run.last +% 1)
}

fn Senders.state(self, slot: Size) -> u32 { @entries[slot].load_le32(state_at) }

inline fn Senders.search(self, sender: u64) -> Size {
  claim is_slot_for(@seats, result, sender) and is_reachable(@seats, @seed, result, sender)

  spec vacant = @seats.find_where(seat => seat.is_vacant) else 0
  prove @seats[vacant].is_vacant
  var slot = @home_of(sender)
  spec home = home_in(@seats.size, @seed, sender)
  proof searching(@seats, @seed, sender)
  @prefetch_after(slot)
  while @entries[slot].load_le64(sender_at) != sender and @state(slot) != 0 {
    decreases if slot <= vacant { vacant - slot } else { vacant - slot + @seats.size }
    invariant slot < @seats.size and is_reachable(@seats, @seed, slot, sender)
    invariant every other, seat in @seats {
      if seat.is_held_by(sender) { not is_passed(home, other, slot) }
    }

    prove not @seats[slot].is_vacant and @seats[slot].sender != sender
    slot += 1
    if slot == @entries.size { slot = 0 }
  }

  prove @seats[slot].is_vacant or @seats[slot].sender == sender
  slot
}

inline fn Senders.home_of(self, sender: u64) -> Size {
  hashing.place(hashing.mix(sender, @seed), @entries.size)
}

// A search that leaves its first cache line would otherwise wait for memory again.
inline fn Senders.prefetch_after(self, home: Size) {
  @entries.prefetch(home + 3)
  @entries.prefetch(home + 6)
}
