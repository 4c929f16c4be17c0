// What the stragglers and the table of senders remember together, and how a change to one track
// leaves the others alone.

part of stragglers

spec fn has_no_track(senders: Senders, slot: Slot) -> Bool {
  slot >= senders.seats.size or senders.seats[slot].track is none
}

spec fn Stragglers.ledger(self, senders: Senders, at: Int) -> Ledger {
  slot = @track(at).slot
  Ledger {
    ..@written(at),
    next: if slot < senders.seats.size { senders.seats[slot].next } else { 0 },
  }
}

// What's remembered of a sender's number.
pub spec fn Stragglers.standing(self, senders: Senders, slot: Slot, number: u64) -> Standing {
  opaque

  if slot >= senders.seats.size or senders.seats[slot].is_vacant { return :unseen }

  seat = senders.seats[slot]
  if seat.track is some(at) { return @ledger(senders, at).standing(number) }

  standing_by(seat.run, seat.has_forgotten, number)
}

// The same, by the sender's id.
pub spec fn standing_of(
  stragglers: Stragglers,
  senders: Senders,
  sender: u64,
  number: u64,
) -> Standing {
  opaque

  stragglers.standing(senders, slot_of(senders, sender), number)
}

pub spec fn Stragglers.holds(self, senders: Senders, slot: Slot, number: u64) -> Bool {
  if slot >= senders.seats.size { return false }

  at = senders.seats[slot].track else return false
  ledger = @ledger(senders, at)
  any_holds(ledger.shares, number) or ledger.top < number <= ledger.tail_end()
}

// This holds between calls. It's valid, and each track has a straggler.
pub spec fn Stragglers.is_ready(self, senders: Senders) -> Bool {
  @is_valid(senders)
    and every at in 0..Int(@track_count) { @tracks[at].blocks > 0 or @tracks[at].has_tail }
}

pub spec fn Stragglers.is_valid(self, senders: Senders) -> Bool {
  opaque

  @is_consistent()
    and @is_linked(senders)
    and @tail_blocks == @tails(senders).sum()
    and every at in 0..Int(@track_count) { @ledger(senders, at).is_sound(@current) }
}

// The same, apart from a track that's about to end, and whose tail is no longer counted.
spec fn Stragglers.is_valid_but(self, senders: Senders, ending: Int) -> Bool {
  @is_consistent()
    and @is_linked(senders)
    and @tail_blocks == @tails(senders).sum() - @ledger(senders, ending).tail_blocks()
    and every at in 0..Int(@track_count) { at == ending or @ledger(senders, at).is_sound(@current) }
}

// Each track and its sender's slot point to each other.
spec fn Stragglers.is_linked(self, senders: Senders) -> Bool {
  opaque

  @tracks.size == min(senders.capacity, generation_count * @generation_size)
    and (every at in 0..Int(@track_count) { @tracks[at].slot < senders.seats.size })
    and every slot: Slot {
      if slot < senders.seats.size { senders.seats[slot].track == @track_numbers.get(slot) }
    }
}

spec fn Stragglers.tails(self, senders: Senders) -> List<Int> {
  opaque

  claim result.size == @track_count
  claim every at in 0..result.size { result[at] == @ledger(senders, at).tail_blocks() }

  range_list(0, @track_count).map(at => @ledger(senders, at).tail_blocks())
}

pub spec fn Stragglers.blocks(self) -> Int {
  @tail_blocks + @generations.sum(generation => generation.size)
}

// There's no gap between the numbers that the sender is known to have sent.
pub spec fn Stragglers.has_no_gap(self, senders: Senders, slot: Slot) -> Bool {
  opaque

  every low: u64 {
    every high: u64 {
      if @standing(senders, slot, low) is :seen and @standing(senders, slot, high) is :seen {
        every n: u64 {
          if low < n < high { @standing(senders, slot, n) is :seen }
        }
      }
    }
  }
}

pub spec fn Stragglers.has_counted(self, earlier: Stragglers, blocks: Int) -> Bool {
  identical(self, Stragglers { ..earlier, tail_blocks: @tail_blocks })
    and @tail_blocks == earlier.tail_blocks + blocks
}

pub spec fn Stragglers.is_new(self, max_senders: Int) -> Bool {
  @is_consistent()
    and @track_count == 0
    and @tail_blocks == 0
    and @used() == 0
    and @tracks.size == min(max_senders, generation_count * @generation_size)
}

// The number is now seen, no other standing has changed, and that took a block at most.
pub spec fn Stragglers.has_accepted(
  self,
  senders: Senders,
  earlier: Stragglers,
  earlier_senders: Senders,
  slot: Slot,
  number: u64,
) -> Bool {
  @is_ready(senders) and @used() <= earlier.used() + 1 and every other: Slot {
    every n: u64 {
      @standing(senders, other, n)
        == if other == slot and n == number {
          :seen
        } else {
          earlier.standing(earlier_senders, other, n)
        }
    }
  }
}

spec fn Stragglers.knows_the_same(
  self,
  senders: Senders,
  earlier: Stragglers,
  earlier_senders: Senders,
) -> Bool {
  senders.has_same_senders(earlier_senders) and @used() == earlier.used() and every slot: Slot {
    every n: u64 {
      @standing(senders, slot, n) == earlier.standing(earlier_senders, slot, n)
    }
  }
}

// Only one track's ledger has changed, and the count of tail blocks has changed with it.
spec fn Stragglers.has_edited(
  self,
  senders: Senders,
  earlier: Stragglers,
  earlier_senders: Senders,
  at: Int,
) -> Bool {
  @changed_only(earlier, at)
    and senders.changed_only_next(earlier_senders, @track(at).slot)
    and @tail_blocks - earlier.tail_blocks
      == @ledger(senders, at).tail_blocks() - earlier.ledger(earlier_senders, at).tail_blocks()
}

// The number is new, there's room for it, and the track's tail is settled.
spec fn Stragglers.can_add(self, senders: Senders, at: TrackNumber, number: u64) -> Bool {
  ledger = @ledger(senders, at)
  @is_valid(senders)
    and @used() < @generation_size
    and at < @track_count
    and ledger.standing(number) is :unseen
    and ledger.tail_end() == ledger.top
}

spec fn Stragglers.has_added(
  self,
  senders: Senders,
  earlier: Stragglers,
  earlier_senders: Senders,
  at: TrackNumber,
  number: u64,
) -> Bool {
  ledger = @ledger(senders, at)
  @has_edited(senders, earlier, earlier_senders, at)
    and @used() <= earlier.used() + 1
    and ledger.is_sound(@current)
    and ledger.has_accepted(earlier.ledger(earlier_senders, at), number)
    and ledger.tail_end() == ledger.top
}

// The track's sender is left with just its run.
spec fn Stragglers.has_ended(
  self,
  senders: Senders,
  earlier: Stragglers,
  earlier_senders: Senders,
  at: TrackNumber,
) -> Bool {
  track = earlier.track(at)
  @is_valid(senders)
    and senders.has_same_senders(earlier_senders)
    and @used() == earlier.used()
    and at <= @track_count
    and @track_count + 1 == earlier.track_count
    and identical(@tracks, earlier.tracks.with_item_at(at, earlier.track(@track_count)))
    and every slot: Slot {
      every n: u64 {
        @standing(senders, slot, n)
          == if slot == track.slot {
            standing_by(track.run, track.has_forgotten, n)
          } else {
            earlier.standing(earlier_senders, slot, n)
          }
      }
    }
}

proof fn track_is_linked(stragglers: Stragglers, senders: Senders, at: Int) {
  require stragglers.is_consistent(),
    stragglers.is_linked(senders),
    0 <= at < stragglers.track_count

  spec slot = stragglers.tracks[at].slot

  claim slot < senders.seats.size
    and not senders.seats[slot].is_vacant
    and senders.seats[slot].track is some(number)
    and number == at
  claim every n: u64 {
    stragglers.standing(senders, slot, n) == stragglers.ledger(senders, at).standing(n)
  }
}

proof fn slots_are_linked(stragglers: Stragglers, senders: Senders) {
  require stragglers.is_consistent(), stragglers.is_linked(senders)
  claim every slot: Slot {
    if slot < senders.seats.size and senders.seats[slot].track is some(at) {
      at < stragglers.track_count and stragglers.tracks[at].slot == slot
    }
  }
}

proof fn entry_has_track(stragglers: Stragglers, senders: Senders, position: Position, key: Key) {
  require stragglers.is_consistent(), stragglers.is_linked(senders)
  require stragglers.generations[position].blocks.words(key.slot).has(key.block)
  claim key.slot < senders.seats.size
    and senders.seats[key.slot].track is some(at)
    and at < stragglers.track_count
    and stragglers.tracks[at].slot == key.slot
    and every other in 0..Int(stragglers.track_count) {
      other == at or stragglers.tracks[other].slot != key.slot
    }

  unfold stragglers.is_consistent()
  prove stragglers.track_numbers.has(key.slot)
}

proof fn track_is_valid(stragglers: Stragglers, senders: Senders, at: Int) {
  require stragglers.is_valid(senders), 0 <= at < stragglers.track_count

  spec slot = stragglers.tracks[at].slot
  spec ledger = stragglers.ledger(senders, at)

  claim stragglers.is_consistent() and ledger.is_sound(stragglers.current) and ledger.is_absorbed()
  claim slot < senders.seats.size and senders.seats[slot].track is not none
  claim every n: u64 { stragglers.standing(senders, slot, n) == ledger.standing(n) }

  claim stragglers.tracks[at].blocks == blocks_in(ledger.shares)
  claim ledger.tail_blocks() <= stragglers.tail_blocks
  claim if ledger.tail_end() == ledger.top {
    ledger.tail_blocks() == 0 and stragglers.is_valid_but(senders, at)
  }

  unfold stragglers.is_valid(senders)
  track_is_consistent(stragglers, at)
  track_is_linked(stragglers, senders, at)
  prove stragglers.tails(senders)[at] <= stragglers.tails(senders).sum()
}

proof fn slot_is_valid(stragglers: Stragglers, senders: Senders, slot: Slot) {
  require stragglers.is_valid(senders), slot < senders.seats.size
  claim if senders.seats[slot].track is some(at) {
    at < stragglers.track_count and stragglers.written(at).is_absorbed()
  }

  unfold stragglers.is_valid(senders)
}

proof fn editing(
  before: Stragglers,
  old_senders: Senders,
  after: Stragglers,
  senders: Senders,
  at: Int,
) {
  require before.is_valid(old_senders), 0 <= at < before.track_count, after.changed_only(before, at)

  spec slot = before.tracks[at].slot
  spec (was, now) = (before.ledger(old_senders, at), after.ledger(senders, at))
  spec counted = after.tail_blocks - before.tail_blocks + was.tail_blocks()

  require senders.changed_only_next(old_senders, slot)

  claim if counted == now.tail_blocks() and now.is_sound(after.current) { after.is_valid(senders) }
  claim if counted == 0 { after.is_valid_but(senders, at) }
  claim every n: u64 { before.standing(old_senders, slot, n) == was.standing(n) }
  claim every other_slot: Slot {
    every n: u64 {
      after.standing(senders, other_slot, n)
        == if other_slot == slot {
          now.standing(n)
        } else {
          before.standing(old_senders, other_slot, n)
        }
    }
  }

  unfold before.is_valid(old_senders)
  slots_are_linked(before, old_senders)
  track_is_linked(before, old_senders, at)
  prove after.is_linked(senders)
  prove every other in 0..Int(before.track_count) {
    other == at or identical(after.ledger(senders, other), before.ledger(old_senders, other))
  } by {
    track_is_linked(before, old_senders, other)
  }

  prove after.tails(senders) == before.tails(old_senders).with_item_at(at, now.tail_blocks())
}

// A change to a slot that has no track, before or after, leaves every track and other slot alone.
proof fn changing_untracked_slot(
  stragglers: Stragglers,
  old_senders: Senders,
  senders: Senders,
  slot: Slot,
) {
  require stragglers.is_valid(old_senders), senders.capacity == old_senders.capacity
  require slot < senders.seats.size, senders.seats.size == old_senders.seats.size
  require senders.seats == old_senders.seats.with_item_at(slot, senders.seats[slot])
  require has_no_track(old_senders, slot), has_no_track(senders, slot)
  claim stragglers.is_valid(senders)
  claim every other: Slot {
    every n: u64 {
      other == slot
        or stragglers.standing(senders, other, n) == stragglers.standing(old_senders, other, n)
    }
  }

  slots_are_linked(stragglers, old_senders)
  prove every at in 0..Int(stragglers.track_count) {
    identical(stragglers.ledger(senders, at), stragglers.ledger(old_senders, at))
  } by {
    track_is_linked(stragglers, old_senders, at)
  }

  prove stragglers.tails(senders) == stragglers.tails(old_senders)
}

// A sender that has no track, or is new, has one more number in its run.
pub proof fn growing_run(
  stragglers: Stragglers,
  old_senders: Senders,
  senders: Senders,
  slot: Slot,
  number: u64,
) {
  require stragglers.is_ready(old_senders), senders.capacity == old_senders.capacity
  require slot < senders.seats.size, senders.seats.size == old_senders.seats.size

  spec (was, now) = (old_senders.seats[slot], senders.seats[slot])

  require senders.seats == old_senders.seats.with_item_at(slot, now)
  require was.track is none, now.track is none, not now.is_vacant
  require now.has_forgotten == (was.has_forgotten and not was.is_vacant)
  require every n: u64 {
    now.run.has(n) == (n == number or (was.run.has(n) and not was.is_vacant))
  }

  claim stragglers.has_accepted(senders, stragglers, old_senders, slot, number)

  changing_untracked_slot(stragglers, old_senders, senders, slot)
}

// A sender's next number is surely new, and follows one that was seen. Counting on adds it to the
// run or the tail.
pub proof fn counting_on(
  before: Stragglers,
  old_senders: Senders,
  after: Stragglers,
  senders: Senders,
  slot: Slot,
) {
  require before.is_ready(old_senders),
    senders.has_same_senders(old_senders),
    slot < senders.seats.size

  spec seat = old_senders.seats[slot]
  spec begun = Int(seat.track is not none and seat.next % 64 == 0)

  require seat.next != 0, senders.seats == old_senders.seats.with_item_at(slot, seat.counted_on())
  require after.has_counted(before, begun)

  claim before.standing(old_senders, slot, seat.next) is :unseen
  claim before.standing(old_senders, slot, seat.next - 1) is :seen
  claim after.has_accepted(senders, before, old_senders, slot, seat.next)

  slots_are_linked(before, old_senders)
  if seat.track is some(at) {
    track_is_valid(before, old_senders, at)
    stays_consistent(before, after)
    (was, now) = (before.ledger(old_senders, at), after.ledger(senders, at))
    prove was.has_tail and was.standing(seat.next) is :unseen
    prove now.is_sound(after.current) and now.has_accepted(was, seat.next)
    prove now.tail_blocks() == was.tail_blocks() + begun
    editing(before, old_senders, after, senders, at)
  } else {
    growing_run(before, old_senders, senders, slot, seat.next)
  }
}

// A track's run is followed or preceded by a gap, and then a straggler.
pub proof fn track_needs_a_gap(stragglers: Stragglers, senders: Senders, slot: Slot) {
  require stragglers.is_ready(senders)
  claim if stragglers.has_no_gap(senders, slot) { has_no_track(senders, slot) }

  if stragglers.has_no_gap(senders, slot)
      and slot < senders.seats.size
      and senders.seats[slot].track is some(at) {
    slots_are_linked(stragglers, senders)
    track_is_valid(stragglers, senders, at)
    ledger = stragglers.ledger(senders, at)
    ledgers.stragglers_need_a_gap(ledger, stragglers.current)
    prove every position in 0..generation_count { ledger.shares[position].blocks() == 0 } by {
      blocks_need_numbers(stragglers.generations[position], stragglers.tracks[at].owner())
    }
  }
}

pub proof fn room_is_bounded(stragglers: Stragglers, senders: Senders) {
  require stragglers.is_valid(senders), stragglers.used() <= stragglers.generation_size
  claim 0
    <= stragglers.used()
    <= stragglers.blocks()
    <= generation_count * stragglers.generation_size

  unfold stragglers.is_valid(senders)
  unfold stragglers.is_consistent()
  prove every tail in stragglers.tails(senders) { tail >= 0 }
  prove stragglers.tail_blocks >= 0
  prove every position in 0..generation_count {
    0 <= stragglers.generations[position].size <= stragglers.generation_size
  }
}

// With no track, no room is taken.
pub proof fn room_needs_a_gap(stragglers: Stragglers, senders: Senders) {
  require stragglers.is_ready(senders), every slot: Slot { stragglers.has_no_gap(senders, slot) }
  claim stragglers.blocks() == 0

  if stragglers.track_count > 0 {
    track_is_valid(stragglers, senders, 0)
    track_needs_a_gap(stragglers, senders, stragglers.tracks[0].slot)
  }
}

proof fn starting_track(
  before: Stragglers,
  old_senders: Senders,
  after: Stragglers,
  senders: Senders,
  slot: Slot,
) {
  require before.is_valid(old_senders), slot < old_senders.seats.size

  spec (at, seat) = (before.track_count, old_senders.seats[slot])
  spec track = Track(slot, seat.run, seat.has_forgotten)

  require not seat.is_vacant, seat.track is none, after.has_appended(before, track)
  require after.current == before.current, after.tail_blocks == before.tail_blocks
  require senders.has_same_senders(old_senders)
  require senders.seats == old_senders.seats.with_item_at(slot, Seat { ..seat, track: at, next: 0 })

  claim after.is_valid(senders) and after.knows_the_same(senders, before, old_senders)

  adding_track(before, after, track)
  slots_are_linked(before, old_senders)
  ledgers.stragglers_take_blocks(after.shares(at))
  prove every other in 0..Int(at) {
    identical(after.ledger(senders, other), before.ledger(old_senders, other))
  } by {
    track_is_linked(before, old_senders, other)
  }

  prove after.tails(senders) == before.tails(old_senders) + [0]
  prove every n: u64 {
    after.ledger(senders, at).standing(n) == standing_by(seat.run, seat.has_forgotten, n)
  }
}

proof fn ending_track(
  before: Stragglers,
  old_senders: Senders,
  after: Stragglers,
  senders: Senders,
  at: TrackNumber,
) {
  spec (gone, last) = (before.track(at), before.track(after.track_count))

  require before.is_valid_but(old_senders, at), after.has_removed(before, at)
  require after.current == before.current, after.tail_blocks == before.tail_blocks
  require senders.has_same_senders(old_senders)
  require every slot in 0..senders.seats.size {
    (was, now) = (old_senders.seats[slot], senders.seats[slot])
    if slot == gone.slot {
      now.track is none and now.run == gone.run and now.has_forgotten == gone.has_forgotten
    } else {
      now == if slot == last.slot { Seat { ..was, track: at } } else { was }
    }
  }

  claim after.has_ended(senders, before, old_senders, at)

  removing_track(before, after, at)
  slots_are_linked(before, old_senders)
  track_is_linked(before, old_senders, at)
  track_is_linked(before, old_senders, after.track_count)
  prove after.is_linked(senders)
  prove every other in 0..Int(after.track_count) {
    identical(
      after.ledger(senders, other),
      before.ledger(old_senders, if other == at { after.track_count } else { other }),
    )
  } by {
    track_is_linked(before, old_senders, other)
  }

  prove after.tails(senders) == before.tails(old_senders).swap_removed(at)
  prove after.is_valid(senders)
}

// Each track has a sender of its own, and takes at least one block.
proof fn has_room_for_track(stragglers: Stragglers, senders: Senders, slot: Slot) {
  require stragglers.is_ready(senders), stragglers.used() < stragglers.generation_size
  require slot < senders.seats.size,
    not senders.seats[slot].is_vacant,
    senders.seats[slot].track is none
  claim stragglers.track_count < stragglers.tracks.size and not stragglers.track_numbers.has(slot)

  unfold stragglers.is_valid(senders)
  tracks_take_blocks(stragglers, senders)
  slots = stragglers.tracks[..stragglers.track_count].map(track => track.slot) + [slot]
  prove every at in 0..Int(stragglers.track_count) {
    slots[at] < senders.seats.size
      and not senders.seats[slots[at]].is_vacant
      and senders.seats[slots[at]].track is some(number)
      and number == at
  }

  slots_are_counted(senders, slots)
}

proof fn tracks_take_blocks(stragglers: Stragglers, senders: Senders) {
  require stragglers.is_ready(senders)
  claim stragglers.track_count
    <= stragglers.used() + (generation_count - 1) * stragglers.generation_size

  unfold stragglers.is_consistent()
  (a, b, c, d) =
    (stragglers.sizes(0), stragglers.sizes(1), stragglers.sizes(2), stragglers.sizes(3))
  tails = stragglers.tails(senders)
  prove every at in 0..tails.size { a[at] + b[at] + c[at] + d[at] + tails[at] > 0 } by {
    track_is_valid(stragglers, senders, at)
  }

  adding_columns(a, b, c, d, tails)
  prove every position in 0..generation_count {
    stragglers.sizes(position).sum() == stragglers.generations[position].size
      and stragglers.generations[position].size <= stragglers.generation_size
  }
}

proof fn adding_columns(a: [Int], b: [Int], c: [Int], d: [Int], e: [Int]) {
  require a.size == b.size == c.size == d.size == e.size
  require every at in 0..a.size { a[at] + b[at] + c[at] + d[at] + e[at] > 0 }
  claim a.sum() + b.sum() + c.sum() + d.sum() + e.sum() >= a.size

  n = a.size - 1
  if n >= 0 { adding_columns(a[..n], b[..n], c[..n], d[..n], e[..n]) }
}

pub proof fn finding(stragglers: Stragglers, senders: Senders, slot: Slot, sender: u64) {
  require is_slot_for(senders.seats, slot, sender)
  claim slot_of(senders, sender)
    == if senders.seats[slot].is_vacant { senders.seats.size } else { slot }
  claim every n: u64 {
    standing_of(stragglers, senders, sender, n) == stragglers.standing(senders, slot, n)
  }
}

pub proof fn finding_sender(stragglers: Stragglers, senders: Senders, slot: Slot) {
  require slot < senders.seats.size, not senders.seats[slot].is_vacant

  spec sender = senders.seats[slot].sender

  claim every n: u64 {
    standing_of(stragglers, senders, sender, n) == stragglers.standing(senders, slot, n)
  }
}
