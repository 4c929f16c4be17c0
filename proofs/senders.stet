// How a slot's bytes stand for its seat, and why a search finds its sender.

part of senders

spec fn is_packed(seat: Seat, entry: Entry, high_bits: HighBits) -> Bool {
  opaque

  state = entry.load_le32(state_at)
  if entry.load_le64(sender_at) != seat.sender or entry.load_le64(next_at) != seat.next {
    return false
  }

  if seat.is_vacant { return state == 0 }
  if seat.track is some(track) { return state == track_flag + track }

  holds_run(state, high_bits, seat.run, seat.has_forgotten)
}

spec fn holds_run(state: u32, high_bits: HighBits, run: Run, has_forgotten: Bool) -> Bool {
  opaque

  0 < state < track_flag
    and ((state & forgotten_flag) != 0) == has_forgotten
    and (u64(state) & short_mask) == (run.first & short_mask)
    and if (state & long_flag) == 0 {
      // Counting on keeps this true, since it never passes a checkpoint.
      run.last - run.first < checkpoint + run.last % checkpoint
    } else {
      (u64(high_bits.load_le32(0)) | (u64(high_bits[4]) << 32)) == run.first >> low_bit_count
    }
}

spec fn home_in(slot_count: Int, seed: u64, sender: u64) -> Int {
  opaque

  claim if 0 < slot_count { 0 <= result < slot_count }

  if 0 < slot_count < 1 << 32 { hashing.place(hashing.mix(sender, seed), slot_count) } else { 0 }
}

// Whether a search from `home` passes `slot` before it gets to `end`.
spec fn is_passed(home: Int, slot: Int, end: Int) -> Bool {
  if home <= end { home <= slot < end } else { home <= slot or slot < end }
}

// No vacant slot would stop a search for the sender before it got to this one.
spec fn is_reachable(seats: [Seat], seed: u64, slot: Int, sender: u64) -> Bool {
  every other, seat in seats {
    if seat.is_vacant {
      not is_passed(home_in(seats.size, seed, sender), other, slot)
    }
  }
}

spec fn is_searchable(seats: [Seat], seed: u64) -> Bool {
  opaque

  every slot, seat in seats {
    if not seat.is_vacant {
      is_slot_for(seats, slot, seat.sender) and is_reachable(seats, seed, slot, seat.sender)
    }
  }
}

proof fn searching(seats: [Seat], seed: u64, sender: u64) {
  require is_searchable(seats, seed)
  claim every slot, seat in seats {
    if seat.is_held_by(sender) {
      is_slot_for(seats, slot, sender) and is_reachable(seats, seed, slot, sender)
    }
  }
}

proof fn stays_searchable(seats: [Seat], seed: u64, slot: Int, seat: Seat) {
  require is_searchable(seats, seed), 0 <= slot < seats.size
  require seat.is_vacant == seats[slot].is_vacant, seat.sender == seats[slot].sender

  about is_searchable(seats.with_item_at(slot, seat), seed)
  claim is_searchable(seats.with_item_at(slot, seat), seed)
}

pub proof fn slots_are_counted(senders: Senders, slots: [Slot]) {
  require slots.all_distinct(slot => Int(slot))
  require every slot in slots {
    slot < senders.seats.size and not senders.seats[slot].is_vacant
  }

  claim slots.size <= senders.size

  taken = range_list(0, senders.seats.size).filter(slot => not senders.seats[slot].is_vacant)
  prove every slot in slots { taken.has(slot) } by {
    prove range_list(0, senders.seats.size)[slot] == slot
  }

  pigeonhole(slots, slot => Int(slot), taken)
}

// The sender's slot, or one past the last if it has none.
pub spec fn slot_of(senders: Senders, sender: u64) -> Slot {
  opaque

  claim if result < senders.seats.size {
    senders.seats[result].is_held_by(sender)
  } else {
    result == senders.seats.size and every seat in senders.seats { not seat.is_held_by(sender) }
  }

  Slot(senders.seats.find_where(seat => seat.is_held_by(sender)) else senders.seats.size)
}

pub proof fn same_slots(old_senders: Senders, senders: Senders) {
  require senders.has_same_senders(old_senders) or senders.seats == old_senders.seats
  claim every sender: u64 { slot_of(senders, sender) == slot_of(old_senders, sender) }
}
