// What holds while records are put back, and what each one adds.

part of stragglers

// It's fit for any call, and no sender has a tail or a row yet.
pub spec fn Stragglers.is_restoring(self, senders: Senders) -> Bool {
  @is_ready(senders) and @used() < @generation_size and @is_all_tabled()
}

// The same, apart from one track that may have no straggler yet.
spec fn Stragglers.is_restoring_but(self, senders: Senders, empty: Int) -> Bool {
  @is_valid(senders)
    and @used() < @generation_size
    and @is_all_tabled()
    and 0 <= empty < @track_count
    and every at in 0..Int(@track_count) { at == empty or @tracks[at].blocks > 0 }
}

spec fn Stragglers.is_all_tabled(self) -> Bool {
  @tail_blocks == 0
    and @has_no_tails()
    and every at in 0..Int(@track_count) { @tracks[at].row == no_row }
}

pub spec fn Stragglers.size_at(self, age: Age) -> Int { @generations[@position_of(age)].size }

pub spec fn Stragglers.has_room_for(self, senders: Senders, record: Record) -> Bool {
  match record {
    :run(_) => senders.size < senders.capacity
    :block(saved) => @size_at(saved.age) + Int(saved.age == 0) < @generation_size
  }
}

spec fn Stragglers.can_straggle(self, senders: Senders, slot: Slot, number: u64) -> Bool {
  if slot >= senders.seats.size { return false }

  seat = senders.seats[slot]
  if seat.track is some(at) { return @written(at).can_straggle(number) }

  number + 1 < seat.run.first or seat.run.last + 1 < number
}

// It knows what the record says, which took no more than the record's room.
pub spec fn Stragglers.has_restored(
  self,
  senders: Senders,
  earlier: Stragglers,
  earlier_senders: Senders,
  record: Record,
) -> Bool {
  @is_restoring(senders)
    and senders.size == earlier_senders.size + Int(record is :run(_))
    and (every age in 0..generation_count {
      @size_at(age) <= earlier.size_at(age) + Int(record.is_block_of(age))
    })
    and every sender: u64 {
      every n: u64 {
        standing_of(self, senders, sender, n)
          == record.standing(standing_of(earlier, earlier_senders, sender, n), sender, n)
      }
    }
}

pub proof fn starting_empty(stragglers: Stragglers, senders: Senders) {
  require stragglers.is_new(senders.capacity), every seat in senders.seats { seat.is_vacant }
  claim stragglers.is_restoring(senders) and senders.size == 0
  claim every age in 0..generation_count { stragglers.size_at(age) == 0 }
  claim every sender: u64 {
    every n: u64 { standing_of(stragglers, senders, sender, n) is :unseen }
  }
}

// A sender has taken a vacant slot, with its saved run.
proof fn seating(
  stragglers: Stragglers,
  old_senders: Senders,
  senders: Senders,
  slot: Slot,
  saved: SavedRun,
) {
  require stragglers.is_valid(old_senders), senders.capacity == old_senders.capacity
  require is_slot_for(old_senders.seats, slot, saved.sender), old_senders.seats[slot].is_vacant
  require senders.seats.size == old_senders.seats.size

  spec seat = senders.seats[slot]

  require senders.seats == old_senders.seats.with_item_at(slot, seat)
  require seat.is_held_by(saved.sender), seat.track is none
  require seat.run == saved.run, seat.has_forgotten == saved.has_forgotten

  claim stragglers.is_valid(senders)
  claim every sender: u64 {
    every n: u64 {
      standing_of(stragglers, senders, sender, n)
        == Record.run(saved).standing(standing_of(stragglers, old_senders, sender, n), sender, n)
    }
  }

  changing_untracked_slot(stragglers, old_senders, senders, slot)
}
