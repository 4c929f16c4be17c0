// Why a snapshot has every run and every straggler, and nothing else.

part of stragglers

spec fn Stragglers.id_of(self, senders: Senders, at: Int) -> u64 {
  slot = @track(at).slot
  if slot < senders.seats.size { senders.seats[slot].sender } else { 0 }
}

// The number is a straggler of this generation, whether it's written or in the tail.
spec fn Stragglers.is_waiting(
  self,
  senders: Senders,
  at: Int,
  position: Position,
  number: u64,
) -> Bool {
  opaque

  ledger = @ledger(senders, at)
  @share(at, position).holds(number)
    or (position == @current and ledger.top < number <= ledger.tail_end())
}

// The lowest number that's waiting in the same block, which decides when the block is saved.
spec fn Stragglers.first_waiting(
  self,
  senders: Senders,
  at: Int,
  position: Position,
  number: u64,
) -> u64 {
  opaque

  claim result / 64 == number / 64
  claim if @is_waiting(senders, at, position, number) {
    @is_waiting(senders, at, position, result)
  } by {
    prove range_list(0, 64)[number % 64] == number % 64
  }

  claim every n: u64 {
    if n / 64 == number / 64 and @is_waiting(senders, at, position, n) { result <= n }
  } by {
    prove range_list(0, 64)[n % 64] == n % 64
  }

  start = number / 64 * 64
  offset =
    range_list(0, 64).find_where(i => @is_waiting(senders, at, position, u64.wrap(start + i)))
  u64.wrap(start + (offset else 0))
}

// If the number is waiting, the records have it.
spec fn Stragglers.is_saved(
  self,
  senders: Senders,
  writer: Writer,
  at: Int,
  position: Position,
  number: u64,
) -> Bool {
  not @is_waiting(senders, at, position, number)
    or writer.standing(@id_of(senders, at), number) is :seen
}

spec fn Stragglers.has_saved_generation(
  self,
  senders: Senders,
  writer: Writer,
  position: Position,
) -> Bool {
  every at in 0..Int(@track_count) {
    every n: u64 { @is_saved(senders, writer, at, position, n) }
  }
}

// Apart from stragglers, the records are right about the senders in the slots before `end`. They
// say nothing of any others.
spec fn Stragglers.has_saved_runs(self, senders: Senders, writer: Writer, end: Int) -> Bool {
  every sender: u64 {
    every n: u64 {
      slot = slot_of(senders, sender)
      if slot < end {
        writer.standing(sender, n) == @standing(senders, slot, n) or @holds(senders, slot, n)
      } else {
        writer.standing(sender, n) is :unseen
      }
    }
  }
}

// The later records only add numbers that were really seen.
spec fn Stragglers.has_saved_more(self, senders: Senders, writer: Writer, earlier: Writer) -> Bool {
  every sender: u64 {
    every n: u64 {
      writer.standing(sender, n) == earlier.standing(sender, n)
        or (writer.standing(sender, n) is :seen and standing_of(self, senders, sender, n) is :seen)
    }
  }
}

proof fn waiting(stragglers: Stragglers, senders: Senders, at: Int, position: Position) {
  require stragglers.is_valid(senders), 0 <= at < stragglers.track_count
  claim every n: u64 {
    if stragglers.is_waiting(senders, at, position, n) {
      standing_of(stragglers, senders, stragglers.id_of(senders, at), n) is :seen
    }
  }

  track_is_valid(stragglers, senders, at)
}

proof fn saving_all(stragglers: Stragglers, senders: Senders, with_runs: Writer, writer: Writer) {
  require stragglers.is_valid(senders),
    stragglers.has_saved_runs(senders, with_runs, senders.seats.size)
  require stragglers.has_saved_more(senders, writer, with_runs)
  require every position in 0..generation_count {
    stragglers.has_saved_generation(senders, writer, position)
  }

  claim every sender: u64 {
    every n: u64 {
      writer.standing(sender, n) == standing_of(stragglers, senders, sender, n)
    }
  } by {
    slot = slot_of(senders, sender)
    if stragglers.holds(senders, slot, n) and senders.seats[slot].track is some(at) {
      slots_are_linked(stragglers, senders)
      prove any position in 0..generation_count {
        stragglers.is_waiting(senders, at, position, n)
      } by {
        prove every position in 0..generation_count {
          if stragglers.shares(at)[position].holds(n) {
            stragglers.is_waiting(senders, at, position, n)
          }
        }

        prove stragglers.is_waiting(senders, at, stragglers.current, n)
          or any_holds(stragglers.shares(at), n)
      }

      prove writer.standing(sender, n) is :seen
    }
  }
}
