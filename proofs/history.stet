// Ties what the detector remembers of each slot to the history of each sender.

part of dedup

spec fn is_truthful(stragglers: Stragglers, senders: Senders, accepted: History) -> Bool {
  opaque

  every sender: u64 {
    every n: u64 {
      standing_of(stragglers, senders, sender, n)
        != if accepted.has((sender, n)) { :unseen } else { :seen }
    }
  }
}

// The messages that are remembered, out of all that there could be.
spec fn all_seen(stragglers: Stragglers, senders: Senders) -> History {
  opaque

  claim every sender: u64 {
    every n: u64 {
      result.has((sender, n)) == (standing_of(stragglers, senders, sender, n) is :seen)
    }
  } by {
    prove all_messages()[Int(sender) * (1 << 64) + n] == (sender, n)
  }

  SpecSet.of(all_messages())
    .filter(((sender, n)) => standing_of(stragglers, senders, sender, n) is :seen)
}

spec fn all_messages() -> List<(u64, u64)> {
  range_list(0, 1 << 128).map(at => (u64.wrap(at / (1 << 64)), u64.wrap(at)))
}

// `Stragglers.has_no_gap`, by the sender's id.
spec fn has_no_gap(stragglers: Stragglers, senders: Senders, sender: u64) -> Bool {
  opaque

  stragglers.has_no_gap(senders, slot_of(senders, sender))
}

// If the sender had no gap, it still has none, and just the same is known of it.
spec fn is_spared(
  before: Stragglers,
  old_senders: Senders,
  after: Stragglers,
  senders: Senders,
  sender: u64,
) -> Bool {
  if not has_no_gap(before, old_senders, sender) { return true }

  has_no_gap(after, senders, sender) and every n: u64 {
    standing_of(after, senders, sender, n) == standing_of(before, old_senders, sender, n)
  }
}

spec fn verdict_for(standing: Standing) -> Verdict {
  match standing {
    :unseen => :new
    :seen => :duplicate
    :unknown => :too_old
  }
}

internal spec fn Detector.verdict(self, sender: u64, number: u64) -> Verdict {
  verdict_for(standing_of(@stragglers, @senders, sender, number))
}

// The table has all the senders that it can hold, and this isn't one of them.
spec fn Detector.is_full_for(self, sender: u64) -> Bool {
  @senders.size == @senders.capacity and slot_of(@senders, sender) == @senders.seats.size
}

spec fn Detector.has_no_gap(self, sender: u64) -> Bool { has_no_gap(@stragglers, @senders, sender) }

spec fn Detector.has_spared(self, earlier: Detector, sender: u64) -> Bool {
  is_spared(earlier.stragglers, earlier.senders, @stragglers, @senders, sender)
}

spec fn Detector.is_made_with(self, options: Options) -> Bool {
  @senders.capacity == options.max_senders
    and @stragglers.generation_size == options.generation_size
    and @schedule.is_for(options.window)
    and @max_leap == options.max_leap
}

// The records in these bytes say just what the detector knows of every message.
internal spec fn Detector.is_saved_in(self, bytes: [u8]) -> Bool {
  records = records_in(bytes)
  every sender: u64 {
    every n: u64 {
      standing_of(@stragglers, @senders, sender, n) == standing_in(records, records.size, sender, n)
    }
  }
}

spec fn Detector.has_same_options(self, earlier: Detector) -> Bool {
  @senders.capacity == earlier.senders.capacity
    and @stragglers.generation_size == earlier.stragglers.generation_size
    and @schedule.period == earlier.schedule.period
    and @max_leap == earlier.max_leap
}

spec fn Detector.has_one_block_left(self) -> Bool {
  @stragglers.used() + 1 == @stragglers.generation_size
}

spec fn Detector.has_forgotten_nothing(self, earlier: Detector) -> Bool {
  every sender: u64 { @has_forgotten_nothing_of(earlier, sender) }
}

spec fn Detector.has_forgotten_nothing_of(self, earlier: Detector, sender: u64) -> Bool {
  every n: u64 {
    if @verdict(sender, n) is :too_old { earlier.verdict(sender, n) is :too_old }
  }
}

// Whatever it would call new, it would have called new before.
spec fn Detector.has_renewed_nothing(self, earlier: Detector) -> Bool {
  every sender: u64 {
    every n: u64 {
      if @verdict(sender, n) is :new { earlier.verdict(sender, n) is :new }
    }
  }
}

spec fn Detector.has_same_answers(self, earlier: Detector) -> Bool {
  (every sender: u64 { @is_full_for(sender) == earlier.is_full_for(sender) })
    and (every sender: u64 { @has_spared(earlier, sender) })
    and every sender: u64 {
      every n: u64 { @verdict(sender, n) == earlier.verdict(sender, n) }
    }
}

// Nothing differs but which sender the table has last looked up.
spec fn Detector.has_same_state(self, other: Detector) -> Bool {
  identical(@stragglers, other.stragglers)
    and @senders.seats == other.senders.seats
    and @schedule == other.schedule
    and @early_rotations == other.early_rotations
}

// A refused message leaves just what the time alone leaves in a twin.
internal fn refusal_only_passes_time(
  edit detector: Detector,
  edit twin: Detector,
  sender: u64,
  number: u64,
  now: MonotonicTime,
) -> ProofOnly<Bool> {
  proved require identical(detector, twin)
  claim result

  if now >= twin.schedule.due { twin.pass_time(now) }
  _ = detector.receive(sender, number, now) catch _ {
    return proof_only(detector.has_same_state(twin))
  }

  proof_only(true)
}

// What `receive` does once time has passed.
spec fn Detector.has_received(
  self,
  earlier: Detector,
  sender: u64,
  number: u64,
  verdict: Verdict,
) -> Bool {
  verdict == earlier.verdict(sender, number)
    and verdict.is_right(earlier.accepted, sender, number)
    and identical(
      @accepted,
      if verdict is :new { earlier.accepted.with_key((sender, number)) } else { earlier.accepted },
    )
    and (@early_rotations != earlier.early_rotations or @has_forgotten_nothing(earlier))
    and (@early_rotations == earlier.early_rotations or earlier.has_one_block_left())
    and @has_renewed_nothing(earlier)
    and @verdict(sender, number) is not :new
    and every other: u64 { other == sender or @has_spared(earlier, other) }
}

// The number is above all that were accepted from a known sender, and isn't just the next of one
// that has no gap.
internal spec fn Detector.has_something_to_skip(self, sender: u64, number: u64) -> Bool {
  (any n: u64 { @accepted.has((sender, n)) })
    and (every n: u64 {
      if @accepted.has((sender, n)) { n < number }
    })
    and not (number > 0 and @accepted.has((sender, number - 1)) and @has_no_gap(sender))
}

// What skipping ahead does once time has passed.
spec fn Detector.has_skipped(self, earlier: Detector, sender: u64, number: u64) -> Bool {
  identical(@accepted, earlier.accepted.with_key((sender, number)))
    and not earlier.accepted.has((sender, number))
    and earlier.verdict(sender, number) is :new
    and (every n: u64 {
      @verdict(sender, n)
        == if n < number { :too_old } else if n == number { :duplicate } else { :new }
    })
    and @has_no_gap(sender)
    and @stragglers.blocks() <= earlier.stragglers.blocks()
    and @early_rotations == earlier.early_rotations
    and @schedule == earlier.schedule
    and @has_renewed_nothing(earlier)
    and (every other: u64 { other == sender or @has_spared(earlier, other) })
    and every other: u64 {
      every n: u64 {
        other == sender or @verdict(other, n) == earlier.verdict(other, n)
      }
    }
}

// Receives a skip, while a twin only lets the time pass and looks the sender up. If there's then
// something to skip, the message is new, and the sender skips ahead.
internal fn skip_beside_twin(
  edit detector: Detector,
  edit twin: Detector,
  sender: u64,
  number: u64,
  now: MonotonicTime,
) -> Verdict? {
  proved require identical(detector, twin)
  claim if twin.has_something_to_skip(sender, number) {
    result == :new and detector.has_skipped(twin, sender, number)
  }

  if now >= twin.schedule.due { twin.pass_time(now) }
  twin.visit(sender)
  detector.receive_skip(sender, number, now) catch _ { return none }
}

// If there's nothing to skip once time has passed, a skip does just what `receive` does to a twin.
internal fn other_skips_are_ordinary(
  edit detector: Detector,
  edit twin: Detector,
  edit waiting: Detector,
  sender: u64,
  number: u64,
  now: MonotonicTime,
) -> ProofOnly<Bool> {
  proved require identical(detector, twin) and identical(detector, waiting)
  claim waiting.has_something_to_skip(sender, number) or result

  if now >= waiting.schedule.due { waiting.pass_time(now) }
  waiting.visit(sender)
  skipped: Verdict? = detector.receive_skip(sender, number, now) catch _ { none }
  received: Verdict? = twin.receive(sender, number, now) catch _ { none }
  proof_only(skipped == received and identical(detector, twin))
}

// The highest number that's remembered is the highest in the history, so leaps are measured from
// it.
proof fn measuring(
  stragglers: Stragglers,
  senders: Senders,
  accepted: History,
  slot: Slot,
  highest: u64,
  max_leap: Leap,
  number: u64,
) {
  require is_truthful(stragglers, senders, accepted)
  require slot < senders.seats.size, not senders.seats[slot].is_vacant
  require stragglers.standing(senders, slot, highest) is :seen
  require every n: u64 {
    if n > highest { stragglers.standing(senders, slot, n) is :unseen }
  }

  spec sender = senders.seats[slot].sender

  claim TooFarAhead { highest, max_leap }.is_right(accepted, max_leap, sender)
  claim is_too_far(accepted, max_leap, sender, number) == (number > highest + max_leap)
}

// Neither a sender's first number nor its next is too far ahead.
proof fn stepping(
  stragglers: Stragglers,
  senders: Senders,
  accepted: History,
  max_leap: Leap,
  number: u64,
) {
  spec (slot, sender) = (Slot(senders.recent_slot), senders.recent_sender)

  require is_truthful(stragglers, senders, accepted)
  require senders.seats[slot].is_vacant
    or (number > 0 and stragglers.standing(senders, slot, number - 1) is :seen)

  claim not is_too_far(accepted, max_leap, sender, number)
}

proof fn rotating(
  before: Stragglers,
  old_senders: Senders,
  after: Stragglers,
  senders: Senders,
  accepted: History,
) {
  require is_truthful(before, old_senders, accepted), before.is_ready(old_senders)
  require senders.has_same_senders(old_senders), after.has_faded(senders, before, old_senders)
  claim is_truthful(after, senders, accepted)
  claim every sender: u64 {
    every n: u64 {
      standing_of(before, old_senders, sender, n).fades_to(standing_of(after, senders, sender, n))
    }
  }

  claim every sender: u64 { is_spared(before, old_senders, after, senders, sender) } by {
    track_needs_a_gap(before, old_senders, slot_of(old_senders, sender))
  }

  same_slots(old_senders, senders)
}

// A new number has been accepted from the recent sender.
proof fn recording(
  before: Stragglers,
  old_senders: Senders,
  after: Stragglers,
  senders: Senders,
  accepted: History,
  number: u64,
) {
  spec (slot, recent) = (Slot(old_senders.recent_slot), old_senders.recent_sender)

  require is_truthful(before, old_senders, accepted),
    before.standing(old_senders, slot, number) is :unseen
  require after.has_accepted(senders, before, old_senders, slot, number)
  require senders.seats.size == old_senders.seats.size, senders.seats[slot].is_held_by(recent)
  require every other in 0..senders.seats.size {
    (was, now) = (old_senders.seats[other], senders.seats[other])
    other == slot or (now.is_vacant == was.is_vacant and now.sender == was.sender)
  }

  claim standing_of(before, old_senders, recent, number) is :unseen
    and not accepted.has((recent, number))
  claim every sender: u64 {
    every n: u64 {
      standing_of(after, senders, sender, n)
        == if sender == recent and n == number {
          :seen
        } else {
          standing_of(before, old_senders, sender, n)
        }
    }
  }

  claim is_truthful(after, senders, accepted.with_key((recent, number)))
  claim every sender: u64 {
    sender == recent or is_spared(before, old_senders, after, senders, sender)
  }

  finding(before, old_senders, slot, recent)
  prove every sender: u64 {
    sender == recent or slot_of(senders, sender) == slot_of(old_senders, sender)
  }
}

// The recent sender has a track just when it has a gap.
proof fn having_a_gap(stragglers: Stragglers, senders: Senders) {
  spec (slot, recent) = (Slot(senders.recent_slot), senders.recent_sender)

  require stragglers.is_ready(senders), not senders.seats[slot].is_vacant

  claim has_no_gap(stragglers, senders, recent) == (senders.seats[slot].track is none)

  track_needs_a_gap(stragglers, senders, slot)
}

// The recent sender has skipped ahead, to a number above all of its others.
proof fn skipping(
  before: Stragglers,
  old_senders: Senders,
  after: Stragglers,
  senders: Senders,
  accepted: History,
  number: u64,
) {
  spec (slot, recent) = (Slot(old_senders.recent_slot), old_senders.recent_sender)

  require is_truthful(before, old_senders, accepted), not old_senders.seats[slot].is_vacant
  require after.has_skipped(senders, before, old_senders, slot, number)
  require every n: u64 {
    if n >= number { before.standing(old_senders, slot, n) is :unseen }
  }

  claim every sender: u64 {
    every n: u64 {
      standing_of(after, senders, sender, n)
        == if sender == recent {
          standing_by(Run.only(number), true, n)
        } else {
          standing_of(before, old_senders, sender, n)
        }
    }
  }

  claim is_truthful(after, senders, accepted.with_key((recent, number)))
  claim has_no_gap(after, senders, recent)
  claim every sender: u64 {
    sender == recent or is_spared(before, old_senders, after, senders, sender)
  }

  finding(before, old_senders, slot, recent)
  same_slots(old_senders, senders)
  having_a_gap(after, senders)
}

internal proof fn remembering(detector: Detector, sender: u64, number: u64) {
  claim if detector.verdict(sender, number) is :duplicate {
    detector.accepted.has((sender, number))
  }
}

// A sender's highest number is never forgotten, so it's in every snapshot.
internal proof fn keeping_highest(detector: Detector, sender: u64, highest: u64) {
  require detector.accepted.has((sender, highest))
  require every n: u64 {
    if detector.accepted.has((sender, n)) { n <= highest }
  }

  claim detector.verdict(sender, highest) is :duplicate

  slot = slot_of(detector.senders, sender)
  prove standing_of(detector.stragglers, detector.senders, sender, highest) is not :unseen
  prove slot < detector.senders.seats.size
  finding_sender(detector.stragglers, detector.senders, slot)
  top = detector.stragglers.highest(detector.senders, slot)
  prove standing_of(detector.stragglers, detector.senders, sender, top) is :seen
}
