// Recognizes redelivered messages, in a fixed amount of memory.
//
// Each sender has one unbroken run of accepted numbers. A number that doesn't touch the run is a
// straggler, and waits in one of four generations until the gap closes or its generation is
// cleared.

pub module

part proofs/history

import ./blocks
import ./proofs/ledgers { Standing, standing_by }
import ./runs { Run, offset_of }
import ./schedule { Schedule }
import ./senders { Senders, Slot, checkpoint, same_slots, slot_of }
import ./snapshot { Counts, Header, Record, Writer, records_in, standing_in }
import ./stragglers {
  Stragglers, counting_on, finding, finding_sender, generation_count, growing_run, room_is_bounded,
  room_needs_a_gap, standing_of, starting_empty, track_needs_a_gap,
}

pub type BlockCount = blocks.BlockCount

pub type Window = schedule.Window

pub type SenderCount = senders.SenderCount

pub type Leap = u64 where it >= 1

pub type Verdict =
  | new        // It was never accepted before.
  | duplicate  // It was certainly accepted before.
  | too_old    // It may have been accepted, and then forgotten.

pub data Options {
  // How many different senders there can be in the detector's whole life.
  max_senders: SenderCount,
  // How long a gap is kept open for a late message. It may stay open for a third longer.
  window: Window,
  // How many blocks of stragglers each generation holds. A block is up to 64 neighboring numbers
  // from one sender.
  generation_size: BlockCount = 4096,
  // No answer depends on this. Make it random if senders, or a snapshot's forger, could pick ids or
  // numbers that collide on purpose, to slow the detector down.
  seed: u64 = 0,
  // How far a number may be above the highest accepted from its sender. No number can be further
  // than the default, so that's no limit. After a restore it counts from the saved highest, so it
  // has to cover all the numbers that can be used between a save and a crash, and in the outage.
  max_leap: Leap = u64.max_value(),
}

// The message's sender is unknown, and there's no room for another. The message wasn't accepted.
pub data TooManySenders { max_senders: Int }

TooManySenders is Shown {
  fn text(self) -> Text {
    "no room for another sender, since max_senders is {@max_senders}"
  }
}

// The message's number is more than `max_leap` above `highest`, which is the highest accepted from
// its sender. The message wasn't accepted.
pub data TooFarAhead { highest: u64, max_leap: Leap }

TooFarAhead is Shown {
  fn text(self) -> Text {
    "too far ahead of its sender's highest number, {@highest}, since max_leap is {@max_leap}"
  }
}

// The bytes aren't a whole, unchanged snapshot in this version of the format.
pub data DamagedSnapshot {}

DamagedSnapshot is Shown {
  fn text(self) -> Text {
    "the snapshot is damaged, or is in another version of the format"
  }
}

// The options leave too little room for all that's in a snapshot. These would fit. Each is the one
// that was given if that was enough, and otherwise the least that would do.
pub data DoesNotFit { max_senders: SenderCount, generation_size: BlockCount }

DoesNotFit is Shown {
  fn text(self) -> Text {
    sizes = "max_senders of {@max_senders} and generation_size of {@generation_size}"
    "too little room for the snapshot, but it would fit with {sizes}"
  }
}

// No detector lives long enough to count this many, and a forged count that's any lower can't
// overflow either.
const impossible_rotations = 1 << 62

// It's unique because a copy would accept the same message a second time.
pub unique type Detector {
  senders: Senders,
  stragglers: Stragglers,
  schedule: Schedule,
  internal readonly max_leap: Leap,
  // How often a generation filled up, so that the oldest was cleared before its time.
  pub readonly early_rotations: Int,
  // For proofs: the sender and number of every message that was ever received as new, or that was a
  // duplicate when the detector was restored.
  internal readonly accepted: ProofOnly<History>,
}
  // It's never wrong about what it has accepted, though it may no longer know.
  claim is_truthful(@stragglers, @senders, @accepted)
  // Its counts are exact, and the current generation always has room for another block.
  claim @stragglers.is_ready(@senders) and @stragglers.used() < @stragglers.generation_size
  // Nothing is ever struck from the history.
  claim every pub method { @accepted.has_all(old @accepted) }
  // It keeps the limits and the window that it was made with.
  claim every pub method { @has_same_options(old self) }

internal type History = SpecSet<(u64, u64)>

// The package's promises. So a number that's higher than all of its sender's is never too old.
spec fn Verdict.is_right(self, accepted: History, sender: u64, number: u64) -> Bool {
  match self {
    :new => not accepted.has((sender, number))
    :duplicate => accepted.has((sender, number))
    :too_old => any higher: u64 { higher > number and accepted.has((sender, higher)) }
  }
}

// Something was accepted from the sender, and the number is more than `max_leap` above all of it.
spec fn is_too_far(accepted: History, max_leap: Leap, sender: u64, number: u64) -> Bool {
  opaque

  (any n: u64 { accepted.has((sender, n)) }) and every n: u64 {
    if accepted.has((sender, n)) { number > n + max_leap }
  }
}

spec fn TooFarAhead.is_right(self, accepted: History, max_leap: Leap, sender: u64) -> Bool {
  @max_leap == max_leap and accepted.has((sender, @highest)) and every n: u64 {
    if accepted.has((sender, n)) { n <= @highest }
  }
}

// There's room for every record, and for one more block in the current generation.
spec fn fits(records: [Record], max_senders: Int, generation_size: Int) -> Bool {
  records.count(record => record is :run(_)) <= max_senders and every age in 0..generation_count {
    records.count(record => record.is_block_of(age)) + Int(age == 0) <= generation_size
  }
}

// The given options don't fit, and these do. Neither is lowered, or raised further than it must be.
spec fn DoesNotFit.is_right(self, records: [Record], given: Options) -> Bool {
  not fits(records, given.max_senders, given.generation_size)
    and fits(records, @max_senders, @generation_size)
    and @max_senders >= given.max_senders
    and @generation_size >= given.generation_size
    and (@max_senders == given.max_senders or not fits(records, @max_senders - 1, @generation_size))
    and (@generation_size == given.generation_size
      or not fits(records, @max_senders, @generation_size - 1))
}

// Allocates all the memory that the detector will ever use.
pub fn Detector.new(options: Options) -> Detector {
  claim result.accepted.is_empty() and result.is_made_with(options)

  senders = Senders(options.max_senders, options.seed)
  stragglers = Stragglers(options.generation_size, options.max_senders, options.seed)
  Detector {
    senders,
    stragglers,
    schedule: Schedule(options.window),
    max_leap: options.max_leap,
    early_rotations: 0,
    accepted: proof_only(SpecSet<(u64, u64)>()),
  }
}

// Makes a detector that knows all that a saved one did, as if no time had passed from the save
// until `now`. The options needn't be the old ones, so long as everything fits.
pub fn Detector.restore(bytes: [u8], options: Options, now: MonotonicTime) -> Detector
    fails DamagedSnapshot | DoesNotFit {
  spec records = records_in(bytes)

  claim never panics
  claim terminates
  claim if not snapshot.is_whole(bytes) { fails DamagedSnapshot(_) }
  claim if succeeds { result.is_made_with(options) and result.is_saved_in(bytes) }
  claim if fails DoesNotFit(offer) { offer.is_right(records, options) }

  // Its history begins with the messages that it calls duplicates.
  claim if succeeds {
    every sender: u64 {
      every n: u64 {
        result.accepted.has((sender, n)) == (result.verdict(sender, n) is :duplicate)
      }
    }
  }

  if not snapshot.is_whole(bytes) { fail DamagedSnapshot {} }
  header = snapshot.header_of(bytes)
  if not 0 <= header.early_rotations < impossible_rotations { fail DamagedSnapshot {} }

  check_fit(snapshot.count_records(bytes), options)

  var senders = Senders(options.max_senders, options.seed)
  var stragglers = Stragglers(options.generation_size, options.max_senders, options.seed)
  proof starting_empty(stragglers, senders)
  for index in 0..snapshot.record_count(bytes) {
    // The records so far have left a sound detector, and have taken no more than their own room.
    invariant stragglers.is_restoring(senders)
    invariant senders.size == records[..index].count(record => record is :run(_))
    invariant every age in 0..generation_count {
      stragglers.size_at(age) <= records[..index].count(record => record.is_block_of(age))
    }

    invariant every sender: u64 {
      every n: u64 {
        standing_of(stragglers, senders, sender, n) == standing_in(records, index, sender, n)
      }
    }

    proof snapshot.counting(records, index)
    if not stragglers.restore(edit senders, snapshot.record_at(bytes, index)) {
      fail DamagedSnapshot {}
    }
  }

  spec seen = all_seen(stragglers, senders)
  Detector {
    senders,
    stragglers,
    schedule: Schedule.resume(header.schedule, options.window, now),
    max_leap: options.max_leap,
    early_rotations: header.early_rotations,
    accepted: proof_only(seen),
  }
}

// If the given sizes are too small for the records, fails with ones that aren't. The current
// generation needs room for one more block.
fn check_fit(counts: Counts, given: Options) fails DamagedSnapshot | DoesNotFit {
  [current, second, third, oldest] = counts.blocks
  least_size = max(max(current + 1, second), max(third, oldest))
  if counts.runs <= given.max_senders and least_size <= given.generation_size { return }

  // No detector could have saved more than the largest options hold.
  max_senders = SenderCount.of(max(counts.runs, given.max_senders)) else fail DamagedSnapshot {}
  generation_size = BlockCount.of(max(least_size, given.generation_size))
    else fail DamagedSnapshot {}
  fail DoesNotFit { max_senders, generation_size }
}

pub fn Detector.sender_count(self) -> Size { @senders.size }

// How many blocks of stragglers are held, in all the generations.
pub fn Detector.straggler_blocks(self) -> Int {
  claim result == @stragglers.blocks()

  // Stragglers only take room while some sender has a gap.
  claim if every slot: Slot { @stragglers.has_no_gap(@senders, slot) } { result == 0 } by {
    room_needs_a_gap(@stragglers, @senders)
  }

  @stragglers.block_count()
}

// Judges a message, and accepts it if it's new. `now` only decides when stragglers are forgotten,
// so a wrong time can't make a message new twice.
pub inline fn Detector.receive(edit self, sender: u64, number: u64, now: MonotonicTime) -> Verdict
    fails TooManySenders | TooFarAhead {
  claim never allocates
  claim never panics except [counter_is_full]
  claim terminates
  claim if succeeds { result.is_right(old @accepted, sender, number) }
  claim @accepted
    == if succeeds and result is :new {
      (old @accepted).with_key((sender, number))
    } else {
      old @accepted
    }

  claim (fails TooManySenders(_)) == (old self).is_full_for(sender)
  claim (fails TooFarAhead(_)) == is_too_far(old @accepted, @max_leap, sender, number)
  claim if fails TooFarAhead(refusal) { refusal.is_right(@accepted, @max_leap, sender) }

  // That a refusal does nothing but pass time is `refusal_only_passes_time`, in proofs/history.

  // A caller may handle a message that's too old in some other way, so it must never become new.
  claim @has_renewed_nothing(old self)
  claim if succeeds and result is :new { (old self).verdict(sender, number) is :new }
  claim if succeeds { @verdict(sender, number) is not :new }

  // Unless a generation is cleared, it answers as `peek` would have, and forgets nothing.
  claim if succeeds and now < old @schedule.due { result == (old self).verdict(sender, number) }
  claim if now < old @schedule.due and @early_rotations == old @early_rotations {
    @has_forgotten_nothing(old self)
  }

  // Neither time nor other senders' messages take anything from a sender that has no gap.
  claim every other: u64 { other == sender or @has_spared(old self, other) }
  claim if succeeds and (old self).has_no_gap(sender) {
    result == (old self).verdict(sender, number)
  }

  claim if (old self).has_no_gap(sender) and @early_rotations == old @early_rotations {
    @has_forgotten_nothing_of(old self, sender)
  }

  // A generation is only cleared early if this message could take the current one's last block.
  claim @early_rotations == old @early_rotations or (old self).has_one_block_left()

  if now >= @schedule.due { @pass_time(now) }
  @visit(sender)
  @receive_recent(sender, number, now)
}

// Receives a message that its sender has marked as the first after a jump. It's new however far
// ahead it is, and all of the sender's lower numbers are too old from then on. So it's trusted: a
// stray that's received this way shuts its sender out at once.
//
// It's just an ordinary receive for an unknown sender, a number that isn't above its sender's
// highest, or the next number of a sender that has no stragglers.
pub fn Detector.receive_skip(edit self, sender: u64, number: u64, now: MonotonicTime) -> Verdict
    fails TooManySenders {
  claim never allocates
  claim never panics except [counter_is_full]
  claim terminates
  claim if succeeds { result.is_right(old @accepted, sender, number) }
  claim @accepted
    == if succeeds and result is :new {
      (old @accepted).with_key((sender, number))
    } else {
      old @accepted
    }

  claim fails == (old self).is_full_for(sender)
  claim @has_renewed_nothing(old self)
  claim if succeeds and result is :new { (old self).verdict(sender, number) is :new }
  claim if succeeds { @verdict(sender, number) is not :new }
  claim every other: u64 { other == sender or @has_spared(old self, other) }

  // The rest is `skip_beside_twin` and `other_skips_are_ordinary`, in proofs/history.

  if now >= @schedule.due { @pass_time(now) }
  @visit(sender)
  if @skip_ahead(number) { return :new }

  @receive_recent(sender, number, now) catch TooFarAhead(_) {
    panic("a number with nothing to skip is a leap of 1 at most")
  }
}

// Judges a message without accepting it, and without letting any time pass.
pub fn Detector.peek(self, sender: u64, number: u64) -> Verdict fails TooManySenders | TooFarAhead {
  claim never allocates
  claim never panics
  claim terminates
  claim if succeeds {
    result.is_right(@accepted, sender, number) and result == @verdict(sender, number)
  }

  claim (fails TooManySenders(_)) == @is_full_for(sender)
  claim (fails TooFarAhead(_)) == is_too_far(@accepted, @max_leap, sender, number)
  claim if fails TooFarAhead(refusal) { refusal.is_right(@accepted, @max_leap, sender) }

  slot = @senders.locate(sender)
  proof finding(@stragglers, @senders, slot, sender)
  if @senders.is_vacant(slot) {
    @check_room()
    return :new
  }

  @judge(slot, number)
}

// A hint that a message from this sender is coming, which changes no answer. With more senders than
// fit in the processor's cache, call it about 8 messages ahead, or 32 if they come in bursts.
pub fn Detector.prefetch(self, sender: u64) { @senders.prefetch(sender) }

// Returns a snapshot of all that the detector knows, for `Detector.restore`. No time passes, and
// `now` only says how long is left until each rotation.
pub fn Detector.save(self, now: MonotonicTime) -> List<u8> {
  claim never panics
  claim terminates
  claim snapshot.is_whole(result) and @is_saved_in(result)

  header = Header { schedule: @schedule.pause(now), early_rotations: @early_rotations }
  proof room_is_bounded(@stragglers, @senders)
  var writer = Writer(header, @sender_count() + @straggler_blocks())
  @stragglers.save(@senders, edit writer)
  writer.finish()
}

fn Detector.check_room(self) {
  if @senders.size == @senders.capacity { fail TooManySenders { max_senders: @senders.capacity } }
}

fn Detector.pass_time(edit self, now: MonotonicTime) {
  claim @accepted == old @accepted and @senders.has_same_senders(old @senders)
  claim every sender: u64 { @is_full_for(sender) == (old self).is_full_for(sender) }
  claim @has_renewed_nothing(old self) and @stragglers.used() <= (old @stragglers).used()
  claim every sender: u64 { @has_spared(old self, sender) }

  proof room_is_bounded(@stragglers, @senders)
  for _ in 0..@schedule.advance(now) {
    // The prover can find this by itself, but only in a long search.
    invariant @stragglers.used() <= (old @stragglers).used()

    spec (before, old_senders) = (@stragglers, @senders)
    @stragglers.rotate(edit @senders)
    proof rotating(before, old_senders, @stragglers, @senders, @accepted)
  }
}

inline fn Detector.visit(edit self, sender: u64) {
  claim @senders.recent_sender == sender and @has_same_answers(old self)

  @senders.visit(sender)
}

// Accepts a number as the start of the recent sender's run, if there's anything to skip.
fn Detector.skip_ahead(edit self, number: u64) -> Bool {
  spec sender = old @senders.recent_sender

  claim result == (old self).has_something_to_skip(sender, number)
  claim if result {
    @has_skipped(old self, sender, number) and not (old self).is_full_for(sender)
  } else {
    identical(self, old self) and not is_too_far(@accepted, @max_leap, sender, number)
  }

  slot = Slot(@senders.recent_slot)
  proof finding(@stragglers, @senders, slot, sender)
  if @senders.is_vacant(slot) { return false }

  highest = @stragglers.highest(@senders, slot)
  proof measuring(@stragglers, @senders, @accepted, slot, highest, @max_leap, number)
  proof having_a_gap(@stragglers, @senders)
  if number <= highest or (number - highest == 1 and not @senders.has_track(slot)) { return false }

  @stragglers.skip_to(edit @senders, slot, number)
  proof skipping(old @stragglers, old @senders, @stragglers, @senders, @accepted, number)
  @accepted = proof_only(@accepted.with_key((sender, number)))
  true
}

inline fn Detector.receive_recent(
  edit self,
  sender: u64,
  number: u64,
  now: MonotonicTime,
) -> Verdict {
  proved require sender == @senders.recent_sender
  claim if succeeds {
    @has_received(old self, sender, number, result)
  } else {
    identical(self, old self)
  }

  claim (fails TooManySenders(_)) == (old self).is_full_for(sender)
  claim (fails TooFarAhead(_)) == is_too_far(old @accepted, @max_leap, sender, number)
  claim if fails TooFarAhead(refusal) { refusal.is_right(@accepted, @max_leap, sender) }

  // Nearly every message is its sender's next, which is a leap of 1 that every limit allows. Inside
  // a block it takes no more room, even behind a gap, so this is all that's inlined into callers.
  // One that begins a block may fill the generation, and is left to `count_into_block`.
  if offset_of(number) != 0 and @count_on(number) { return :new }

  @receive_other(sender, number, now)
}

// Accepts a number that's inside a block, if it's the recent sender's next.
inline fn Detector.count_on(edit self, number: u64) -> Bool {
  require offset_of(number) != 0
  spec sender = old @senders.recent_sender

  claim if result {
    @has_received(old self, sender, number, :new)
      and not is_too_far(old @accepted, @max_leap, sender, number)
  } else {
    identical(self, old self)
  }

  if not @senders.count_on(number) { return false }

  proof counting_on(@stragglers, old @senders, @stragglers, @senders, Slot(@senders.recent_slot))
  proof stepping(@stragglers, old @senders, @accepted, @max_leap, number)
  proof recording(@stragglers, old @senders, @stragglers, @senders, @accepted, number)
  @accepted = proof_only(@accepted.with_key((sender, number)))
  true
}

// Receives any message from the recent sender that `count_on` didn't accept.
fn Detector.receive_other(edit self, sender: u64, number: u64, now: MonotonicTime) -> Verdict {
  proved require sender == @senders.recent_sender
  proved require number % 64 == 0 or number != @senders.seats[@senders.recent_slot].next
  claim if succeeds {
    @has_received(old self, sender, number, result)
  } else {
    identical(self, old self)
  }

  claim (fails TooManySenders(_)) == (old self).is_full_for(sender)
  claim (fails TooFarAhead(_)) == is_too_far(old @accepted, @max_leap, sender, number)
  claim if fails TooFarAhead(refusal) { refusal.is_right(@accepted, @max_leap, sender) }

  slot = Slot(@senders.recent_slot)
  if @senders.is_vacant(slot) {
    @add_sender(sender, number)
    return :new
  }

  if count_into_block(edit @stragglers, edit @senders, number) {
    proof stepping(old @stragglers, old @senders, @accepted, @max_leap, number)
  } else {
    verdict = @judge(slot, number)
    if verdict is not :new { return verdict }
    @stragglers.accept(edit @senders, slot, number)
  }

  proof recording(old @stragglers, old @senders, @stragglers, @senders, @accepted, number)
  @accepted = proof_only(@accepted.with_key((sender, number)))

  // The next message may need a block, so a generation that's full is rotated early. Doing that
  // afterward means that no run moves between judging a number and storing it.
  if @stragglers.is_current_full() {
    spec (full, full_senders) = (@stragglers, @senders)
    @stragglers.rotate(edit @senders)
    proof rotating(full, full_senders, @stragglers, @senders, @accepted)
    @schedule.open_early(now)
    @early_rotations = @early_rotations.checked_add(1) else counter_is_full()
  }

  :new
}

// Accepts the recent sender's first message, as a run of its own. That takes no block.
inline fn Detector.add_sender(edit self, sender: u64, number: u64) {
  proved require sender == @senders.recent_sender and @senders.seats[@senders.recent_slot].is_vacant
  claim if succeeds {
    @has_received(old self, sender, number, :new)
  } else {
    identical(self, old self)
  }

  claim fails == (old self).is_full_for(sender)
  claim not is_too_far(old @accepted, @max_leap, sender, number)

  slot = Slot(@senders.recent_slot)
  proof stepping(@stragglers, @senders, @accepted, @max_leap, number)
  @check_room()
  @senders.add(slot, sender, Run.only(number))
  proof growing_run(@stragglers, old @senders, @senders, slot, number)
  proof recording(@stragglers, old @senders, @stragglers, @senders, @accepted, number)
  @accepted = proof_only(@accepted.with_key((sender, number)))
}

// Accepts a number that begins a block, if it's the recent sender's next. Behind a gap, its tail
// then takes the room for that block.
inline fn count_into_block(
  edit stragglers: Stragglers,
  edit senders: Senders,
  number: u64,
) -> Bool {
  spec slot = Slot(old senders.recent_slot)

  proved require stragglers.is_ready(senders) and stragglers.used() < stragglers.generation_size
  proved require number % 64 == 0 or number != senders.seats[slot].next
  claim if result {
    stragglers.has_accepted(senders, old stragglers, old senders, slot, number)
      and senders.has_same_senders(old senders)
      and (old stragglers).standing(old senders, slot, number) is :unseen
      and number > 0
      and (old stragglers).standing(old senders, slot, number - 1) is :seen
  } else {
    identical(stragglers, old stragglers) and identical(senders, old senders)
  }

  // A slot has only the low bits of its run's first number, so at each checkpoint the run has to go
  // through `accept`, which stores it again. 0 is one too, since a slot's 0 means "no next number".
  if number % checkpoint == 0 or not senders.count_on(number) { return false }

  stragglers.count_tail_blocks(Int(senders.has_track(Slot(senders.recent_slot))))
  proof counting_on(old stragglers, old senders, stragglers, senders, slot)
  true
}

fn counter_is_full() -> never { panic("there have been 2^63 early rotations") }

fn Detector.judge(self, slot: Slot, number: u64) -> Verdict {
  proved require slot < @senders.seats.size and not @senders.seats[slot].is_vacant
  spec sender = @senders.seats[slot].sender

  claim if succeeds {
    result == verdict_for(@stragglers.standing(@senders, slot, number))
      and result.is_right(@accepted, sender, number)
  }

  claim fails == is_too_far(@accepted, @max_leap, sender, number)
  claim if fails TooFarAhead(refusal) { refusal.is_right(@accepted, @max_leap, sender) }

  proof finding_sender(@stragglers, @senders, slot)
  highest = @stragglers.highest(@senders, slot)
  proof measuring(@stragglers, @senders, @accepted, slot, highest, @max_leap, number)
  if number > highest {
    if number - highest > @max_leap { fail TooFarAhead { highest, max_leap: @max_leap } }
    return :new
  }

  run = @stragglers.run_of(@senders, slot)
  prove verdict_for(@stragglers.standing(@senders, slot, number))
    .is_right(@accepted, sender, number)
  if run.has(number) or @stragglers.has(@senders, slot, number) { return :duplicate }

  // Whatever has been forgotten lies below the run.
  if number < run.first and @stragglers.has_forgotten(@senders, slot) { :too_old } else { :new }
}
