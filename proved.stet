// The spec's two promises, the limit on leaps, and what a skip and a restart keep, as rules about
// real calls. Only the skip's claim mentions the detector's own history, so the others would catch
// a mistake in how that's kept.

import ./snapshot { is_damaged_copy }
import ./dedup {
  DamagedSnapshot, Detector, DoesNotFit, Options, TooFarAhead, Verdict, keeping_highest,
  remembering, skip_beside_twin,
}

pub data Delivery { sender: u64, number: u64, now: MonotonicTime, is_skip: Bool }

pub data Restart { saved_at: MonotonicTime, restored_at: MonotonicTime, options: Options }

pub type Event = delivery(Delivery) | restart(Restart)

// A message that has been accepted is never called new again, whatever arrives in between and
// however often it's restarted. Nor is one that was too old, which the caller may have handled
// after a peek or in some other way.
pub fn is_new_again(
  edit detector: Detector,
  message: Delivery,
  between: [Event],
  later: MonotonicTime,
  is_later_skip: Bool,
) -> Bool {
  claim not result

  if receive(edit detector, message) is none { return false }
  for event in between {
    invariant detector.verdict(message.sender, message.number) is not :new

    match event {
      :delivery(delivery) => _ = receive(edit detector, delivery)
      :restart(restart) => _ = save_and_restore(edit detector, restart)
    }
  }

  peek(detector, message) == :new
    or receive(edit detector, Delivery { ..message, now: later, is_skip: is_later_skip }) == :new
}

// A message isn't called a duplicate when it first arrives, whatever came before it.
pub fn is_false_duplicate(options: Options, earlier: [Event], message: Delivery) -> Bool {
  claim not result

  var detector = Detector(options)
  for event in earlier {
    invariant not detector.accepted.has((message.sender, message.number))

    match event {
      :delivery(delivery) => {
        if (delivery.sender, delivery.number) == (message.sender, message.number) { return false }
        _ = receive(edit detector, delivery)
      }
      :restart(restart) => _ = save_and_restore(edit detector, restart)
    }
  }

  peek(detector, message) == :duplicate or receive(edit detector, message) == :duplicate
}

// A message is refused as too far ahead just when it's more than `max_leap` above the highest
// number that was called new for its sender, and the refusal gives that number. After a restart,
// the limit is the new one.
pub fn is_leap_misjudged(options: Options, earlier: [Event], message: Delivery) -> Bool {
  claim not result

  var detector = Detector(options), max_leap = options.max_leap, highest: u64? = none
  for event in earlier {
    invariant detector.max_leap == max_leap
    invariant if highest is some(n) { detector.accepted.has((message.sender, n)) }
    invariant every n: u64 {
      if detector.accepted.has((message.sender, n)) { highest is some(most) and n <= most }
    }

    match event {
      :delivery(delivery) => {
        if receive(edit detector, delivery) == :new and delivery.sender == message.sender {
          highest = max(highest else 0, delivery.number)
        }
      }
      :restart(restart) => {
        proof if highest is some(n) { keeping_highest(detector, message.sender, n) }
        if save_and_restore(edit detector, restart) { max_leap = restart.options.max_leap }
      }
    }
  }

  is_too_far = highest is some(n) and i128(message.number) - n > max_leap
  refusal(edit detector, message) != if is_too_far { highest } else { none }
}

// Whatever strays arrive in between, the limit never turns away the retry of a message that was
// accepted, a late one from before it, or the one that follows it.
pub fn is_good_message_refused(
  edit detector: Detector,
  message: Delivery,
  between: [Delivery],
  later: Delivery,
) -> Bool {
  claim not result

  if later.sender != message.sender or i128(later.number) > i128(message.number) + 1 {
    return false
  }

  if receive(edit detector, message) != :new { return false }
  for delivery in between {
    invariant detector.accepted.has((message.sender, message.number))

    _ = receive(edit detector, delivery)
  }

  refusal(edit detector, later) is not none
}

// Once a sender has skipped ahead, none of its lower numbers is ever new, whatever arrives in
// between and however often it's restarted. The twin only says whether there was anything to skip.
pub fn is_skipped_number_new(
  edit detector: Detector,
  edit twin: Detector,
  skip: Delivery,
  between: [Event],
  later: Delivery,
) -> Bool {
  proved require identical(detector, twin)
  claim if twin.has_something_to_skip(skip.sender, skip.number) { not result }

  _ = skip_beside_twin(edit detector, edit twin, skip.sender, skip.number, skip.now)
  if later.sender != skip.sender or later.number >= skip.number { return false }

  for event in between {
    invariant if twin.has_something_to_skip(skip.sender, skip.number) {
      detector.verdict(later.sender, later.number) is not :new
    }

    match event {
      :delivery(delivery) => _ = receive(edit detector, delivery)
      :restart(restart) => _ = save_and_restore(edit detector, restart)
    }
  }

  peek(detector, later) == :new or receive(edit detector, later) == :new
}

// A restored detector calls every message just what the saved one did, unless one of them refuses
// it.
pub fn is_changed_by_restart(edit detector: Detector, restart: Restart, message: Delivery) -> Bool {
  claim not result

  before = peek(detector, message) else return false
  _ = save_and_restore(edit detector, restart)
  peek(detector, message) is some(after) and after != before
}

// A snapshot that's cut short, added to or changed in any one byte is refused as damaged, whatever
// the options.
pub fn is_damage_missed(detector: Detector, restart: Restart, damaged: [u8]) -> ProofOnly<Bool> {
  claim not result

  bytes = detector.save(restart.saved_at)
  proof snapshot.damage_shows(bytes, damaged)
  _ = Detector.restore(damaged, restart.options, restart.restored_at) catch e {
    if e is DamagedSnapshot(_) { return proof_only(false) }
  }

  proof_only(is_damaged_copy(damaged, bytes))
}

// A restore that's retried with a failure's figures always fits, and never has less room than was
// first asked for.
pub fn is_retry_short_of_room(bytes: [u8], options: Options, now: MonotonicTime) -> Bool {
  claim not result

  _ = Detector.restore(bytes, options, now) catch e {
    DoesNotFit { max_senders, generation_size } = e else return false
    retry = Options { ..options, max_senders, generation_size }
    _ = Detector.restore(bytes, retry, now) catch again { return again is DoesNotFit(_) }
    return max_senders < options.max_senders or generation_size < options.generation_size
  }

  false
}

// Says whether the detector was replaced. It isn't if the restore fails.
fn save_and_restore(edit detector: Detector, restart: Restart) -> Bool {
  claim every sender: u64 {
    every n: u64 {
      detector.verdict(sender, n) == (old detector).verdict(sender, n)
        and ((old detector).accepted.has((sender, n)) or not detector.accepted.has((sender, n)))
    }
  } by {
    remembering(old detector, sender, n)
  }

  bytes = detector.save(restart.saved_at)
  detector = Detector.restore(bytes, restart.options, restart.restored_at) catch _ { return false }
  true
}

// Receives a message in the ordinary way, and returns the sender's highest number if it's refused
// as too far ahead.
fn refusal(edit detector: Detector, delivery: Delivery) -> u64? {
  _ = detector.receive(delivery.sender, delivery.number, delivery.now) catch e {
    if e is TooFarAhead(leap) { return leap.highest }
    return none
  }

  none
}

// These return none if the message is refused.
fn receive(edit detector: Detector, delivery: Delivery) -> Verdict? {
  if delivery.is_skip {
    return detector.receive_skip(delivery.sender, delivery.number, delivery.now) catch _ {
      return none
    }
  }

  detector.receive(delivery.sender, delivery.number, delivery.now) catch _ { return none }
}

fn peek(detector: Detector, delivery: Delivery) -> Verdict? {
  detector.peek(delivery.sender, delivery.number) catch _ { return none }
}
