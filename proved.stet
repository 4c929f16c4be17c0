// The spec's two promises, as rules about real calls. Their claims don't mention the detector's own
// history, so they'd catch a mistake in how that's kept.

import ./dedup { Detector, Options, Verdict }

pub data Delivery { sender: u64, number: u64, now: MonotonicTime }

// A message that has been accepted is never called new again, whatever arrives in between. Nor is
// one that was too old, which the caller may have handled after a peek or in some other way.
pub fn is_new_again(
  edit detector: Detector,
  message: Delivery,
  between: [Delivery],
  later: MonotonicTime,
) -> Bool {
  claim not result

  if receive(edit detector, message) is none { return false }
  for delivery in between {
    invariant detector.verdict(message.sender, message.number) is not :new

    _ = receive(edit detector, delivery)
  }

  peek(detector, message) == :new
    or receive(edit detector, Delivery { ..message, now: later }) == :new
}

// A message isn't called a duplicate when it first arrives, whatever came before it.
pub fn is_false_duplicate(options: Options, earlier: [Delivery], message: Delivery) -> Bool {
  claim not result

  var detector = Detector(options)
  for delivery in earlier {
    invariant not detector.accepted.has((message.sender, message.number))

    if (delivery.sender, delivery.number) == (message.sender, message.number) { return false }
    _ = receive(edit detector, delivery)
  }

  peek(detector, message) == :duplicate or receive(edit detector, message) == :duplicate
}

// These return none if the message is refused.
fn receive(edit detector: Detector, delivery: Delivery) -> Verdict? {
  detector.receive(delivery.sender, delivery.number, delivery.now) catch _ { return none }
}

fn peek(detector: Detector, delivery: Delivery) -> Verdict? {
  detector.peek(delivery.sender, delivery.number) catch _ { return none }
}
