import ./tests/helpers { at, send }

fn small() -> Detector {
  Detector(Options { max_senders: 2, window: 30s, generation_size: 4 })
}

test "a retry is a duplicate, and another sender's same number isn't" {
  var detector = small()
  expect send(edit detector, [1, 2, 2, 1, 3]) == "new new duplicate duplicate new"
  expect detector.receive(2, 2, at(0s)) == :new
}

test "a sender that's in order takes no room among the stragglers, wherever it starts" {
  start: u64 = each(0, 1, 5_000_000_000, u64.max_value() - 999)
  var detector = small()
  for n in 0..1000 {
    expect detector.receive(1, start + u64(n), at(0s)) == :new and detector.straggler_blocks() == 0
  }

  expect detector.receive(1, start, at(0s)) == :duplicate
}

test "closing a gap absorbs the numbers behind it" {
  var detector = small()
  expect send(edit detector, [1, 3, 4, 3]) == "new new new duplicate"
  expect detector.straggler_blocks() == 1
  expect send(edit detector, [2]) == "new" and detector.straggler_blocks() == 0
  expect send(edit detector, [2, 3, 4, 5]) == "duplicate duplicate duplicate new"
}

test "numbers below the first to arrive are new" {
  var detector = small()
  expect send(edit detector, [3, 0, 1, 0, 2, 1]) == "new new new duplicate new duplicate"
  expect detector.straggler_blocks() == 0
}

test "the largest number isn't next to 0" {
  top = u64.max_value()
  numbers: List<u64> = each([top, 0], [0, top])
  var detector = small()
  expect send(edit detector, numbers + numbers + [1, top - 1])
    == "new new duplicate duplicate new new"
}

test "a flood of stragglers makes the oldest too old, and never new" {
  var detector = small()
  for n in 0..=16 { expect detector.receive(1, u64(n * 100), at(0s)) == :new }
  expect detector.early_rotations == 4
  expect send(edit detector, [0, 100, 399, 400, 500, 450])
    == "too_old too_old too_old duplicate duplicate new"
}

test "one sender's flood closes another's gap, but leaves a sender with no gap alone" {
  var detector = Detector(Options { max_senders: 3, window: 30s, generation_size: 4 })
  expect send(edit detector, [1, 3]) == "new new" and detector.receive(2, 5, at(0s)) == :new
  for n in 0..16 { expect detector.receive(3, u64(n * 100), at(0s)) == :new }
  expect send(edit detector, [2, 4]) == "too_old new"
  expect detector.peek(2, 4) == :new and detector.peek(2, 5) == :duplicate
}

test "one sender too many is refused, and the others carry on" {
  var detector = small()
  expect detector.receive(1, 1, at(0s)) == :new and detector.receive(2, 1, at(0s)) == :new
  expect detector.receive(3, 1, at(0s)) fails TooManySenders { max_senders: 2 }
  expect detector.peek(3, 1) fails TooManySenders { max_senders: 2 }
  expect detector.sender_count() == 2 and send(edit detector, [1, 2]) == "duplicate new"
}

expect "{TooManySenders { max_senders: 2 }}" == "no room for another sender, since max_senders is 2"

test "peeking accepts nothing" {
  var detector = small()
  expect detector.peek(1, 5) == :new and detector.sender_count() == 0
  expect send(edit detector, [5]) == "new"
  expect detector.peek(1, 5) == :duplicate and detector.peek(1, 6) == :new
  expect send(edit detector, [6]) == "new"
}

test "a message that turns too old between a peek and its receive isn't handled twice" {
  var detector = small()
  expect send(edit detector, [1, 3], 0s) == "new new" and detector.peek(1, 2) == :new
  expect send(edit detector, [2], 40s) == "too_old"
  expect send(edit detector, [5, 4], 50s) == "new new" and detector.peek(1, 2) == :too_old
}

test "a gap stays open for the whole window, even one that opens just before a rotation" {
  var detector = small()
  expect send(edit detector, [1], 0s) == "new" and send(edit detector, [3], 10s - 1us) == "new"
  expect send(edit detector, [3, 2, 1], 40s - 1us) == "duplicate new duplicate"
}

test "a gap that never closes is given up, and the sender is in order again" {
  var detector = small()
  expect send(edit detector, [1, 3, 4], 0s) == "new new new"
    and send(edit detector, [5], 35s) == "new"
  expect send(edit detector, [1, 2, 3, 5, 6], 40s) == "too_old too_old duplicate duplicate new"
  expect detector.straggler_blocks() == 0 and detector.early_rotations == 0
}

test "a younger gap stays open when an older one is given up" {
  var detector = small()
  expect send(edit detector, [1, 3], 0s) == "new new" and send(edit detector, [5], 20s) == "new"
  expect send(edit detector, [2, 4, 3, 5], 40s) == "too_old new duplicate duplicate"
}

test "a forgotten straggler below the run closes only what's below the run" {
  var detector = small()
  expect send(edit detector, [10, 5], 0s) == "new new"
  expect send(edit detector, [5, 9, 10, 12, 11], 40s) == "too_old too_old duplicate new new"
}

test "a run never expires while its sender has no gap, even when another sender's stragglers do" {
  var detector = small()
  expect send(edit detector, [5, 6]) == "new new"
  expect detector.receive(2, 1, at(0s)) == :new and detector.receive(2, 9, at(0s)) == :new
  expect send(edit detector, [5, 4, 7], 10_000h) == "duplicate new new"
  expect detector.peek(2, 1) == :too_old
}

test "a number far ahead of the others makes them too old once it's forgotten" {
  var detector = small()
  expect send(edit detector, [1, 1_000_000, 2], 0s) == "new new new"
  expect send(edit detector, [3, 1_000_001], 40s) == "too_old new"
}

test "a clock that leaps ahead and back makes nothing new twice" {
  var detector = small()
  expect send(edit detector, [1, 3]) == "new new"
  expect detector.receive(1, 5, MonotonicTime.distant_future()) == :new
  expect send(edit detector, [1, 3, 5, 4], -1h) == "too_old duplicate duplicate new"
}

test "after a time far in the future, a gap stays open until the clock catches up" {
  var detector = small()
  expect send(edit detector, [1], 1000h) == "new" and send(edit detector, [3, 5], 0s) == "new new"
  expect send(edit detector, [2], 999h) == "new"
    and send(edit detector, [4], 1000h + 40s) == "too_old"
}

test "an early rotation that's given an earlier time still leaves later gaps the whole window" {
  var detector = small()
  expect send(edit detector, [1], 0s) == "new"
    and send(edit detector, [1], 10s - 1us) == "duplicate"
  earlier = at(each(-1h, 1us))
  for n in 0..=4 { expect detector.receive(2, u64(n * 100), earlier) == :new }
  expect detector.early_rotations == 1 and send(edit detector, [3], 10s - 1us) == "new"
  expect send(edit detector, [2], 40s - 1us) == "new"
}

test "a prefetch is harmless, whether or not the sender is known" (sender: u64) {
  var detector = small()
  expect send(edit detector, [5]) == "new"
  detector.prefetch(1)
  detector.prefetch(sender)
  expect detector.sender_count() == 1 and send(edit detector, [5, 6]) == "duplicate new"
}

test "sender 0 and number 0 aren't taken for a vacant slot" (seed: u64) {
  number: u64 = each(0, 1)
  var detector = Detector(Options { max_senders: 1, window: 30s, seed })
  expect detector.receive(0, number, at(0s)) == :new and detector.sender_count() == 1
  expect detector.receive(0, number, at(0s)) == :duplicate
  for _ in 0..2 {
    expect detector.receive(9, number, at(0s)) fails TooManySenders { .. }
  }
}

fn limited(
  max_leap: Leap = 100,
  window: Window = 30s,
  generation_size: BlockCount = 4096,
) -> Detector {
  Detector(Options { max_senders: 2, window, generation_size, max_leap })
}

test "a stray number is refused, and doesn't shut its sender out" {
  var detector = limited(window: 60s)
  expect send(edit detector, [0]) == "new"
  expect send(edit detector, [1 << 40]) fails TooFarAhead { highest: 0, max_leap: 100 }
  for n in 1..=3600 {
    expect send(edit detector, [u64(n)], n * 1s) == "new" and detector.straggler_blocks() == 0
  }
}

test "a leap is refused until its sender has come near enough" {
  var detector = limited()
  expect send(edit detector, [10]) == "new"
  expect detector.peek(1, 111) fails TooFarAhead { highest: 10, .. }
  for _ in 0..2 {
    expect send(edit detector, [111]) fails TooFarAhead { highest: 10, .. }
  }

  expect send(edit detector, [110]) == "new"
  expect send(edit detector, [211]) fails TooFarAhead { highest: 110, .. }
  expect send(edit detector, [210, 111, 111]) == "new new duplicate"
}

test "a leap is measured from the last of the numbers that wait behind a gap" {
  var detector = limited(max_leap: 2)
  expect send(edit detector, [1]) == "new"
  for n in 3..=200 { expect send(edit detector, [u64(n)]) == "new" }
  expect send(edit detector, [203]) fails TooFarAhead { highest: 200, .. }
  expect send(edit detector, [202, 2]) == "new new"
}

test "a refused number that its sender goes past is a gap like any other" {
  var detector = limited()
  expect send(edit detector, [10]) == "new"
  expect send(edit detector, [111]) fails TooFarAhead { highest: 10, .. }
  expect send(edit detector, [110, 112]) == "new new" and detector.peek(1, 111) == :new
  expect send(edit detector, [111], 40s) == "too_old"
}

test "a peek doesn't make a message its sender's first, so its receive may still be refused" {
  var detector = limited()
  expect detector.peek(1, 500) == :new and send(edit detector, [0]) == "new"
  expect send(edit detector, [500]) fails TooFarAhead { highest: 0, .. }
}

test "the limit doesn't stop a stray that comes first, or one that's within it" {
  var first = limited()
  expect send(edit first, [1 << 40, 1], 0s) == "new new" and send(edit first, [2], 40s) == "too_old"

  var near = limited()
  expect send(edit near, [0, 100, 1], 0s) == "new new new"
  expect send(edit near, [2, 99, 100, 101], 40s) == "too_old too_old duplicate new"
}

test "a sender that really leaps past the limit is refused until it takes a new id" {
  var detector = limited()
  expect send(edit detector, [0]) == "new"
  for n in 101..300 {
    expect send(edit detector, [u64(n)], n * 1m) fails TooFarAhead { highest: 0, .. }
  }

  expect detector.receive(2, 300, at(300m)) == :new
}

test "time passes in a refused receive" {
  var detector = limited()
  expect send(edit detector, [1, 50]) == "new new"
  expect send(edit detector, [151], 40s) fails TooFarAhead { highest: 50, .. }
  expect detector.peek(1, 2) == :too_old and detector.peek(1, 50) == :duplicate
  expect send(edit detector, [150], 40s) == "new"
}

test "a leap doesn't wrap, and no number below the highest is too far ahead" {
  top = u64.max_value()
  var detector = limited()
  expect send(edit detector, [top - 50, top, 0, top - 1]) == "new new new new"
  expect detector.receive(2, 0, at(0s)) == :new
  expect detector.receive(2, top, at(0s)) fails TooFarAhead { highest: 0, .. }
}

test "each sender has its own highest number, and its first is never too far ahead" {
  var detector = limited()
  expect send(edit detector, [5]) == "new" and detector.receive(2, 1 << 40, at(0s)) == :new
  expect send(edit detector, [(1 << 40) + 1]) fails TooFarAhead { highest: 5, .. }
  expect detector.receive(3, 1 << 41, at(0s)) fails TooManySenders { max_senders: 2 }
}

test "a flood of refused messages takes no room" {
  var detector = limited(generation_size: 4)
  expect send(edit detector, [1, 3]) == "new new" and detector.receive(2, 0, at(0s)) == :new
  for n in 1..=20_000 {
    expect detector.receive(2, u64(n * 1000), at(0s)) fails TooFarAhead { highest: 0, .. }
  }

  expect detector.early_rotations == 0 and detector.straggler_blocks() == 1
  expect send(edit detector, [2]) == "new"
}

test "the smallest limit allows only the next number, and any below" {
  var detector = limited(max_leap: 1)
  expect send(edit detector, [5, 6]) == "new new"
  expect send(edit detector, [8]) fails TooFarAhead { highest: 6, .. }
  expect send(edit detector, [3, 7, 8]) == "new new new"
}

test "with no limit or the largest, any leap is new" {
  top = u64.max_value()
  options = Options { max_senders: 2, window: 30s }
  var detector = Detector(each(options, Options { ..options, max_leap: top }))
  expect send(edit detector, [0, top]) == "new new" and send(edit detector, [1], 40s) == "too_old"
}

expect Leap.of(0) is none

expect "{TooFarAhead { highest: 7, max_leap: 100 }}"
  == "too far ahead of its sender's highest number, 7, since max_leap is 100"

test "a snapshot takes no room for what's unused" {
  var detector = Detector(Options { max_senders: 1_000_000, window: 30s })
  expect detector.save(at(0s)).size == 48
  expect send(edit detector, [1, 2, 3, 5]) == "new new new new"
    and detector.save(at(0s)).size == 48 + 2 * 25
}

test "saving lets no time pass" {
  var detector = small()
  expect send(edit detector, [1, 3]) == "new new"
  _ = detector.save(at(1h))
  expect send(edit detector, [2]) == "new"
}
