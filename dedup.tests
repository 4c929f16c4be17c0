fn small() -> Detector { Detector(Options { max_senders: 2, generation_size: 4 }) }

// Sends numbers from sender 1, and returns the verdicts' names.
fn Detector.send(edit self, numbers: [u64]) -> Text {
  numbers.map(number => @receive(1, number).name).join(" ")
}

test "a retry is a duplicate, and another sender's same number isn't" {
  var detector = small()
  expect detector.send([1, 2, 2, 1, 3]) == "new new duplicate duplicate new"
  expect detector.receive(2, 2) == :new
}

test "a sender that's in order takes no room among the stragglers, wherever it starts" {
  start: u64 = each(0, 1, 5_000_000_000, u64.max_value() - 999)
  var detector = small()
  for n in 0..1000 {
    expect detector.receive(1, start + u64(n)) == :new and detector.straggler_blocks() == 0
  }

  expect detector.receive(1, start) == :duplicate
}

test "closing a gap absorbs the numbers behind it" {
  var detector = small()
  expect detector.send([1, 3, 4, 3]) == "new new new duplicate"
  expect detector.straggler_blocks() == 1
  expect detector.send([2]) == "new" and detector.straggler_blocks() == 0
  expect detector.send([2, 3, 4, 5]) == "duplicate duplicate duplicate new"
}

test "numbers below the first to arrive are new" {
  var detector = small()
  expect detector.send([3, 0, 1, 0, 2, 1]) == "new new new duplicate new duplicate"
  expect detector.straggler_blocks() == 0
}

test "the largest number isn't next to 0" {
  top = u64.max_value()
  numbers: List<u64> = each([top, 0], [0, top])
  var detector = small()
  expect detector.send(numbers + numbers + [1, top - 1]) == "new new duplicate duplicate new new"
}

test "a flood of stragglers makes the oldest too old, and never new" {
  var detector = small()
  for n in 0..=16 { expect detector.receive(1, u64(n * 100)) == :new }
  expect detector.early_rotations == 4
  expect detector.send([0, 100, 399, 400, 500, 450])
    == "too_old too_old too_old duplicate duplicate new"
}

test "one sender too many is refused, and the others carry on" {
  var detector = small()
  expect detector.receive(1, 1) == :new and detector.receive(2, 1) == :new
  expect detector.receive(3, 1) fails TooManySenders { max_senders: 2 }
  expect detector.peek(3, 1) fails TooManySenders { max_senders: 2 }
  expect detector.sender_count() == 2 and detector.send([1, 2]) == "duplicate new"
}

expect "{TooManySenders { max_senders: 2 }}" == "no room for another sender, since max_senders is 2"

test "peeking accepts nothing" {
  var detector = small()
  expect detector.peek(1, 5) == :new and detector.sender_count() == 0
  expect detector.send([5]) == "new"
  expect detector.peek(1, 5) == :duplicate and detector.peek(1, 6) == :new
  expect detector.send([6]) == "new"
}
