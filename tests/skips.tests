// What a consumer sees when it receives a message as a skip.

import dedup { Detector, Options, TooFarAhead, TooManySenders }
import ./helpers { after, at, send }

const options = Options { max_senders: 2, window: 30s, max_leap: 100 }

test "a skip passes the limit on leaps, which is then measured from it" {
  var detector = after([1, 2, 3], options)
  expect send(edit detector, [1000]) fails TooFarAhead { highest: 3, .. }
  expect detector.receive_skip(1, 1000, at(0s)) == :new
  expect send(edit detector, [1001, 1002]) == "new new" and detector.straggler_blocks() == 0
  expect send(edit detector, [1000]) == "duplicate"
  expect detector.receive_skip(1, 1000, at(0s)) == :duplicate
  expect send(edit detector, [1103]) fails TooFarAhead { highest: 1002, .. }
  expect send(edit detector, [1102]) == "new" and detector.straggler_blocks() == 1
}

test "a skip to the next number drops its sender's stragglers, and no other's" {
  var detector = after([1, 3, 70, 140], options)
  expect send(edit detector, [1, 3], sender: 2) == "new new" and detector.straggler_blocks() == 4
  expect detector.receive_skip(1, 141, at(0s)) == :new and detector.straggler_blocks() == 1
  expect send(edit detector, [142]) == "new"
  expect send(edit detector, [3, 2], sender: 2) == "duplicate new"
  expect detector.straggler_blocks() == 0
}

test "a skip gives back the room in every generation, below the run and above it" {
  var detector = after([200, 100], options)
  for n in 1..=3 {
    expect send(edit detector, [u64(200 + 2 * n)], n * 10s) == "new"
  }

  expect detector.straggler_blocks() == 4
  expect detector.receive_skip(1, 5000, at(35s)) == :new and detector.straggler_blocks() == 0
  expect send(edit detector, [5000, 5001], 1000s) == "duplicate new"
}

test "where there's nothing to skip, it's an ordinary receive" {
  var detector = Detector(options)
  expect detector.receive_skip(1, 50, at(0s)) == :new and send(edit detector, [49]) == "new"
  expect detector.receive_skip(1, 51, at(0s)) == :new
  expect send(edit detector, [49, 50, 48, 55]) == "duplicate duplicate new new"
  expect detector.receive_skip(1, 53, at(0s)) == :new and detector.straggler_blocks() == 1
  expect send(edit detector, [55, 52, 54]) == "duplicate new new"
  expect detector.straggler_blocks() == 0
}

test "a skip from one sender too many is refused, and time passes" {
  var detector = after([1, 3], options)
  expect send(edit detector, [1], sender: 2) == "new"
  expect detector.receive_skip(3, 9, at(40s)) fails TooManySenders { max_senders: 2 }
  expect detector.peek(1, 2) == :too_old
}

test "neither a skip nor the numbers that follow it take any room" {
  var detector = after([1], Options { ..options, generation_size: 2 })
  expect send(edit detector, [1, 3], sender: 2) == "new new"
  expect detector.receive_skip(1, 90, at(0s)) == :new
  for n in 91..=300 { expect send(edit detector, [u64(n)]) == "new" }
  expect detector.straggler_blocks() == 1 and detector.early_rotations == 0
  expect send(edit detector, [2], sender: 2) == "new"
}

test "a skip can reach the largest numbers" {
  top = u64.max_value()
  var detector = after([0], options)
  expect detector.receive_skip(1, top - 1, at(0s)) == :new and send(edit detector, [top]) == "new"
  expect send(edit detector, [top - 1, top]) == "duplicate duplicate"
  expect detector.straggler_blocks() == 0
  expect detector.receive_skip(1, 0, at(0s)) == :too_old
}

test "a skip lasts through a restore, which needs no room for what it dropped" {
  var saved = after([1, 2, 4], options)
  expect saved.receive_skip(1, 1000, at(0s)) == :new
  least = Options { ..options, max_senders: 1, generation_size: 1 }
  var detector = Detector.restore(saved.save(at(0s)), least, at(0s))
  expect send(edit detector, [1000, 4, 3, 999]) == "duplicate too_old too_old too_old"
  expect send(edit detector, [1101]) fails TooFarAhead { highest: 1000, .. }
  expect send(edit detector, [1001]) == "new" and detector.straggler_blocks() == 0
}

test "a sender that restarts at a fresh range carries on there" {
  var detector =
    after(List.filled_by(1000, n => u64(n + 1)), Options { ..options, max_leap: 100_000 })

  expect detector.receive_skip(1, 1_000_001, at(0s)) == :new
  for n in 1_000_002..=1_001_000 { expect send(edit detector, [u64(n)]) == "new" }
}

test "time passes before it's decided whether there's anything to skip" {
  var early = after([1, 3], options), late = after([1, 3], options)
  expect early.receive_skip(1, 4, at(40s - 1us)) == :new and early.peek(1, 3) == :too_old
  expect late.receive_skip(1, 4, at(40s)) == :new and late.peek(1, 3) == :duplicate
}

test "a straggler below the run is something to skip" {
  var detector = after([10, 5], options)
  expect detector.receive_skip(1, 11, at(0s)) == :new and detector.straggler_blocks() == 0
  expect send(edit detector, [5, 7, 10, 11]) == "too_old too_old too_old duplicate"
}

test "a stray that's received as a skip shuts its sender out at once" {
  var detector = after([1], options)
  expect detector.receive_skip(1, 1 << 40, at(0s)) == :new
  expect send(edit detector, [2]) == "too_old" and detector.receive_skip(1, 3, at(0s)) == :too_old
}

test "a message that overtakes a skip is refused until then, or else leaves it nothing to skip" {
  var far = after([1], options)
  expect send(edit far, [1001]) fails TooFarAhead { highest: 1, .. }
  expect far.receive_skip(1, 1000, at(0s)) == :new and send(edit far, [1001]) == "new"

  var near = after([1, 51], options)
  expect near.receive_skip(1, 50, at(0s)) == :new and send(edit near, [2]) == "new"
}
