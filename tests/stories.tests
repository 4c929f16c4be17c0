// Short stories in which several features meet, such as gaps, rotations, skips and restores.

import dedup { Detector, DoesNotFit, Options, TooFarAhead, TooManySenders }
import ./helpers { after, at, send }

const options = Options { max_senders: 3, window: 30s }

fn restored(saved: Detector, chosen: Options, time: Duration = 0s) -> Detector {
  Detector.restore(saved.save(at(time)), Options { ..chosen, seed: 99 }, at(time))
}

fn numbers_between(first: u64, last: u64) -> List<u64> {
  List.filled_by(Size(last + 1 - first), n => first + u64(n))
}

test "what a peek calls new from an unknown sender can be too far ahead, and then new again" {
  var detector = Detector(Options { ..options, max_leap: 100 })
  expect detector.peek(1, 500) == :new and send(edit detector, [0]) == "new"
  expect send(edit detector, [500]) fails TooFarAhead { highest: 0, .. }
  expect send(edit detector, [100, 200, 300, 400, 500]) == "new new new new new"
}

test "what a peek calls new from an unknown sender can find no room, and then be new again" {
  var saved = Detector(Options { ..options, max_senders: 1 })
  expect saved.peek(1, 5) == :new and send(edit saved, [1], sender: 2) == "new"
  expect send(edit saved, [5]) fails TooManySenders { max_senders: 1 }

  var detector = restored(saved, Options { ..options, max_senders: 2 })
  expect send(edit detector, [5]) == "new" and send(edit detector, [1], sender: 2) == "duplicate"
}

test "a sender carries on behind a gap after a restore, and closing the gap frees every block" {
  saved = after([1] + numbers_between(3, 130), options)
  expect saved.straggler_blocks() == 3 and saved.save(at(0s)).size == 148

  var detector = restored(saved, options)
  for number in 131..=200 { expect send(edit detector, [u64(number)]) == "new" }
  expect detector.straggler_blocks() == 4
  expect send(edit detector, [2]) == "new" and detector.straggler_blocks() == 0
  expect send(edit detector, [130, 131]) == "duplicate duplicate"
}

test "numbers in order behind a gap fill the generations, until the gap is given up" {
  var detector = after([1], Options { ..options, generation_size: 2 })
  for number in 3..=255 {
    expect send(edit detector, [u64(number)]) == "new" and detector.early_rotations == number / 64
  }

  expect detector.straggler_blocks() == 7 and detector.peek(1, 2) == :new
  expect send(edit detector, [256]) == "new"
  expect detector.early_rotations == 4 and detector.straggler_blocks() == 0
  expect send(edit detector, [2, 1, 3, 256]) == "too_old too_old duplicate duplicate"
}

test "skips after a restore drop only their own senders' blocks" {
  var saved = Detector(options)
  for number in [1, 1000, 2000, 3000] {
    for sender in 1..=3 {
      expect saved.receive(u64(sender), u64(number), at(0s)) == :new
    }
  }

  var detector = restored(saved, options)
  expect detector.straggler_blocks() == 9
  expect detector.receive_skip(2, 5000, at(0s)) == :new and detector.straggler_blocks() == 6
  expect detector.receive_skip(1, 3001, at(0s)) == :new and detector.straggler_blocks() == 3
  expect send(edit detector, [2000], sender: 3) == "duplicate"
  expect send(edit detector, [2000, 3000], 40s, sender: 3) == "too_old duplicate"
  expect detector.straggler_blocks() == 0
}

test "another sender can use all the room that a skip gave back" {
  var detector = after([1, 100, 200, 300], Options { ..options, generation_size: 4 })
  expect detector.receive_skip(1, 1000, at(0s)) == :new
  expect send(edit detector, [1, 100, 200, 300], sender: 2) == "new new new new"
  expect detector.early_rotations == 0
  expect send(edit detector, [400], sender: 2) == "new"
  expect detector.early_rotations == 1 and detector.straggler_blocks() == 4
  expect send(edit detector, [2], sender: 2) == "new"
}

test "an older generation needs no spare block to fit" {
  var saved = after([1, 100, 200, 300], options)
  expect send(edit saved, [1], 10s) == "duplicate"
  expect restored(saved, Options { ..options, generation_size: 2 }, 10s) fails DoesNotFit {
    max_senders: 3,
    generation_size: 3,
  }

  var detector = restored(saved, Options { ..options, generation_size: 3 }, 10s)
  expect detector.straggler_blocks() == 3
  expect send(edit detector, [2], 10s) == "new" and detector.early_rotations == 0
}

test "a gap closes when the numbers behind it cross a checkpoint" {
  checkpoint: u64 = 1 << 27
  var detector = after([checkpoint - 3, checkpoint - 1, checkpoint, checkpoint + 1], options)
  expect detector.straggler_blocks() == 2
  expect send(edit detector, [checkpoint - 2]) == "new" and detector.straggler_blocks() == 0
  expect send(edit detector, [checkpoint - 3, checkpoint + 1, checkpoint - 4])
    == "duplicate duplicate new"
}
