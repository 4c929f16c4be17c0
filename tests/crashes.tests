// What a consumer with a limit on leaps sees when it crashes, and restores its last snapshot.

import dedup { Detector, Options, TooFarAhead }
import ./helpers { after, at }

// README.md's figures.
const options = Options { max_senders: 1, window: 30s, max_leap: 100_000 }
const messages_per_second = 100
const longest_unsaved = 5m
const longest_outage = 5m

const now = at(0s)

test "with README.md's figures, a good sender carries on after the worst crash" {
  var detector = Detector.restore(after([1], options).save(now), options, now)
  used = messages_per_second * (longest_unsaved + longest_outage).seconds()
  expect detector.receive(1, u64(1 + used + 1), now) == :new
}

type Event = deliver(u8) | save | crash(u8)

// In a crash, the sender uses up some numbers that never arrive.
test "a good sender is refused just when it has outrun the last snapshot's highest number" (
  events: List<Event>,
  limit: u8,
) {
  chosen = Options { ..options, max_leap: u64(limit) + 1 }
  var detector = after([1], chosen), bytes = detector.save(now)
  var used: u64 = 1, highest: u64 = 1, saved_highest: u64 = 1
  for event in events {
    match event {
      :deliver(count) => for _ in 0..count {
        used += 1
        if used - highest > chosen.max_leap {
          expect detector.receive(1, used, now) fails TooFarAhead { .. }
        } else {
          expect detector.receive(1, used, now) == :new
          highest = used
        }
      }
      :save => (bytes, saved_highest) = (detector.save(now), highest)
      :crash(missed) => {
        detector = Detector.restore(bytes, chosen, now)
        (used, highest) = (used + missed, saved_highest)
      }
    }
  }
}

test "a higher limit lets a sender back in, and can then be lowered again" {
  bytes = after([1], options).save(now)
  var same = Detector.restore(bytes, options, now)
  expect same.receive(1, 120_001, now) fails TooFarAhead { highest: 1, .. }

  var raised = Detector.restore(bytes, Options { ..options, max_leap: 1_000_000 }, now)
  expect raised.receive(1, 120_001, now) == :new and raised.receive(1, 1, now) == :duplicate

  var lowered = Detector.restore(raised.save(now), options, now)
  expect lowered.receive(1, 120_002, now) == :new
  expect lowered.receive(1, 220_003, now) fails TooFarAhead { highest: 120_002, .. }
}

test "a skip since the save is forgotten, and its sender is let back in with no limit" {
  var crashed = after([1], options)
  bytes = crashed.save(now)
  target: u64 = 1 << 60
  expect crashed.receive_skip(1, target, now) == :new

  var same = Detector.restore(bytes, options, now)
  expect same.receive(1, target + 1, now) fails TooFarAhead { highest: 1, .. }

  var unlimited = Detector.restore(bytes, Options { ..options, max_leap: u64.max_value() }, now)
  expect unlimited.receive(1, target + 1, now) == :new

  var lowered = Detector.restore(unlimited.save(now), options, now)
  expect lowered.receive(1, target + 2, now) == :new
}
