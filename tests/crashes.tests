// What a consumer with a limit on leaps sees when it crashes, and restores its last snapshot.

import dedup { Detector, Options, TooFarAhead }

// README.md's figures. It saves at shutdown, so the snapshot is as old as the run that crashed.
const options = Options { max_senders: 1, window: 30s, max_leap: 100_000 }
const messages_per_second = 100
const longest_unsaved = 20m
const longest_outage = 5m

const now = MonotonicTime.distant_past() + 24h

// A detector that has accepted 1 from sender 1.
fn started(chosen: Options) -> Detector {
  var detector = Detector(chosen)
  expect detector.receive(1, 1, now) == :new
  detector
}

test "with README.md's figures, a good sender carries on after the worst crash" {
  var detector = Detector.restore(started(options).save(now), options, now)
  used = messages_per_second * (longest_unsaved + longest_outage).seconds()
  expect detector.receive(1, u64(1 + used + 1), now) == :new
}
