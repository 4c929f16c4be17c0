// Times the skips of a whole fleet that restarts, in the built package.

import dedup { Detector, Options, Verdict }

const start = MonotonicTime.distant_past() + 24h

const target: u64 = 1 << 60

data TooSlow { spent: Duration, allowed: Duration }

fn check(is_right: Bool, what: Str) {
  if not is_right { panic("it should be that {what}") }
}

// Each of these senders skips ahead. It gives up as soon as that has taken too long.
fn skip_all(edit detector: Detector, senders: [u64], now: MonotonicTime, allowed: Duration) {
  began = Clock.monotonic()
  for sender in senders {
    check(detector.receive_skip(sender, target, now) is :new, "a skip is new")
    spent = Clock.monotonic() - began
    if spent > allowed { fail TooSlow { spent, allowed } }
  }

  Log.line("{senders.size} senders skipped in {Clock.monotonic() - began}")
}

// Senders 1 to 200,000 each have three stragglers, a million apart. The last two come after pauses.
fn scattered_fleet(pause: Duration) -> Detector {
  var detector = Detector(Options { max_senders: 200_000, window: 5m, generation_size: 1_000_000 })
  for round, time in [0s, 0s, pause, 2 * pause] {
    for sender in 1..=200_000 {
      verdict = detector.receive(u64(sender), u64(round * 1_000_000 + 1), start + time)
      check(verdict is :new, "each first arrival is new")
    }
  }

  check(detector.straggler_blocks() == 600_000, "each straggler has a block")
  detector
}

fn every_sender_skips() {
  var detector = scattered_fleet(0s)
  skip_all(edit detector, List.filled_by(200_000, n => u64(n + 1)), start, allowed: 3s)
  check(detector.straggler_blocks() == 0, "no block is held")
  check(detector.early_rotations == 0, "there was no early rotation")
}

fn even_senders_skip() {
  var detector = scattered_fleet(100s)
  now = start + 200s
  skip_all(edit detector, List.filled_by(100_000, n => u64(2 * n + 2)), now, allowed: 3s)
  check(detector.straggler_blocks() == 300_000, "the odd senders' blocks are held")
  check(detector.receive(1, 2_000_001, now) is :duplicate, "an odd sender's straggler is kept")
  check(detector.receive(1, 2, now) is :new, "an odd sender's gap is open")
  check(detector.receive(2, 2_000_001, now) is :too_old, "an even sender's straggler is dropped")
}

fn main() {
  every_sender_skips()
  even_senders_skip()
}
