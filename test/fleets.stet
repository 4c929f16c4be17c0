// Times the skips of a whole fleet that restarts, in the built package.

import dedup { Detector, Options }
import random

const start = MonotonicTime.distant_past() + 24h

const target: u64 = 1 << 60

data TooSlow { spent: Duration, allowed: Duration }

fn check(is_right: Bool, what: Str) {
  if not is_right { panic("it should be that {what}") }
}

// Each of these senders skips ahead. It gives up as soon as that has taken too long.
fn skip_all(edit detector: Detector, senders: [u64], now: MonotonicTime, allowed: Duration) {
  began = Clock.monotonic()
  for sender in senders {
    check(detector.receive_skip(sender, target, now) is :new, "a skip is new")
    spent = Clock.monotonic() - began
    if spent > allowed { fail TooSlow { spent, allowed } }
  }

  Log.line("{senders.size} senders skipped in {Clock.monotonic() - began}")
}

// Senders 1 to 200,000 each have three stragglers, a million apart. The last two come after pauses.
fn scattered_fleet(pause: Duration) -> Detector {
  var detector = Detector(Options { max_senders: 200_000, window: 5m, generation_size: 1_000_000 })
  for round, time in [0s, 0s, pause, 2 * pause] {
    for sender in 1..=200_000 {
      verdict = detector.receive(u64(sender), u64(round * 1_000_000 + 1), start + time)
      check(verdict is :new, "each first arrival is new")
    }
  }

  check(detector.straggler_blocks() == 600_000, "each straggler has a block")
  detector
}

fn every_sender_skips() {
  var detector = scattered_fleet(0s)
  skip_all(edit detector, List.filled_by(200_000, n => u64(n + 1)), start, allowed: 3s)
  check(detector.straggler_blocks() == 0, "no block is held")
  check(detector.early_rotations == 0, "there was no early rotation")
}

fn even_senders_skip() {
  var detector = scattered_fleet(100s)
  now = start + 200s
  skip_all(edit detector, List.filled_by(100_000, n => u64(2 * n + 2)), now, allowed: 3s)
  check(detector.straggler_blocks() == 300_000, "the odd senders' blocks are held")
  check(detector.receive(1, 2_000_001, now) is :duplicate, "an odd sender's straggler is kept")
  check(detector.receive(1, 2, now) is :new, "an odd sender's gap is open")
  check(detector.receive(2, 2_000_001, now) is :too_old, "an even sender's straggler is dropped")
}

// Some senders skip, and others stay. Each kind holds 200,000 stragglers, among few senders or
// many. They lie on both sides of the runs, near or far, in one generation or several.
fn drawn_fleet_skips(seed: u64) {
  var rng = random.new(seed)
  (skipping, staying) = (any_fleet_size(edit rng), any_fleet_size(edit rng))
  reach = [1 << 16, 1 << 30, 1 << 50][rng.below(3)]
  pause = [0s, 100us, 150us][rng.below(3)]
  options = Options { max_senders: 200_000, window: 30s, generation_size: 500_000, seed }
  var detector = Detector(options), now = start
  for sender in 0..skipping + staying { _ = detector.receive(u64(sender), 1 << 55, now) }
  for n in 0..200_000 {
    for sender in [n % skipping, skipping + n % staying] {
      _ = detector.receive(u64(sender), u64((1 << 55) + rng.between(-reach, reach)), now)
    }

    now += pause
  }

  if rng.chance(0.3) {
    detector = Detector.restore(detector.save(now), options, now)
  }

  var senders = List.filled_by(skipping, n => u64(n))
  rng.shuffle(edit senders)

  // Only a few may skip, so that they can't hide what the others' stragglers cost them.
  senders.truncate([skipping, skipping.ceil_div(20)][rng.below(2)])
  stragglers = 200_000 / skipping * senders.size
  skip_all(edit detector, senders, now, allowed: 200ms + stragglers * 5us)
}

fn any_fleet_size(edit rng: random.Rng) -> Size { [1, 100, 5000, 50_000][rng.below(4)] }

fn main() {
  for seed in 0..24 { drawn_fleet_skips(u64(seed)) }
  every_sender_skips()
  even_senders_skip()
}
