// Times skips in the built package, for whole fleets that restart and for one large sender.

import dedup { Detector, Options }
import random
import ./helpers { send, send_round, start, time_since }

const sender_count = 1_000_000

// It's above every number that the scattered and the drawn fleets send.
const far_target: u64 = 1 << 60

fn check(is_right: Bool, what: Str) {
  if not is_right { panic("it should be that {what}") }
}

// Each of these senders skips ahead. It gives up as soon as that has taken too long.
fn skip_all(
  edit detector: Detector,
  senders: [u64],
  target: u64,
  now: MonotonicTime,
  allowed: Duration,
) {
  began = Clock.monotonic()
  for sender in senders {
    check(detector.receive_skip(sender, target, now) is :new, "a skip is new")
    _ = time_since(began, allowed)
  }

  Log.line("{senders.size} senders skipped to {target} in {Clock.monotonic() - began}")
}

// Every sender has stragglers in two generations, and then they all restart at once. That would
// take many minutes if each skip read all the others' stragglers.
fn everyone_skips(older: u64, newer: u64, target: u64) {
  options = Options { max_senders: sender_count, window: 30s, generation_size: 2 * sender_count }
  senders = List.filled_by(sender_count, n => u64(n))
  var detector = Detector(options)
  for number in [1000, older] { send_round(edit detector, senders, number, :new) }
  now = start + 10s
  send_round(edit detector, senders, newer, :new, now)

  skip_all(edit detector, senders, target, now, allowed: 30s)
  if detector.straggler_blocks() != 0 { panic("skipping didn't give back all the room") }

  detector = Detector.restore(detector.save(now), Options { ..options, generation_size: 1 }, now)
  for number in [1001, older, newer] { send_round(edit detector, senders, number, :too_old, now) }
  send_round(edit detector, senders, target, :duplicate, now)
  send_round(edit detector, senders, target + 1, :new, now)
  if detector.early_rotations != 0 { panic("there was an early rotation") }
}

// Senders 1 to 200,000 each have three stragglers, a million apart. The last two come after pauses.
fn scattered_fleet(pause: Duration) -> Detector {
  var detector = Detector(Options { max_senders: 200_000, window: 5m, generation_size: 1_000_000 })
  for round, time in [0s, 0s, pause, 2 * pause] {
    for sender in 1..=200_000 {
      send(edit detector, u64(sender), u64(round * 1_000_000 + 1), :new, start + time)
    }
  }

  check(detector.straggler_blocks() == 600_000, "each straggler has a block")
  detector
}

fn every_sender_skips() {
  var detector = scattered_fleet(0s)
  skip_all(edit detector, List.filled_by(200_000, n => u64(n + 1)), far_target, start, allowed: 3s)
  check(detector.straggler_blocks() == 0, "no block is held")
  check(detector.early_rotations == 0, "there was no early rotation")
}

fn even_senders_skip() {
  var detector = scattered_fleet(100s)
  now = start + 200s
  senders = List.filled_by(100_000, n => u64(2 * n + 2))
  skip_all(edit detector, senders, far_target, now, allowed: 3s)
  check(detector.straggler_blocks() == 300_000, "the odd senders' blocks are held")
  check(detector.receive(1, 2_000_001, now) is :duplicate, "an odd sender's straggler is kept")
  check(detector.receive(1, 2, now) is :new, "an odd sender's gap is open")
  check(detector.receive(2, 2_000_001, now) is :too_old, "an even sender's straggler is dropped")
}

// Some senders skip, and others stay. Each kind holds 200,000 stragglers, among few senders or
// many. They lie on both sides of the runs, near or far, in one generation or several.
fn drawn_fleet_skips(seed: u64) {
  var rng = random.new(seed)
  (skipping, staying) = (any_fleet_size(edit rng), any_fleet_size(edit rng))
  reach = [1 << 16, 1 << 30, 1 << 50][rng.below(3)]
  pause = [0s, 100us, 150us][rng.below(3)]
  options = Options { max_senders: 200_000, window: 30s, generation_size: 500_000, seed }
  var detector = Detector(options), now = start
  for sender in 0..skipping + staying { _ = detector.receive(u64(sender), 1 << 55, now) }
  for n in 0..200_000 {
    for sender in [n % skipping, skipping + n % staying] {
      _ = detector.receive(u64(sender), u64((1 << 55) + rng.between(-reach, reach)), now)
    }

    now += pause
  }

  if rng.chance(0.3) {
    detector = Detector.restore(detector.save(now), options, now)
  }

  var senders = List.filled_by(skipping, n => u64(n))
  rng.shuffle(edit senders)

  // Only a few may skip, so that they can't hide what the others' stragglers cost them.
  senders.truncate([skipping, skipping.ceil_div(20)][rng.below(2)])
  stragglers = 200_000 / skipping * senders.size
  skip_all(edit detector, senders, far_target, now, allowed: 200ms + stragglers * 5us)
}

fn any_fleet_size(edit rng: random.Rng) -> Size { [1, 100, 5000, 50_000][rng.below(4)] }

// One sender's stragglers nearly fill all the generations, and lie `spacing` apart.
fn one_sender_holds_millions(spacing: u64, count: u64) {
  var detector = Detector(Options { max_senders: 2, window: 30s, generation_size: 500_000 })
  for n in 0..count {
    if n != 1 and detector.receive(7, n * spacing, start) is not :new { panic("it was new") }
  }

  for number in [1, 3] { _ = detector.receive(8, u64(number), start) }
  (blocks, began) = (detector.straggler_blocks(), Clock.monotonic())
  if detector.receive_skip(7, u64.max_value(), start) is not :new { panic("the skip was new") }
  Log.line("one skip dropped {blocks - 1} blocks in {Clock.monotonic() - began}")
  if detector.straggler_blocks() != 1 { panic("only the other sender's block should be left") }
  if detector.receive(8, 2, start) is not :new { panic("the other sender's gap was open") }
}

fn main() {
  for seed in 0..24 { drawn_fleet_skips(u64(seed)) }
  every_sender_skips()
  even_senders_skip()
  for target in [2000, u64.max_value() - 1] { everyone_skips(older: 1002, newer: 1200, target) }

  everyone_skips(older: 900, newer: 1 << 40, target: 1 << 41)
  everyone_skips(older: 1002, newer: 1 << 40, target: 1 << 41)
  one_sender_holds_millions(spacing: 1, count: 120_000_000)
  one_sender_holds_millions(spacing: 1 << 40, count: 1_900_000)
}
