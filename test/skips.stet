// Skips ahead in the built package at large sizes, where every answer is known in advance.

import dedup { Detector, Options, Verdict }

const sender_count = 1_000_000

const start = MonotonicTime.distant_past() + 24h

data Wrong { sender: u64, number: u64, expected: Verdict, found: Verdict }

data TooSlow { spent: Duration }

// Sends one number from every sender.
fn send_round(edit detector: Detector, number: u64, now: MonotonicTime, expected: Verdict) {
  for sender in 0..u64(sender_count) {
    found = detector.receive(sender, number, now)
    if found != expected { fail Wrong { sender, number, expected, found } }
  }
}

// Every sender has stragglers in two generations, and then they all restart at once. That would
// take many minutes if each skip read all the others' stragglers.
fn everyone_skips(older: u64, newer: u64, target: u64) {
  options = Options { max_senders: sender_count, window: 30s, generation_size: 2 * sender_count }
  var detector = Detector(options)
  for number in [1000, older] { send_round(edit detector, number, start, :new) }
  now = start + 10s
  send_round(edit detector, newer, now, :new)

  began = Clock.monotonic()
  for sender in 0..u64(sender_count) {
    found = detector.receive_skip(sender, target, now)
    if found is not :new { fail Wrong { sender, number: target, expected: :new, found } }
    if sender % 1000 == 999 and Clock.monotonic() - began > 30s {
      fail TooSlow { spent: Clock.monotonic() - began }
    }
  }

  Log.line("every sender skipped to {target} in {Clock.monotonic() - began}")
  if detector.straggler_blocks() != 0 { panic("skipping didn't give back all the room") }

  detector = Detector.restore(detector.save(now), Options { ..options, generation_size: 1 }, now)
  for number in [1001, older, newer] { send_round(edit detector, number, now, :too_old) }
  send_round(edit detector, target, now, :duplicate)
  send_round(edit detector, target + 1, now, :new)
  if detector.early_rotations != 0 { panic("there was an early rotation") }
}

// One sender's stragglers nearly fill all the generations, and lie `spacing` apart.
fn one_sender_holds_millions(spacing: u64, count: u64) {
  var detector = Detector(Options { max_senders: 2, window: 30s, generation_size: 500_000 })
  for n in 0..count {
    if n != 1 and detector.receive(7, n * spacing, start) is not :new { panic("it was new") }
  }

  for number in [1, 3] { _ = detector.receive(8, u64(number), start) }
  (blocks, began) = (detector.straggler_blocks(), Clock.monotonic())
  if detector.receive_skip(7, u64.max_value(), start) is not :new { panic("the skip was new") }
  Log.line("one skip dropped {blocks - 1} blocks in {Clock.monotonic() - began}")
  if detector.straggler_blocks() != 1 { panic("only the other sender's block should be left") }
  if detector.receive(8, 2, start) is not :new { panic("the other sender's gap was open") }
}

fn main() {
  for target in [2000, u64.max_value() - 1] { everyone_skips(older: 1002, newer: 1200, target) }

  everyone_skips(older: 900, newer: 1 << 40, target: 1 << 41)
  everyone_skips(older: 1002, newer: 1 << 40, target: 1 << 41)
  one_sender_holds_millions(spacing: 1, count: 120_000_000)
  one_sender_holds_millions(spacing: 1 << 40, count: 1_900_000)
}
