// Runs the built package at a large size, where every answer is known in advance.

import dedup { Detector, Options, TooFarAhead, Verdict }

const sender_count = 1_000_000

data Wrong { sender: u64, number: u64, expected: Verdict, found: Verdict }

// Sends one number from every sender.
fn send_round(edit detector: Detector, number: u64, now: MonotonicTime, expected: Verdict) {
  for n in 0..sender_count {
    sender = u64(n) << 40
    found = detector.receive(sender, number, now)
    if found != expected { fail Wrong { sender, number, expected, found } }
  }
}

// Sends one number from every sender, which has to be too far ahead.
fn refuse_round(edit detector: Detector, number: u64, now: MonotonicTime, highest: u64) {
  for n in 0..sender_count {
    _ = detector.receive(u64(n) << 40, number, now) catch TooFarAhead(refusal) {
      if refusal.highest != highest { fail refusal }
      continue
    }

    panic("a stray wasn't refused")
  }
}

fn everyone_has_a_gap(start: MonotonicTime) {
  options = Options { max_senders: sender_count, window: 30s, generation_size: 2 * sender_count }
  var detector = Detector(options)
  for number in [1, 3, 5] { send_round(edit detector, u64(number), start, :new) }
  send_round(edit detector, 3, start, :duplicate)
  send_round(edit detector, 2, start + 30s, :new)
  send_round(edit detector, 4, start + 40s, :too_old)
  send_round(edit detector, 5, start + 40s, :duplicate)
  send_round(edit detector, 6, start + 40s, :new)
  if detector.straggler_blocks() != 0 { panic("stragglers outlived the window") }
}

// The stragglers need 60 times the room that there is.
fn stragglers_overflow(start: MonotonicTime) {
  var detector = Detector(Options { max_senders: sender_count, window: 30s })
  for number in [1, 3] { send_round(edit detector, u64(number), start, :new) }
  send_round(edit detector, 3, start, :duplicate)
  send_round(edit detector, 4, start, :new)
  if detector.early_rotations < sender_count / 4096 { panic("full generations weren't counted") }
  send_round(edit detector, 1, start + 1m, :too_old)
}

// The highest number is in the run, then in a tail, then written, and then in the run again.
fn everyone_sends_strays(start: MonotonicTime) {
  var detector = Detector(Options {
    max_senders: sender_count,
    window: 30s,
    generation_size: 2 * sender_count,
    max_leap: 100,
  })

  send_round(edit detector, 1, start, :new)
  refuse_round(edit detector, u64.max_value(), start, highest: 1)
  if detector.straggler_blocks() != 0 { panic("strays took room") }
  send_round(edit detector, 101, start, :new)
  for wait in [0s, 10s, 40s] { refuse_round(edit detector, 202, start + wait, highest: 101) }
  for number in [102, 202] { send_round(edit detector, u64(number), start + 40s, :new) }
}

fn one_gap_holds_back_millions(start: MonotonicTime) {
  var detector = Detector(Options { max_senders: 1, window: 30s, generation_size: 50_000 })
  for number in 0..=9_000_000 {
    if number != 1 and detector.receive(7, u64(number), start) is not :new { panic("it was new") }
  }

  if detector.receive(7, 1, start) is not :new { panic("the gap was still open") }
  if detector.straggler_blocks() != 0 { panic("closing the gap didn't absorb everything") }
  if detector.peek(7, 9_000_000) is not :duplicate { panic("the run stopped short") }
}

// The run outgrows the 28 bits that its sender's slot has for it, and is restored at these lengths,
// in millions.
fn one_run_grows_long(start: MonotonicTime, restarts: [u64]) {
  options = Options { max_senders: 1, window: 30s }
  var detector = Detector(options)
  first: u64 = 123_456_789_012
  for number in first..first + 600_000_000 {
    if detector.receive(7, number, start) is not :new { panic("it was new") }
    if number % 1_000_000 != 0 { continue }

    if restarts.has((number - first) / 1_000_000) {
      detector = Detector.restore(detector.save(start), options, start)
    }

    if (detector.peek(7, first), detector.peek(7, first - 1)) != (:duplicate, :new) {
      panic("the run lost its first number")
    }
  }
}

fn main() {
  start = Clock.monotonic()
  everyone_has_a_gap(start)
  stragglers_overflow(start)
  everyone_sends_strays(start)
  one_gap_holds_back_millions(start)
  one_run_grows_long(start, restarts: [])
  one_run_grows_long(start, restarts: [100, 200, 500])
}
