// Runs the built package at a large size, where every answer is known in advance.

import dedup { Detector, Options, TooFarAhead }
import ./helpers { send_round, start }

const sender_count = 1_000_000

// Sends one number from each of the senders, which has to be too far ahead.
fn refuse_round(
  edit detector: Detector,
  senders: [u64],
  number: u64,
  now: MonotonicTime,
  highest: u64,
) {
  for sender in senders {
    _ = detector.receive(sender, number, now) catch TooFarAhead(refusal) {
      if refusal.highest != highest { fail refusal }
      continue
    }

    panic("a stray wasn't refused")
  }
}

fn everyone_has_a_gap(senders: [u64]) {
  options = Options { max_senders: sender_count, window: 30s, generation_size: 2 * sender_count }
  var detector = Detector(options)
  for number in [1, 3, 5] { send_round(edit detector, senders, u64(number), :new) }
  send_round(edit detector, senders, 3, :duplicate)
  send_round(edit detector, senders, 2, :new, start + 30s)
  send_round(edit detector, senders, 4, :too_old, start + 40s)
  send_round(edit detector, senders, 5, :duplicate, start + 40s)
  send_round(edit detector, senders, 6, :new, start + 40s)
  if detector.straggler_blocks() != 0 { panic("stragglers outlived the window") }
}

// The stragglers need 60 times the room that there is.
fn stragglers_overflow(senders: [u64]) {
  var detector = Detector(Options { max_senders: sender_count, window: 30s })
  for number in [1, 3] { send_round(edit detector, senders, u64(number), :new) }
  send_round(edit detector, senders, 3, :duplicate)
  send_round(edit detector, senders, 4, :new)
  if detector.early_rotations < sender_count / 4096 { panic("full generations weren't counted") }
  send_round(edit detector, senders, 1, :too_old, start + 1m)
}

// The highest number is in the run, then in a tail, then written, and then in the run again.
fn everyone_sends_strays(senders: [u64]) {
  var detector = Detector(Options {
    max_senders: sender_count,
    window: 30s,
    generation_size: 2 * sender_count,
    max_leap: 100,
  })

  send_round(edit detector, senders, 1, :new)
  refuse_round(edit detector, senders, u64.max_value(), start, highest: 1)
  if detector.straggler_blocks() != 0 { panic("strays took room") }
  send_round(edit detector, senders, 101, :new)
  for wait in [0s, 10s, 40s] {
    refuse_round(edit detector, senders, 202, start + wait, highest: 101)
  }

  for number in [102, 202] {
    send_round(edit detector, senders, u64(number), :new, start + 40s)
  }
}

// The run outgrows the 28 bits that its sender's slot has for it, and is restored at these lengths,
// in millions.
fn one_run_grows_long(restarts: [u64]) {
  options = Options { max_senders: 1, window: 30s }
  var detector = Detector(options)
  first: u64 = 123_456_789_012
  for number in first..first + 600_000_000 {
    if detector.receive(7, number, start) is not :new { panic("it was new") }
    if number % 1_000_000 != 0 { continue }

    if restarts.has((number - first) / 1_000_000) {
      detector = Detector.restore(detector.save(start), options, start)
    }

    if (detector.peek(7, first), detector.peek(7, first - 1)) != (:duplicate, :new) {
      panic("the run lost its first number")
    }
  }
}

fn main() {
  senders = List.filled_by(sender_count, n => u64(n) << 40)
  everyone_has_a_gap(senders)
  stragglers_overflow(senders)
  everyone_sends_strays(senders)
  one_run_grows_long(restarts: [])
  one_run_grows_long(restarts: [100, 200, 500])
}
