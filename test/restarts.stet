// Saves and restores the built package at large sizes, where every answer is known in advance.
// The clock never moves, so no gap is given up.

import dedup { Detector, Options, TooManySenders }
import ./helpers { send, send_round, start, time_since }

const million: u64 = 1_000_000

fn restarted(saved: Detector, options: Options) -> Detector {
  began = Clock.monotonic()
  bytes = saved.save(start)
  saving = time_since(began, allowed: 1s)
  restored = Detector.restore(bytes, Options { ..options, seed: 99 }, start)
  restoring = time_since(began + saving, allowed: 1s)
  Log.line("{bytes.size} bytes, saved in {saving} and restored in {restoring}")

  if bytes.size > 256 + 32 * (saved.sender_count() + saved.straggler_blocks()) {
    panic("the snapshot is too large")
  }

  if restored.straggler_blocks() != saved.straggler_blocks() { panic("the blocks changed") }
  restored
}

fn a_million_senders() {
  top = u64.max_value()
  options = Options { max_senders: 1_000_002, window: 30s }
  senders = List.filled_by(Size(million), n => u64(n + 1))
  extremes = [(top, u64(0)), (top, top), (u64(0), top)]
  var saved = Detector(options)
  for (sender, number) in extremes { send(edit saved, sender, number, :new) }
  for number in 1..=3 { send_round(edit saved, senders, u64(number), :new) }

  var detector = restarted(saved, options)
  for (sender, number) in extremes { send(edit detector, sender, number, :duplicate) }
  for number in 1..=3 { send_round(edit detector, senders, u64(number), :duplicate) }
  send(edit detector, top, top - 1, :new)
  send(edit detector, 0, 0, :new)
  send_round(edit detector, senders, 4, :new)
  _ = detector.receive(million + 1, 1, start) catch TooManySenders(_) { return }
  panic("one sender too many wasn't refused")
}

fn a_gap_for_each_of_many_senders() {
  options = Options { max_senders: 200_000, window: 30s, generation_size: 200_001 }
  var saved = Detector(options)
  for sender in 0..200_000 {
    for number in [1, 3, 5, 6] { send(edit saved, u64(sender), u64(number), :new) }
  }

  var detector = restarted(saved, options)
  for sender in 0..200_000 {
    for number in [1, 3, 5, 6] { send(edit detector, u64(sender), u64(number), :duplicate) }
    for number in [2, 4] { send(edit detector, u64(sender), u64(number), :new) }
  }

  if detector.straggler_blocks() != 0 { panic("closing the gaps didn't absorb everything") }
}

// Most of the numbers are in older generations that filled, and the rest are a tail.
fn one_gap_holds_back_millions(is_restarted: Bool) {
  options = Options { max_senders: 1, window: 30s, generation_size: 50_000 }
  var detector = Detector(options)
  for number in 0..=9 * million {
    if number != 1 { send(edit detector, 7, number, :new) }
  }

  if is_restarted { detector = restarted(detector, options) }
  send(edit detector, 7, 1, :new)
  if detector.straggler_blocks() != 0 { panic("closing the gap didn't absorb everything") }
  if detector.peek(7, 9 * million) is not :duplicate { panic("the run stopped short") }
  send(edit detector, 7, 9 * million, :duplicate)
  send(edit detector, 7, 9 * million + 1, :new)
}

fn main() {
  a_million_senders()
  a_gap_for_each_of_many_senders()
  for is_restarted in [false, true] { one_gap_holds_back_millions(is_restarted) }
}
