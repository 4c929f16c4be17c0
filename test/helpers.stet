// What the scripts in this folder share. They run the built package at sizes that are too large for
// the tests in tests/, on traffic whose every answer is known in advance.

import dedup { Detector, Verdict }

pub const start = MonotonicTime.distant_past() + 24h

pub data Wrong { sender: u64, number: u64, expected: Verdict, found: Verdict }

pub data TooSlow { spent: Duration, allowed: Duration }

// Returns the time since `began`, which has to be less than what's allowed.
pub fn time_since(began: MonotonicTime, allowed: Duration) -> Duration {
  spent = Clock.monotonic() - began
  if spent >= allowed { fail TooSlow { spent, allowed } }
  spent
}

pub fn send(
  edit detector: Detector,
  sender: u64,
  number: u64,
  expected: Verdict,
  now: MonotonicTime = start,
) {
  found = detector.receive(sender, number, now)
  if found != expected { fail Wrong { sender, number, expected, found } }
}

// Sends one number from each of the senders.
pub fn send_round(
  edit detector: Detector,
  senders: [u64],
  number: u64,
  expected: Verdict,
  now: MonotonicTime = start,
) {
  for sender in senders { send(edit detector, sender, number, expected, now) }
}
