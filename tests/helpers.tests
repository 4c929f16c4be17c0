// What the tests of single cases share.

import dedup { Detector, Options }

// A test's clock starts a day after the earliest time, so that it can also go back.
pub fn at(time: Duration) -> MonotonicTime { MonotonicTime.distant_past() + 24h + time }

// Receives each of the numbers, and returns the verdicts' names.
pub fn send(edit detector: Detector, numbers: [u64], time: Duration = 0s, sender: u64 = 1) -> Text {
  numbers.map(number => detector.receive(sender, number, at(time)).name).join(" ")
}

// A detector that has accepted these numbers from sender 1.
pub fn after(numbers: [u64], options: Options) -> Detector {
  var detector = Detector(options)
  for number in numbers { expect detector.receive(1, number, at(0s)) == :new }
  detector
}
