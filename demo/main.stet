// A consumer that books payments from shop tills. The tills retry, and their network reorders and
// delays messages, but no payment may be booked twice.

import dedup { Detector, Options }

data Payment { till: u64, receipt: u64, cents: Int }

// Each delivery, with how long after the start it arrives.
const deliveries: List<(Duration, Payment)> = [
  (0s, Payment { till: 7, receipt: 1, cents: 450 }),
  (1s, Payment { till: 7, receipt: 1, cents: 450 }),   // A retry.
  (2s, Payment { till: 7, receipt: 3, cents: 1200 }),  // It overtook receipt 2.
  (3s, Payment { till: 7, receipt: 2, cents: 300 }),
  (4s, Payment { till: 9, receipt: 801, cents: 990 }),
  (5s, Payment { till: 9, receipt: 803, cents: 150 }),
  (300s, Payment { till: 9, receipt: 802, cents: 700 }),  // Its gap was given up long ago.
  (301s, Payment { till: 7, receipt: 3, cents: 1200 }),   // With no gap, a run never expires.
]

fn main() {
  var detector =
    Detector(Options { max_senders: 1000, window: 1m, seed: u64(Random.below(1 << 32)) })
  var booked = 0
  start = Clock.monotonic()
  for (delay, payment) in deliveries {
    // A real consumer passes Clock.monotonic() itself.
    outcome = match detector.receive(payment.till, payment.receipt, start + delay) {
      :new => {
        booked += payment.cents
        "booked"
      }
      :duplicate => "dropped as a duplicate"
      :too_old => "too old to tell, so set aside to check against the books"
    }

    Console.print("till {payment.till}, receipt {payment.receipt}: {outcome}")
  }

  Console.print("{booked} cents booked")
}
