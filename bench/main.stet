// Times the detector on several kinds of traffic. Messages arrive a microsecond apart.

import dedup { Detector, Options }
import random

const message_count = 20_000_000

table Traffic | title: Str {
  in_order    | "in order"
  retried     | "10% sent twice"
  swapped     | "10% of pairs swapped"
  lossy       | "0.1% lost for good"
  scattered   | "random numbers"
}

data Message { sender: u64, number: u64 }

// Each message comes from a random sender, which is the worst case for the cache.
fn generate(traffic: Traffic, sender_count: Size) -> List<Message> {
  var rng = random.new(1), messages = List<Message>()
  ids = List.filled_by(sender_count, _ => rng.next())
  var counters = List.filled(sender_count, u64(0))
  while messages.size < message_count {
    pick = rng.below(sender_count)
    (sender, number) = (ids[pick], counters[pick])
    counters[pick] += 1
    if traffic is :lossy and rng.chance(0.001) { continue }
    if traffic is :swapped and rng.chance(0.1) {
      messages.push(Message { sender, number: number + 1 })
      counters[pick] += 1
    }

    messages.push(Message {
      sender,
      number: if traffic is :scattered { rng.next() } else { number },
    })

    if traffic is :retried and rng.chance(0.1) { messages.push(Message { sender, number }) }
  }

  messages
}

// Returns the nanoseconds that a message takes, and how many were new.
fn measure(messages: [Message], max_senders: dedup.SenderCount, prefetches: Bool) -> (Text, Int) {
  var detector = Detector(Options { max_senders, window: 1s }), accepted = 0
  start = Clock.monotonic()
  for at, message in messages {
    if prefetches and messages.get(at + 8) is some(later) { detector.prefetch(later.sender) }
    accepted += Int(detector.receive(message.sender, message.number, start + at * 1us) is :new)
  }

  nanoseconds = F64((Clock.monotonic() - start).micros()) * 1000.0 / F64(messages.size)
  (nanoseconds.to_fixed(1).pad_start(6), accepted)
}

fn main() {
  for sender_count in [1000, 1_000_000] {
    Console.print("{sender_count.with_commas()} senders")
    for traffic in Traffic.all {
      messages = generate(traffic, sender_count)
      (plain, accepted) = measure(messages, sender_count, false)
      (ahead, _) = measure(messages, sender_count, true)
      times = "{plain} ns a message, {ahead} ns with prefetch"
      Console.print("  {traffic.title.pad_end(22)}{times}, {accepted.with_commas()} new")
    }
  }
}
