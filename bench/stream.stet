// A busy consumer's stream, with a delivery every microsecond.
//
// One sender in a thousand is busy, and those send half of the traffic. Each sender counts upward
// from its own start, in bursts of 1 to 8 messages. Of the messages, 3 in 100 are delivered again
// within five seconds, 1 in 100 is late by up to two seconds, and 1 in 10,000 is lost.

import random

pub data Delivery { sender: u64, number: u64, now: MonotonicTime }

pub type Stream {
  rng: random.Rng,
  sources: List<Source>,
  // The repeats and the late messages that are on their way.
  delayed: Heap<Delivery> = Heap(),
  now: MonotonicTime,
  source: Int = 0,
  left_in_burst: Int = 0,
}

data Source { id: u64, next: u64 }

pub fn Stream.new(sender_count: Size, start: MonotonicTime) -> Stream {
  require sender_count >= 1000

  var rng = random.new(1)
  sources = List.filled_by(sender_count, _ => Source { id: rng.next(), next: rng.next() / 2 })
  Stream { rng, sources, now: start }
}

pub fn Stream.next(edit self) -> Delivery {
  @now += 1us
  if @delayed.peek() is some(first) and first.now <= @now {
    due = @delayed.pop(is_earlier) else panic("it was just seen")
    return Delivery { ..due, now: @now }
  }

  loop {
    sent = @send()
    fate = @rng.below(10_000)
    if fate == 0 { continue }
    if fate <= 100 {
      @delay(sent, 2s)
      continue
    }

    if fate <= 400 { @delay(sent, 5s) }
    return sent
  }
}

fn Stream.send(edit self) -> Delivery {
  if @left_in_burst == 0 {
    busy = @sources.size / 1000
    @source = if @rng.chance(0.5) {
      @rng.below(busy)
    } else {
      busy + @rng.below(@sources.size - busy)
    }

    @left_in_burst = 1 + @rng.below(8)
  }

  @left_in_burst -= 1
  edit source = @sources[@source]
  source.next += 1
  Delivery { sender: source.id, number: source.next, now: @now }
}

fn Stream.delay(edit self, delivery: Delivery, longest: Duration) {
  wait = (1 + @rng.below(longest.micros())) * 1us
  @delayed.push(Delivery { ..delivery, now: @now + wait }, is_earlier)
}

fn is_earlier(a: Delivery, b: Delivery) -> Bool { a.now < b.now }
