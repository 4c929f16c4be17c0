// Times the detector on 200 seconds of a busy consumer's stream. The stream is made a batch at a
// time, and only the calls of `receive` are timed.

import dedup { Detector, Options }
import ./stream { Delivery, Stream }

const sender_count = 1_000_000
const batch_size = 1_000_000
const batch_count = 200

// This is the smallest size at which no generation fills early.
const generation_size = 23_274

data Counts { new: Int = 0, duplicate: Int = 0, too_old: Int = 0 }

fn consume(edit detector: Detector, batch: [Delivery], edit counts: Counts) {
  for delivery in batch {
    match detector.receive(delivery.sender, delivery.number, delivery.now) {
      :new => counts.new += 1
      :duplicate => counts.duplicate += 1
      :too_old => counts.too_old += 1
    }
  }
}

fn main() {
  var detector = Detector(Options { max_senders: sender_count, window: 10s, generation_size })
  var stream = Stream(sender_count, Clock.monotonic())
  var batch = List<Delivery>(), counts = Counts {}, spent = 0s
  for _ in 0..batch_count {
    batch.clear()
    for _ in 0..batch_size { batch.push(stream.next()) }

    start = Clock.monotonic()
    consume(edit detector, batch, edit counts)
    spent += Clock.monotonic() - start
  }

  nanoseconds = F64(spent.micros()) * 1000.0 / F64(batch_count * batch_size)
  Log.line("{spent}, or {nanoseconds.to_fixed(2)} ns a delivery")
  Console.print("{counts.new} new, {counts.duplicate} duplicates, {counts.too_old} too old")
  Console.print("{detector.straggler_blocks()} blocks, {detector.early_rotations} early rotations")
}
