// Snapshots that have the right checksum, but that no detector saved. They needn't be refused, but
// they mustn't break a later call.

import crc
import dedup { DamagedSnapshot, Detector, DoesNotFit, Options }
import random
import ./traffic { Delivery, GenerationSize, Step }

const options = Options { max_senders: 2, window: 30s, generation_size: 1 }
const now = MonotonicTime.distant_past()

data Record { kind: u8, sender: u64, first: u64, second: u64 }

fn forged(records: [Record], early_rotations: Int = 0) -> List<u8> {
  var bytes = copy "dedup v1".bytes
  for number in [48 + 25 * records.size, (10s).micros(), 0, early_rotations] {
    bytes.put_le64(u64.wrap(number))
  }

  for record in records {
    bytes.push(record.kind)
    for number in [record.sender, record.first, record.second] { bytes.put_le64(number) }
  }

  bytes.put_le64(crc.crc64(0, bytes))
  bytes
}

fn run(first: u64, last: u64) -> Record { Record { kind: 4, sender: 1, first, second: last } }

fn block(age: u8, number: u64, bits: u64) -> Record {
  Record { kind: age, sender: 1, first: number, second: bits }
}

test "records that contradict each other, or name no numbers, are damaged" {
  records: List<Record> = each(
    [run(2, 1)],
    [run(1, 1), run(5, 5)],
    [block(1, 1, 1)],
    [block(1, 1, 1), run(1, 1)],
    [run(1, 1), block(1, 1, 0)],
    [run(1, 1), block(1, 1 << 58, 1)],
    [run(0, 200), block(1, 1, 1)],
    [run(1, 63), block(1, 1, 1)],
    [run(64, 64), block(1, 0, 1 << 63)],
    [run(1, 1), block(1, 1, 0b011), block(2, 1, 0b110)],
  )

  expect Detector.restore(forged(records), options, now) fails DamagedSnapshot {}
}

test "records that only come close to that are restored" {
  records = [run(65, 126), block(1, 0, 1 << 63), block(2, 0, 1 << 62), block(3, 2, 1)]
  expect Detector.restore(forged(records), options, now).straggler_blocks() == 3
}

test "a count of early rotations that could overflow is damaged" {
  count = each(-1, 1 << 62, Int.max_value())
  expect Detector.restore(forged([], count), options, now) fails DamagedSnapshot {}
}

test "the highest count that's restored goes on counting" {
  var detector = Detector.restore(forged([run(1, 1)], (1 << 62) - 1), options, now)
  expect detector.receive(1, 3, now) == :new and detector.early_rotations == 1 << 62
}

// Whatever it was restored from, it calls no message new twice, and can be saved and restored.
fn carry_on(take detector: Detector, chosen: Options, deliveries: [Delivery]) {
  var judged = Set<(u64, u64)>()
  for delivery in deliveries {
    verdict = delivery.send(edit detector) catch _ { continue }
    expect verdict is not :new or not judged.has((delivery.sender, delivery.number))
    judged.add((delivery.sender, delivery.number))
  }

  again = Detector.restore(detector.save(now), chosen, now)
  expect again.straggler_blocks() == detector.straggler_blocks()
}

fn try_forgery(bytes: [u8], given: Options, deliveries: [Delivery]) {
  var chosen = given
  detector = Detector.restore(bytes, chosen, now) catch e {
    DoesNotFit(offer) = e else return
    chosen = traffic.retried(chosen, offer)
    Detector.restore(bytes, chosen, now) catch DamagedSnapshot(_) { return }
  }

  carry_on(detector, chosen, deliveries)
}

test "no bytes break a restore" (bytes: List<u8>) {
  expect Detector.restore(bytes, options, now) fails DamagedSnapshot {}
}

test "no records break a later call" (
  records: List<Record>,
  steps: List<Step>,
  size: GenerationSize,
) {
  scene = traffic.scripted(steps, size, 0)
  try_forgery(forged(records), scene.options, scene.deliveries)
  try_forgery(forged(records), scene.options, scene.marked(0, 0.3).deliveries)
}

test "no change to a real snapshot breaks a later call" (seed: u64) {
  var rng = random.new(seed)
  scene = traffic.with_strays(rng.next(), 400)
  half = scene.deliveries.size / 2
  var saved = Detector(scene.options)
  for delivery in scene.deliveries[..half] {
    _ = saved.receive(delivery.sender, delivery.number, delivery.now) catch _ { continue }
  }

  for _ in 0..10 {
    var bytes = saved.save(scene.deliveries[half].now)
    end = bytes.size - 8
    for _ in 0..=rng.below(3) {
      at = rng.below(end)
      bytes[at] = [0, 255, bytes[at] ^ 1, u8(rng.below(256))][rng.below(4)]
    }

    bytes.store_le64(end, crc.crc64(0, bytes[..end]))
    try_forgery(bytes, scene.options, scene.deliveries)
    try_forgery(bytes, scene.options, scene.marked(seed, 0.1).deliveries)
  }
}
