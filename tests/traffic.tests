// Makes deliveries for the other tests: short lists of any kind, and long lifelike ones.

import dedup { Detector, DoesNotFit, Leap, Options, Verdict }
import random

pub data Delivery { sender: u64, number: u64, now: MonotonicTime, is_skip: Bool = false }

// Receives it in the way that it's marked, on a clock that's ahead of the scene's by `shift`.
pub fn Delivery.send(self, edit detector: Detector, shift: Duration = 0s) -> Verdict {
  if @is_skip { return detector.receive_skip(@sender, @number, @now + shift) }

  detector.receive(@sender, @number, @now + shift)
}

// A save and a restore, at one moment of the scene. From then on, the consumer's clock is ahead of
// the scene's by `shift`. The options may be too small.
pub data Restart { now: MonotonicTime, shift: Duration, options: Options }

// Each restart is kept under the index of the delivery that follows it.
pub data Scene { options: Options, deliveries: List<Delivery>, restarts: Map<Int, Restart> = Map() }

// The others don't divide into thirds.
fn any_window(edit rng: random.Rng) -> dedup.Window {
  [30s, 30s, 30s, 1us, 2s, 7s + 1us, 1000h + 1us][rng.below(7)]
}

// Ids that are at the ends of their range, differ only in their high bits, or are random.
fn any_ids(edit rng: random.Rng, count: Size) -> List<u64> {
  List.filled_by(count, n => {
    [u64(n), u64.max_value() - u64(n), u64(n) << 48, rng.next()][rng.below(4)]
  })
}

fn start() -> MonotonicTime { MonotonicTime.distant_past() + 1000h }

// Numbers gather at both ends of their range and at a block's edge, so that they often touch.
pub table Region | base: u64 {
  bottom         | 0
  block_edge     | 60
  top            | 0xffff_ffff_ffff_fff8
}

pub type SenderId = u64 where it < 3
pub type Nearby = u64 where it < 8
pub type Seconds = Int where -15 <= it <= 45
pub type GenerationSize = Int where 1 <= it <= 8
pub type Step = deliver(SenderId, Region, Nearby) | wait(Seconds)

// There's room for two of the three senders.
pub fn scripted(steps: [Step], generation_size: GenerationSize, seed: u64) -> Scene {
  var deliveries = List<Delivery>(), now = start()
  for step in steps {
    match step {
      :deliver(sender, region, n) =>
        deliveries.push(Delivery { sender, number: region.base + n, now })
      :wait(seconds) => now += seconds * 1s
    }
  }

  Scene { options: Options { max_senders: 2, window: 30s, generation_size, seed }, deliveries }
}

// Senders count upward, while their messages are lost, delayed and repeated, and the clock now and
// then jumps either way. The seed also picks how rough the traffic is.
pub fn lifelike(seed: u64, count: Size) -> Scene {
  var rng = random.new(seed)
  sender_count = [1, 3, 12][rng.below(3)]
  generation_size = [1, 3, 10, 1000][rng.below(4)]
  loss = [0.0, 0.01, 0.3][rng.below(3)]
  max_delay = [3, 40, 400][rng.below(3)]
  tick = [1ms, 100ms, 1s][rng.below(3)]
  window = any_window(edit rng)
  ids = any_ids(edit rng, sender_count)

  bases = [0, 1 << 32, u64.max_value() - u64(count)]
  var next = List.filled_by(sender_count, _ => bases[rng.below(3)])
  var in_flight = List<(Int, u64, u64)>()
  for sent_at in 0..count {
    sender = rng.below(sender_count)
    copies = if rng.chance(loss) { 0 } else if rng.chance(0.3) { 2 } else { 1 }
    for _ in 0..copies {
      delay = if rng.chance(0.3) { rng.below(max_delay) } else { 0 }
      in_flight.push((sent_at + delay, ids[sender], next[sender]))
    }

    next[sender] += 1
  }

  in_flight.sort_by(((arrival, _, _)) => arrival)
  var deliveries = List<Delivery>(), now = start()
  for (_, sender, number) in in_flight {
    now += if rng.chance(0.005) { rng.between(-20, 60) * 1s } else { tick }
    deliveries.push(Delivery { sender, number, now })
  }

  Scene { options: Options { max_senders: 11, window, generation_size, seed }, deliveries }
}

// Senders send long bursts that are mostly in order, as the fast paths expect. Now and then one
// leaps ahead, by a block or by about as far as a list of stretches can reach, or a repeat comes
// from the distant past. There may be more senders than lists.
pub fn bursty(seed: u64, count: Size) -> Scene {
  var rng = random.new(seed)
  sender_count = [1, 2, 5][rng.below(3)]
  generation_size = [4, 16, 40, 1000][rng.below(4)]
  lateness = [0.005, 0.03, 0.2][rng.below(3)]
  max_delay = [10, 150, count][rng.below(3)]
  tick = [10ms, 60ms, 200ms][rng.below(3)]
  window = any_window(edit rng)
  ids = any_ids(edit rng, sender_count)

  bases = [0, (1 << 62) - 100, u64.max_value() - 200]
  var next = List.filled_by(sender_count, _ => bases[rng.below(3)])
  var in_flight = List<(Int, u64, u64)>(), sender = 0
  for sent_at in 0..count {
    if rng.chance(0.05) { sender = rng.below(sender_count) }
    if rng.chance(0.006) {
      next[sender] +%= u64([1, 1, 64, 32_700, 32_770, 70_000][rng.below(6)])
    }

    delay = if rng.chance(lateness) { rng.below(max_delay) } else { 0 }
    in_flight.push((sent_at + delay, ids[sender], next[sender]))
    if rng.chance(0.1) {
      in_flight.push((sent_at + rng.below(count), ids[sender], next[sender]))
    }

    // A sender that passes the largest number starts again from 0.
    next[sender] +%= 1
  }

  in_flight.sort_by(((arrival, _, _)) => arrival)
  deliveries = in_flight.map(((arrival, id, number)) => {
    Delivery { sender: id, number, now: start() + tick * arrival }
  })

  Scene { options: Options { max_senders: 5, window, generation_size, seed }, deliveries }
}

// Up to hundreds of senders each send a few numbers around a block's edge, in any order. They fill
// the table of senders or overflow it, and most have a gap open at once. The clock moves by a
// microsecond either side of a third of the window, where a rotation is or isn't due.
pub fn crowded(seed: u64, count: Size) -> Scene {
  var rng = random.new(seed)
  max_senders = [1, 13, 64, 300][rng.below(4)]
  generation_size = [1, 5, 70, 1000][rng.below(4)]
  window = any_window(edit rng)
  ids = any_ids(edit rng, max_senders + rng.below(max_senders))

  var deliveries = List<Delivery>(), now = start()
  for _ in 0..count {
    if rng.chance(0.02) { now += window / 3 + rng.between(-1, 1) * 1us }
    sender = ids[rng.below(ids.size)]
    deliveries.push(Delivery { sender, number: sender *% 64 +% u64(60 + rng.below(8)), now })
  }

  Scene { options: Options { max_senders, window, generation_size, seed }, deliveries }
}

// A scene with a limit on leaps.
pub fn Scene.limited(self, max_leap: Leap) -> Scene {
  Scene { ..self, options: Options { ..@options, max_leap } }
}

// Limits that fall inside a region, between two, and just short of the whole range.
pub const scripted_leaps: List<Leap> = [1, 2, 5, 56, u64.max_value() - 4]

fn any_long_scene(edit rng: random.Rng, count: Size) -> Scene {
  match rng.below(3) {
    0 => lifelike(rng.next(), count)
    1 => bursty(rng.next(), count)
    else => crowded(rng.next(), count)
  }
}

// Any of the long kinds of traffic, with a limit on leaps. Now and then a corrupt copy follows a
// message. Its number is anything at all, or is ahead by about the limit.
pub fn with_strays(seed: u64, count: Size) -> Scene {
  var rng = random.new(seed)
  scene = any_long_scene(edit rng, count)
  max_leap = Leap([1, 2, 5, 65, 400, 32_771, 1 << 40][rng.below(7)])
  near_limit = [0.0, 0.01, 0.1][rng.below(3)]
  var deliveries = List<Delivery>()
  for delivery in scene.deliveries {
    deliveries.push(delivery)
    if rng.chance(0.05) { deliveries.push(Delivery { ..delivery, number: rng.next() }) }
    if rng.chance(near_limit) {
      number = delivery.number +% (max_leap - 1 + u64(rng.below(3)))
      deliveries.push(Delivery { ..delivery, number })
    }
  }

  Scene { ..scene, deliveries }.limited(max_leap)
}

// The scene with a restart before some of its deliveries. Each has a new seed and a new clock, and
// some have other options too.
pub fn Scene.interrupted(self, seed: u64, chance: F64) -> Scene {
  var rng = random.new(seed), options = @options, restarts = Map<Int, Restart>()
  change = [0.0, 0.1, 0.5][rng.below(3)]
  for index, delivery in @deliveries {
    if not rng.chance(chance) { continue }

    options.seed = rng.next()
    if rng.chance(change) { options.max_senders = [1, 3, 12, 400][rng.below(4)] }
    if rng.chance(change) { options.generation_size = [1, 4, 70, 1000][rng.below(4)] }
    if rng.chance(change) { options.window = any_window(edit rng) }
    if rng.chance(change) { options.max_leap = [1, 65, u64.max_value()][rng.below(3)] }

    now = delivery.now + [0s, 0s, -1us, -25s, 25s][rng.below(5)]
    restarts[index] = Restart { now, shift: [0s, 1us, -7s, -900h, 9000h][rng.below(5)], options }
  }

  Scene { ..self, restarts }
}

// Any of the long kinds of traffic, with or without strays, and with restarts.
pub fn with_restarts(seed: u64, count: Size) -> Scene {
  var rng = random.new(seed)
  scene = if rng.chance(0.3) {
    with_strays(rng.next(), count)
  } else {
    any_long_scene(edit rng, count)
  }

  scene.interrupted(rng.next(), [0.005, 0.05][rng.below(2)])
}

// The scene with some of its deliveries marked as skips, whether or not there's anything to skip.
pub fn Scene.marked(self, seed: u64, chance: F64) -> Scene {
  var rng = random.new(seed), scene = self
  for edit delivery in scene.deliveries {
    if rng.chance(chance) { delivery.is_skip = true }
  }

  scene
}

// Any of the long kinds of traffic, in which a sender now and then jumps ahead and marks its next
// message. A few of its later ones are still from the old range. There may be strays, restarts, and
// marks on other messages too.
pub fn with_skips(seed: u64, count: Size) -> Scene {
  var rng = random.new(seed), offsets = Map<u64, (u64, u64)>()
  var scene = if rng.chance(0.3) {
    with_strays(rng.next(), count)
  } else {
    any_long_scene(edit rng, count)
  }

  jump_chance = [0.005, 0.05][rng.below(2)]
  for edit delivery in scene.deliveries {
    (previous, offset) = offsets.get(delivery.sender) else (0, 0)
    if rng.chance(jump_chance) {
      jumped = offset +% u64([1, 64, 1000, 1 << 27, 1 << 50][rng.below(5)])
      offsets[delivery.sender] = (offset, jumped)
      delivery.number +%= jumped
      delivery.is_skip = true
    } else {
      delivery.number +%= if rng.chance(0.03) { previous } else { offset }
    }
  }

  scene.marked(rng.next(), [0.0, 0.02][rng.below(2)])
    .interrupted(rng.next(), [0.0, 0.02][rng.below(2)])
}

// The options that a consumer tries next, when it takes a failure's figures as they are.
pub fn retried(options: Options, offer: DoesNotFit) -> Options {
  Options { ..options, max_senders: offer.max_senders, generation_size: offer.generation_size }
}
