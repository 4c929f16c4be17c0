type SmallCount = Int where 1 <= it <= 30

fn Senders.find(self, sender: u64) -> Run? {
  slot = @locate(sender)
  if @is_vacant(slot) { none } else { @run(slot) }
}

fn Senders.insert(edit self, sender: u64, run: Run) { @add(@locate(sender), sender, run) }

test "the table agrees with a Map" (capacity: SmallCount, seed: u64, ids: List<u64>) {
  var senders = Senders(capacity, seed), model = Map<u64, Run>()
  for at, id in ids {
    expect senders.find(id) == model.get(id)
    if not model.has(id) and model.size < capacity {
      senders.insert(id, Run.only(u64(at)))
      model[id] = Run.only(u64(at))
    }
  }

  expect senders.size == model.size
}

test "a vacant slot isn't taken for sender 0" (seed: u64) {
  expect Senders(10, seed).find(0) is none
}

test "senders that all hash to the last slot spill into the first, and are told apart" {
  var senders = Senders(21, 0), ids = List<u64>(), id: u64 = 0
  while ids.size < 22 {
    if senders.home_of(id) == senders.entries.size - 1 { ids.push(id) }
    id += 1
  }

  for added in ids[..21] { senders.insert(added, Run.only(added)) }
  expect ids[..21].all(added => senders.find(added) == Run.only(added))
  expect senders.locate(ids[1]) == 0
  expect senders.find(ids[21]) is none
}

// How many slots are passed over, while a table is filled with these senders.
fn steps_to_fill(ids: [u64], seed: u64) -> Int {
  var senders = Senders(SenderCount(ids.size), seed), steps = 0
  for id in ids {
    senders.insert(id, Run.only(0))
    steps += (Int(senders.locate(id)) - senders.home_of(id)).floor_mod(senders.entries.size)
  }

  steps
}

test "evenly spaced ids don't crowd together" {
  shift = each(0, 8, 16, 32, 48)

  // With a random hash, a full table takes about 2.5 steps for each sender.
  expect steps_to_fill(List.filled_by(21_000, n => u64(n) << shift), 0) < 21_000 * 10 / 3
}

test "ids that were chosen to collide only crowd together with the seed they were chosen for" {
  var ids = List<u64>(), id: u64 = 0
  while ids.size < 1000 {
    if hashing.mix(id, 0) >> 56 == 0 { ids.push(id) }
    id += 1
  }

  expect steps_to_fill(ids, 0) > 400 * ids.size
  expect steps_to_fill(ids, each(0x5eed_1234, 0xc0ff_ee00, 0x0123_4567_89ab_cdef)) < ids.size
}

test "each slot has its own mark for having forgotten" {
  marked = each(0..16)
  var senders = Senders(14, 0)
  for slot in 0..16 {
    senders.set_run(Slot(slot), Run.only(short_mask), slot == marked)
  }

  for slot in 0..16 { expect senders.has_forgotten(Slot(slot)) == (slot == marked) }
}

test "a run and the mark are kept whole, wherever the run's ends are" {
  last: u64 = each(0, 5, 1 << 28, 1 << 60, (1 << 63) + 1, 3 << 62, u64.max_value())
  length: u64 = each(
    0,
    1,
    5,
    checkpoint - 1,
    checkpoint,
    1 << 28,
    1 << 40,
    (1 << 60) - checkpoint,
    1 << 60,
    1 << 63,
    u64.max_value(),
  )
  has_forgotten = each(false, true)
  run = Run { first: last - min(last, length), last }
  var senders = Senders(1, 0)
  senders.insert(0, run)
  slot = senders.locate(0)
  senders.set_run(slot, run, has_forgotten)
  expect senders.find(0) == run and senders.has_forgotten(slot) == has_forgotten
  expect not senders.has_track(slot)
}

test "any run can count on as far as the next checkpoint" {
  length: u64 = each(0, checkpoint - 1, checkpoint, checkpoint + 1, (1 << 60) - checkpoint, 1 << 62)
  run = Run { first: (1 << 62) - length, last: 1 << 62 }
  var senders = Senders(1, 0)
  senders.insert(0, run)
  expect senders.count_on(run.last + 1) and not senders.count_on(run.last + 1)
  senders.set_next(senders.locate(0), run.last + checkpoint)
  expect senders.find(0) == Run { ..run, last: run.last + checkpoint - 1 }
}

test "a track takes the place of a run, and gives it back" {
  track: TrackNumber = each(0, 1, (1 << 31) - 1)
  var senders = Senders(1, 0)
  senders.insert(0, Run.only(0))
  slot = senders.locate(0)
  senders.set_track(slot, track)
  expect not senders.is_vacant(slot) and senders.has_track(slot) and senders.track(slot) == track
  senders.set_run(slot, Run.only(9), true)
  expect not senders.has_track(slot) and senders.has_forgotten(slot)
}
