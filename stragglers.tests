import ./schedule

// Stragglers with the table that they work on, which holds senders 1 and 2.
type Pair { stragglers: Stragglers, senders: Senders }

// Sender 1 has this run and these stragglers, and sender 2 has only sent 0.
fn holding(run: Run, numbers: [u64]) -> Pair {
  var pair = Pair { stragglers: Stragglers(64, 2, 0), senders: Senders(2, 0) }
  pair.senders.add(pair.senders.locate(1), 1, run)
  pair.senders.add(pair.senders.locate(2), 2, Run.only(0))
  pair.accept(numbers)
  pair
}

fn Pair.accept(edit self, numbers: [u64], sender: u64 = 1) {
  slot = @senders.locate(sender)
  for number in numbers { @stragglers.accept(edit @senders, slot, number) }
}

fn Pair.has(self, number: u64, sender: u64 = 1) -> Bool {
  @stragglers.has(@senders, @senders.locate(sender), number)
}

fn Pair.run(self) -> Run { @stragglers.run_of(@senders, @senders.locate(1)) }

fn Pair.highest(self) -> u64 { @stragglers.highest(@senders, @senders.locate(1)) }

fn Pair.has_track(self) -> Bool { @senders.has_track(@senders.locate(1)) }

fn Pair.has_forgotten(self) -> Bool { @stragglers.has_forgotten(@senders, @senders.locate(1)) }

fn numbers_from(first: u64, count: Size) -> List<u64> { List.filled_by(count, i => first + u64(i)) }

test "a straggler is found under its own sender and number only, in a tail or written" {
  numbers: List<u64> = each([70], [70, 900])
  var pair = holding(Run.only(0), numbers)
  expect pair.has(70)
  expect not pair.has(69) and not pair.has(71) and not pair.has(6) and not pair.has(70, sender: 2)

  pair.accept([72, 900], sender: 2)
  expect not pair.has(70, sender: 2) and not pair.has(72)
}

test "a run absorbs across blocks in both directions, and stops at a gap" {
  var pair = holding(Run.only(200), [8] + numbers_from(10, 189) + numbers_from(202, 149) + [352])
  pair.accept([201])
  expect pair.run() == Run { first: 200, last: 350 }
  pair.accept([199])
  expect pair.run() == Run { first: 10, last: 350 }
  expect pair.has(8) and pair.has(352) and pair.stragglers.block_count() == 2
}

test "a sender whose stragglers were all absorbed skips the generations again" {
  var pair = holding(Run.only(0), numbers_from(2, each(1, 100)))
  pair.accept([1])
  expect pair.stragglers.block_count() == 0 and not pair.has_track()
}

test "a track still belongs to its sender when it moves into the place of one that ended" {
  var pair = holding(Run.only(0), [2])
  pair.accept([5], sender: 2)
  pair.accept([1, 9])
  expect pair.has(5, sender: 2) and pair.has(9) and not pair.has(9, sender: 2)
}

test "a run doesn't wrap around the ends of the numbers" {
  top = u64.max_value()
  high = holding(Run.only(top - 2), [0, top, top - 1])
  expect high.run().last == top and high.has(0)

  low = holding(Run.only(2), [0, top, 1])
  expect low.run().first == 0 and low.has(top)
}

// Puts each list of numbers in a generation, and rotates until the first list has been cleared.
fn after_clearing_oldest(run: Run, arrivals: [List<u64>]) -> Pair {
  var pair = holding(run, [])
  for age in 0..generation_count {
    expect pair.run() == run and not pair.has_forgotten()
    if arrivals.get(age) is some(numbers) { pair.accept(numbers) }
    pair.stragglers.rotate(edit pair.senders)
  }

  pair
}

test "a run moves past a gap that never closed, and takes in the stragglers around it" {
  pair = after_clearing_oldest(Run.only(1), [[3, 63, 65], [64, 66], [68]])
  expect pair.run() == Run { first: 63, last: 66 } and pair.has_forgotten()
  expect not pair.has(3) and pair.has(68)
  expect pair.stragglers.block_count() == 1
}

test "forgetting a straggler below a run leaves the run alone" {
  pair = after_clearing_oldest(Run { first: 10, last: 20 }, [[5]])
  expect pair.run() == Run { first: 10, last: 20 } and pair.has_forgotten()
  expect not pair.has_track()
}

test "a younger straggler outlives the cleared one beside it" {
  oldest: List<u64> = each([100, 200], [200, 100])
  pair = after_clearing_oldest(Run.only(1), [oldest, [101]])
  expect pair.run() == Run.only(200) and pair.has(101)
}

test "the highest number is found in the run, in a tail or written, and outlives its generation" {
  first: u64 = each(10, u64.max_value() - 9)
  offsets: List<u64> = each([], [5], [1, 4], [9], [5, 9], [9, 7], [5, 4], [6, 5, 4], [0, 9])
  numbers = offsets.map(offset => first + offset)
  run = Run { first: first + 2, last: first + 3 }
  highest = max(run.last, numbers.max() else 0)

  var pair = holding(run, numbers)
  for _ in 0..=generation_count {
    expect pair.highest() == highest
    pair.stragglers.rotate(edit pair.senders)
  }
}

fn Pair.skip_to(edit self, number: u64) {
  @stragglers.skip_to(edit @senders, @senders.locate(1), number)
}

test "a skip drops a sender's stragglers from every generation and form, and no other sender's" {
  start: u64 = 1 << 20

  // None, a tail, a list, one below the run, and some that are too far apart for a list.
  numbers: List<u64> = each([], [start + 9], [start + 9, start + 200], [9], [9, start + 9, 1 << 40])
  var pair = holding(Run.only(start), [])
  for age in 0..each(1..=generation_count) {
    if age > 0 { pair.stragglers.rotate(edit pair.senders) }
    pair.accept(numbers.map(number => number + u64(2 * age)))
  }

  pair.accept([9, start + 9], sender: 2)
  pair.skip_to(1 << 50)
  expect pair.run() == Run.only(1 << 50) and pair.has_forgotten() and not pair.has_track()
  expect pair.stragglers.block_count() == 2
  expect pair.has(9, sender: 2) and pair.has(start + 9, sender: 2)
}

test "a skip gives back just the room that a tail took, wherever in a block it begins" {
  written: List<u64> = each([], [2])
  var pair = holding(Run.only(0), written + [each(62, 63, 64)])
  pair.senders.visit(1)
  for _ in 0..each(0, 1, 2, 130) {
    number = pair.highest() + 1
    expect pair.senders.count_on(number)
    pair.stragglers.count_tail_blocks(Int(offset_of(number) == 0))
  }

  pair.skip_to(1000)
  expect pair.stragglers.block_count() == 0
}

fn Pair.saved(self) -> List<snapshot.Record> {
  header = snapshot.Header {
    schedule: schedule.Paused { period: 1, elapsed: 0 },
    early_rotations: 0,
  }

  var writer = Writer(header, 0)
  @stragglers.save(@senders, edit writer)
  bytes = writer.finish()
  List.filled_by(snapshot.record_count(bytes), index => snapshot.record_at(bytes, index))
}

// The age, block and bits of each block that's saved, in order.
fn Pair.saved_blocks(self) -> List<(Int, u64, u64)> {
  @saved()
    .filter_map(record => if record is :block(saved) {
      (Int(saved.age), saved.block, saved.bits)
    } else {
      none
    })
    .sorted()
}

test "each sender's run is saved, with whether it has forgotten anything" {
  records = after_clearing_oldest(Run.only(1), [[3, 4]]).saved()
  expect records.size == 2
  expect records.has(:run(SavedRun {
    sender: 1,
    run: Run { first: 3, last: 4 },
    has_forgotten: true,
  }))

  expect records.has(:run(SavedRun { sender: 2, run: Run.only(0), has_forgotten: false }))
}

test "a block is saved once, though stretches and a tail share it, in a list or in the table" {
  var pair = holding(Run.only(1 << 20), [])

  // A list can't reach both these numbers.
  far: List<u64> = each([], [0])
  pair.accept(far + [2, 4, 6].map(n => (1 << 20) + u64(n)))
  pair.senders.visit(1)
  for n in 7..=9 { expect pair.senders.count_on((1 << 20) + u64(n)) }
  expect pair.saved_blocks() == far.map(_ => (0, u64(0), u64(1))) + [(0, 1 << 14, 0b11_1101_0100)]
}

test "a block is saved for each generation that it's in, with that one's age" {
  var pair = holding(Run.only(0), [])
  for _ in 0..each(0..generation_count) { pair.stragglers.rotate(edit pair.senders) }
  for number in [2, 4, 63] {
    pair.accept([u64(number)])
    pair.stragglers.rotate(edit pair.senders)
  }

  pair.accept([6, 64])
  expect pair.saved_blocks()
    == [(0, 0, 1 << 6), (0, 1, 1), (1, 0, 1 << 63), (2, 0, 1 << 4), (3, 0, 1 << 2)]
}
