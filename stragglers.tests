fn holding(sender: Slot, numbers: [u64]) -> Stragglers {
  var stragglers = Stragglers(8, 0)
  for number in numbers { stragglers.add(sender, number) }
  stragglers
}

fn numbers_from(first: u64, count: Size) -> List<u64> { List.filled_by(count, i => first + u64(i)) }

test "a straggler is found under its own sender and number only" {
  stragglers = holding(1, [70])
  expect stragglers.has(1, 70)
  expect not stragglers.has(1, 71) and not stragglers.has(1, 6) and not stragglers.has(2, 70)

  // Slot 33 shares its tally with slot 1.
  expect stragglers.may_have(33) and not stragglers.has(33, 70)
}

test "a run absorbs across blocks in both directions, and stops at a gap" {
  var stragglers = holding(1, [8] + numbers_from(10, 190) + numbers_from(201, 150) + [352])
  var run = Run.only(200)
  stragglers.absorb_above(1, edit run)
  expect run == Run { first: 200, last: 350 }
  stragglers.absorb_below(1, edit run)
  expect run == Run { first: 10, last: 350 }
  expect stragglers.has(1, 8) and stragglers.has(1, 352) and stragglers.block_count() == 2
}

test "a sender whose stragglers were all absorbed skips the generations again" {
  var stragglers = holding(1, numbers_from(2, 100)), run = Run.only(1)
  stragglers.absorb_above(1, edit run)
  expect stragglers.block_count() == 0 and not stragglers.may_have(1)
}

test "a run doesn't wrap around the ends of the numbers" {
  top = u64.max_value()
  var stragglers = holding(1, [0, top]), high = Run.only(top - 1)
  stragglers.absorb_above(1, edit high)
  expect high.last == top and stragglers.has(1, 0)

  stragglers.add(1, top)
  var low = Run.only(1)
  stragglers.absorb_below(1, edit low)
  expect low.first == 0 and stragglers.has(1, top)
}

// Puts each list of numbers in a generation, and rotates until the first list has been cleared.
fn after_clearing_oldest(run: Run, arrivals: [List<u64>]) -> (Stragglers, Senders, Slot) {
  var senders = Senders(1, 0), stragglers = Stragglers(8, 0)
  slot = senders.locate(7)
  senders.add(slot, 7, run)
  for age in 0..generation_count {
    expect senders.run(slot) == run and not senders.has_forgotten(slot)
    if arrivals.get(age) is some(numbers) {
      for number in numbers { stragglers.add(slot, number) }
    }

    stragglers.rotate(edit senders)
  }

  (stragglers, senders, slot)
}

test "a run moves past a gap that never closed, and takes in the stragglers around it" {
  (stragglers, senders, slot) = after_clearing_oldest(Run.only(1), [[3, 63, 65], [64, 66], [68]])
  expect senders.run(slot) == Run { first: 63, last: 66 } and senders.has_forgotten(slot)
  expect not stragglers.has(slot, 3) and stragglers.has(slot, 68)
  expect stragglers.block_count() == 1
}

test "forgetting a straggler below a run leaves the run alone" {
  (stragglers, senders, slot) = after_clearing_oldest(Run { first: 10, last: 20 }, [[5]])
  expect senders.run(slot) == Run { first: 10, last: 20 } and senders.has_forgotten(slot)
  expect not stragglers.may_have(slot)
}

test "a younger straggler outlives the cleared one beside it" {
  oldest: List<u64> = each([100, 200], [200, 100])
  (stragglers, senders, slot) = after_clearing_oldest(Run.only(1), [oldest, [101]])
  expect senders.run(slot) == Run.only(200) and stragglers.has(slot, 101)
}
