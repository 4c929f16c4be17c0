import ./runs { block_of }

type Near = u64 where it < 300
type Extra = u64 where it < 70
type Step = add(Near, Extra) | add_one(Near) | remove(Near)

fn block_count(numbers: Set<u64>) -> Int { Set.of(numbers.map(number => block_of(number))).size }

test "a list agrees with a Set" (steps: List<Step>) {
  start: u64 = each(0, 100_000, u64.max_value() - 299)
  var list = Stretches(), model = Set<u64>(), blocks = 0
  for step in steps {
    match step {
      :add(n, extra) => blocks += add_if_new(edit list, edit model, start + n, min(extra, 299 - n))
      :add_one(n) => blocks += add_if_new(edit list, edit model, start + n, 0)
      :remove(n) => if list.remove(start + n) is some((stretch, freed)) {
        expect stretch.has(start + n)
        for number in stretch.first..=stretch.last { expect model.swap_remove(number) }
        expect not model.any(other => stretch.is_just_below(other) or stretch.is_just_above(other))
        blocks -= freed
      } else {
        expect not model.has(start + n)
      }
    }

    expect blocks == block_count(model) and blocks == list.block_count()
    expect list.is_empty() == model.is_empty()
  }

  for number in start..=start + 299 { expect list.has(number) == model.has(number) }
}

// Returns how many blocks that took.
fn add_if_new(edit list: Stretches, edit model: Set<u64>, first: u64, extra: u64) -> Int {
  numbers = Run { first, last: first + extra }
  if model.any(number => numbers.has(number)) { return 0 }

  blocks = list.add(numbers) else {
    expect list.size() == max_edges / 2
    return 0
  }

  for number in numbers.first..=numbers.last { model.add(number) }
  blocks
}

test "a full list refuses another stretch, but can still join two" {
  var list = Stretches()
  for n in 0..max_edges / 2 { expect list.add(Run.only(u64(2 * n))) is not none }
  expect list.add(Run.only(1000)) is none and not list.has(1000)
  expect list.add(Run.only(1)) == 0 and list.get(0) == Run { first: 0, last: 2 }
  expect list.add(Run.only(1000)) == 1
}

test "a list refuses numbers that are out of its reach" {
  var list = Stretches()
  expect list.add(Run.only(100_000)) == 1
  (lowest, highest) = (list.base, list.base + 0xfffd)
  expect list.add(Run.only(lowest - 1)) is none and list.add(Run.only(highest + 1)) is none
  expect list.add(Run { first: highest, last: highest + 1 }) is none
  expect list.add(Run.only(lowest)) == 1 and list.add(Run.only(highest)) == 1
  expect list.has(lowest) and list.has(highest) and not list.has(highest + 1)
  expect not list.has(100_000 + 65_536) and not list.has(100_000 - 65_536)
}
