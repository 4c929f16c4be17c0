type KeyNumber = u32 where it < 12
type SomeBits = u64 where 1 <= it <= 7

type Step =
  | add(KeyNumber, SomeBits)
  | remove(KeyNumber, SomeBits)
  | remove_sender(KeyNumber)
  | clear

// Twelve keys that have two buckets between them, the first and the last, so their chains are long.
const crowded_keys = find_crowded_keys()

fn find_crowded_keys() -> List<Key> {
  var keys = List<Key>(), n = 0
  while keys.size < 12 {
    key = Key { block: u64(n / 4), slot: Slot(n % 4) }
    if bucket_of(key, 0, 12) == if keys.size % 3 == 0 { 0 } else { 11 } { keys.push(key) }
    n += 1
  }

  keys
}

fn crowded_key(n: KeyNumber) -> Key { crowded_keys[n] }

test "the table agrees with a Map" (steps: List<Step>) {
  var blocks = Blocks(8, 0), model = Map<Key, u64>()
  for step in steps {
    match step {
      :add(n, bits) => if model.size < 8 {
        key = crowded_key(n)
        expect blocks.add(key, bits) == not model.has(key)
        model.get_or_insert(key, 0) |= bits
      }
      :remove(n, bits) => {
        key = crowded_key(n)
        left = (model.get(key) else 0) & ~bits
        expect blocks.remove(key, bits) == (model.has(key) and left == 0)
        if left == 0 { _ = model.swap_remove(key) } else { model[key] = left }
      }
      :remove_sender(n) => {
        slot = crowded_key(n).slot
        blocks.remove_sender(slot)
        model.retain((key, _) => key.slot != slot)
      }
      :clear => {
        blocks.clear()
        model.clear()
      }
    }

    expect blocks.size == model.size
    expect Map.of_pairs(List.filled_by(blocks.size, at => blocks.entry(at))) == model
    for n in 0..12 {
      key = crowded_key(KeyNumber(n))
      expect blocks.bits(key) == (model.get(key) else 0)
    }
  }
}

test "any two entries can be removed from a full table" {
  (first, second) = (each(0..12), each(0..12))
  var blocks = Blocks(12, 0)
  for n in 0..12 { _ = blocks.add(crowded_key(KeyNumber(n)), u64(n + 1)) }
  for n in [first, second] { _ = blocks.remove(crowded_key(KeyNumber(n)), 0xff) }
  for n in 0..12 {
    expect blocks.bits(crowded_key(KeyNumber(n)))
      == if n == first or n == second { 0 } else { n + 1 }
  }
}
