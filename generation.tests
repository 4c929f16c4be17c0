type KeyNumber = u32 where it < 12
type SomeBits = u64 where 1 <= it <= 7
type Step = add(KeyNumber, SomeBits) | remove(KeyNumber, SomeBits) | clear

// The twelve keys have two hashes between them, so their chains are long.
fn crowded_key(n: KeyNumber) -> Key {
  Key { block: n / 4, sender: n % 4, hash: if n % 3 == 0 { 0 } else { 0xffff_ffff } }
}

test "a generation agrees with a Map" (steps: List<Step>) {
  var generation = Generation(8), model = Map<Key, u64>()
  for step in steps {
    match step {
      :add(n, bits) => if model.size < 8 {
        key = crowded_key(n)
        expect generation.add(key, bits) == not model.has(key)
        model.get_or_insert(key, 0) |= bits
      }
      :remove(n, bits) => {
        key = crowded_key(n)
        left = (model.get(key) else 0) & ~bits
        expect generation.remove(key, bits) == (model.has(key) and left == 0)
        if left == 0 { _ = model.swap_remove(key) } else { model[key] = left }
      }
      :clear => {
        generation.clear()
        model.clear()
      }
    }

    expect generation.size == model.size
    expect Map.of_pairs(List.filled_by(generation.size, at => generation.entry(at))) == model
    for n in 0..12 {
      key = crowded_key(KeyNumber(n))
      expect generation.bits(key) == (model.get(key) else 0)
    }
  }
}

test "any two entries can be removed from a full generation" {
  (first, second) = (each(0..12), each(0..12))
  var generation = Generation(12)
  for n in 0..12 { _ = generation.add(crowded_key(KeyNumber(n)), u64(n + 1)) }
  for n in [first, second] { _ = generation.remove(crowded_key(KeyNumber(n)), 0xff) }
  for n in 0..12 {
    expect generation.bits(crowded_key(KeyNumber(n)))
      == if n == first or n == second { 0 } else { n + 1 }
  }
}
