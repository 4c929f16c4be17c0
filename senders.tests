type SmallCount = Int where 1 <= it <= 30

test "the table agrees with a Map" (capacity: SmallCount, seed: u64, ids: List<u64>) {
  var senders = Senders(capacity, seed), model = Map<u64, Run>()
  for at, id in ids {
    expect senders.find(id).map(slot => senders.run(slot)) == model.get(id)
    if not model.has(id) and model.size < capacity {
      senders.add(id, Run.only(u64(at)))
      model[id] = Run.only(u64(at))
    }
  }

  expect senders.size == model.size
}

test "a vacant slot isn't taken for sender 0" (seed: u64) {
  expect Senders(10, seed).find(0) is none
}

test "senders that share a tag and the last group spill into the first, and are told apart" {
  var senders = Senders(21, 0), ids = List<u64>(), id: u64 = 0
  while ids.size < 22 {
    hash = hashing.mix(id, 0)
    if hashing.place(hash, 3) == 2 and tag_of(hash) == 0x80 { ids.push(id) }
    id += 1
  }

  for added in ids[..21] { senders.add(added, Run.only(added)) }
  expect ids[..21].all(added => senders.find(added).map(slot => senders.run(slot).last) == added)
  expect senders.find(ids[8]) == 0
  expect senders.find(ids[21]) is none
}

test "evenly spaced ids don't crowd into a few groups" {
  shift = each(0, 8, 16, 32, 48)
  var senders = Senders(7000, 0), displaced = 0
  for n in 0..7000 {
    id = u64(n) << shift
    senders.add(id, Run.only(0))
    slot = senders.find(id) else panic("it was just added")
    displaced += Int(Int(slot) / group_size != hashing.place(hashing.mix(id, 0), 1000))
  }

  // A random hash displaces about 15% from a full table.
  expect displaced < 7000 / 5
}

test "each slot has its own mark for having forgotten" {
  marked = each(0..16)
  var senders = Senders(14, 0)
  senders.mark_forgotten(Slot(marked))
  for slot in 0..16 { expect senders.has_forgotten(Slot(slot)) == (slot == marked) }
}
