// What a consumer sees when it saves a detector and restores it.

import dedup { DamagedSnapshot, Detector, DoesNotFit, Options, TooFarAhead, TooManySenders }
import ./helpers { after, at, send }
import ./traffic

const options = Options { max_senders: 2, window: 30s }

fn restored(bytes: [u8], chosen: Options = options, time: Duration = 1000s) -> Detector {
  Detector.restore(bytes, Options { ..chosen, seed: 99 }, at(time))
}

test "a restored detector has the run and the stragglers, and the saved one is as it was" {
  saved = after([1, 2, 3, 5], options)
  var detector = restored(saved.save(at(0s)))
  expect detector.sender_count() == 1 and detector.straggler_blocks() == 1
  expect send(edit detector, [2, 5, 4], 1000s) == "duplicate duplicate new"
  expect detector.straggler_blocks() == 0 and saved.peek(1, 4) == :new
}

test "a gap has as long left at the restore as it had at the save" {
  bytes = after([1, 3], options).save(at(25s))

  // The last of these is the earliest time that there is.
  time = each(1s, 1000s, -24h)
  var in_time = restored(bytes, time: time), late = restored(bytes, time: time)
  expect send(edit in_time, [2], time + 15s - 1us) == "new"
  expect send(edit late, [2, 1, 3], time + 15s) == "too_old too_old duplicate"
}

test "a rotation that was due is still due" {
  time = each(1000s, -24h)
  var detector = restored(after([1, 3], options).save(at(45s)), time: time)
  expect detector.peek(1, 2) == :new and send(edit detector, [2], time) == "too_old"
}

test "what was too old still is, and only for its own sender" {
  var saved = after([10, 12], options)
  expect send(edit saved, [10], 40s, sender: 2) == "new"
  var detector = restored(saved.save(at(40s)))
  expect send(edit detector, [9, 10, 11, 12, 13], 1000s) == "too_old too_old too_old duplicate new"
  expect send(edit detector, [9, 5], 1000s, sender: 2) == "new new"
}

test "each straggler stays in its generation, through a second restore too" {
  var saved = after([1, 3], options)
  for n in 1..=3 { expect send(edit saved, [u64(3 + 2 * n)], n * 10s) == "new" }

  var first = restored(saved.save(at(35s)))
  expect first.straggler_blocks() == 4
  expect send(edit first, [2], 1005s) == "too_old" and first.peek(1, 4) == :new

  var second = restored(first.save(at(1005s)), time: 0s)
  expect send(edit second, [4], 10s) == "too_old" and second.peek(1, 6) == :new
  expect send(edit second, [6, 8], 20s) == "too_old new"
}

// It has two senders, and three blocks in the current generation.
fn crowded_snapshot() -> List<u8> {
  var saved = after([0, 100, 200, 300], options)
  expect send(edit saved, [0], 0s, sender: 2) == "new"
  expect send(edit saved, [0], 0s, sender: 3) fails TooManySenders { .. }
  saved.save(at(0s))
}

test "options that are too small are refused, with others that would fit" {
  expect restored(crowded_snapshot(), Options { ..options, max_senders: 1 }) fails DoesNotFit {
    max_senders: 2,
    generation_size: 4096,
  }

  expect restored(crowded_snapshot(), Options { ..options, generation_size: 3 }) fails DoesNotFit {
    max_senders: 2,
    generation_size: 4,
  }
}

// The options that a failure to fit offers in place of these.
fn offered(bytes: [u8], given: Options) -> Options {
  _ = restored(bytes, given) catch DoesNotFit(offer) { return traffic.retried(given, offer) }
  panic("the given options fit")
}

test "a retry with a failure's figures keeps the window that was asked for" {
  var saved = after([1], options)
  expect send(edit saved, [1], 0s, sender: 2) == "new"
  bytes = saved.save(at(0s))
  retry = offered(bytes, Options { ..options, max_senders: 1 })

  var detector = restored(bytes, retry)
  expect send(edit detector, [3, 4, 5, 6, 2], 1000s) == "new new new new new"
  expect (retry.max_senders, retry.generation_size, detector.early_rotations) == (2, 4096, 0)
}

test "a failure keeps each option that was enough, and raises the other to the least" {
  var saved = after([1, 70, 140], options)
  expect send(edit saved, [1], 0s, sender: 2) == "new"
  bytes = saved.save(at(0s))
  roomy = offered(bytes, Options { ..options, max_senders: 10, generation_size: 2 })
  tight = offered(bytes, Options { ..options, max_senders: 1, generation_size: 1 })
  expect (roomy.max_senders, roomy.generation_size) == (10, 3)
  expect (tight.max_senders, tight.generation_size) == (2, 3)
  expect restored(bytes, each(roomy, tight)).straggler_blocks() == 2
}

test "the new sizes apply from the restore, and an older generation may be full" {
  resized = Options { ..options, max_senders: 3, generation_size: 4 }
  var detector = restored(crowded_snapshot(), resized)
  expect send(edit detector, [0], 1000s, sender: 3) == "new"
  expect send(edit detector, [200, 400], 1000s) == "duplicate new" and detector.early_rotations == 1

  again = restored(detector.save(at(1000s)), resized)
  expect (again.sender_count(), again.straggler_blocks(), again.early_rotations) == (3, 4, 1)
}

test "a new limit on leaps is measured from the saved highest number" {
  var saved = after([1, 50], Options { ..options, max_leap: 100 })
  expect send(edit saved, [500], 0s) fails TooFarAhead { highest: 50, .. }
  bytes = saved.save(at(9s))

  var tight = restored(bytes, Options { ..options, max_leap: 10 })
  expect send(edit tight, [61], 1000s) fails TooFarAhead { highest: 50, max_leap: 10 }
  expect send(edit tight, [50, 20], 1000s) == "duplicate new"

  var loose = restored(bytes, Options { ..options, max_leap: 1000 })
  expect send(edit loose, [500], 1000s) == "new"
}

test "a new window starts a whole period at the restore, even if a rotation was due" {
  bytes = after([1, 50], Options { ..options, max_leap: 100 }).save(at(each(9s, 1h)))
  shorter = Options { ..options, max_leap: 100, window: 3s }
  var in_time = restored(bytes, shorter), late = restored(bytes, shorter)
  expect send(edit in_time, [2], 1004s - 1us) == "new"
  expect send(edit late, [2], 1004s) == "too_old"
}

test "a snapshot that's cut short or added to is damaged, even if it wouldn't fit" {
  bytes = crowded_snapshot()
  chosen = each(options, Options { ..options, max_senders: 1 })
  for size in 0..bytes.size {
    expect restored(bytes[..size], chosen) fails DamagedSnapshot {}
  }

  expect restored(bytes + [0], chosen) fails DamagedSnapshot {}
  expect restored(bytes + bytes, chosen) fails DamagedSnapshot {}
}

test "a snapshot with any one byte changed is damaged, even if it wouldn't fit" {
  var bytes = crowded_snapshot()
  chosen = each(options, Options { ..options, max_senders: 1 })
  for index in 0..bytes.size {
    for flipped in 1..=255 {
      bytes[index] ^= u8(flipped)
      expect restored(bytes, chosen) fails DamagedSnapshot {}
      bytes[index] ^= u8(flipped)
    }
  }
}

test "a large detector that has received nothing restores as the smallest" {
  bytes = Detector(Options { ..options, max_senders: 1_000_000 }).save(at(0s))
  expect bytes.size <= 256
  var detector = restored(bytes, Options { ..options, max_senders: 1, generation_size: 1 })
  expect detector.sender_count() == 0 and send(edit detector, [1, 1], 1000s) == "new duplicate"
}

test "what's accepted after the save is new again to each detector that's restored from it" {
  var saved = after([1], options)
  bytes = saved.save(at(0s))
  var first = restored(bytes), second = restored(bytes)
  expect send(edit saved, [2], 0s) == "new" and send(edit first, [1, 2], 1000s) == "duplicate new"
  expect send(edit second, [1, 2], 1000s) == "duplicate new"
}

test "a snapshot doesn't include the seed" {
  seed: u64 = 0x0123_4567_89ab_cdef
  bytes = after([1, 3], Options { ..options, seed }).save(at(0s))
  expect bytes == after([1, 3], options).save(at(0s))
}

expect "{DamagedSnapshot {}}" == "the snapshot is damaged, or is in another version of the format"

expect "{DoesNotFit { max_senders: 2, generation_size: 4 }}"
  == "too little room for the snapshot, but it would fit with max_senders of 2 and generation_size of 4"
