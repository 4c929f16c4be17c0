// The bytes of a snapshot. Every number is 8 bytes with the lowest first, on any machine.
//
// - The header has the format's mark, the snapshot's size, the paused schedule's period and elapsed
//   time, and the count of early rotations.
// - Then there's a record for each sender's run, and after those one for each block of stragglers.
//   A record is a byte for its kind, the sender's id, and two more numbers.
// - Last is a CRC-64 of all the rest. It's sure to show a changed byte, as the size is to show any
//   that are missing or added.

part proofs/snapshot

import crc
import ./proofs/ledgers { Standing, standing_by }
import ./runs { Run, block_has }
import ./schedule { Paused }
import ./stragglers { Age, generation_count }

// The bytes "dedup v1". Any change to the format needs a new version.
const mark: u64 = 0x3176_2070_7564_6564

const mark_at = 0
const size_at = 8
const period_at = 16
const elapsed_at = 24
const early_rotations_at = 32

const header_size = 40
const record_size = 25
const checksum_size = 8

// A block's kind is its generation's age, and a run's kinds follow those.
const run_kind: u8 = generation_count
const forgetful_run_kind: u8 = generation_count + 1

pub data Header { schedule: Paused, early_rotations: Int }

pub data SavedRun { sender: u64, run: Run, has_forgotten: Bool }

pub data SavedBlock { sender: u64, age: Age, block: u64, bits: u64 }

// One that's read may be forged, so its numbers needn't make sense.
pub type Record = run(SavedRun) | block(SavedBlock)

// What's known of a number after this record, given what was known before it.
pub spec fn Record.standing(self, earlier: Standing, sender: u64, number: u64) -> Standing {
  match self {
    :run(saved) if saved.sender == sender => standing_by(saved.run, saved.has_forgotten, number)
    :block(saved) if saved.sender == sender and block_has(saved.block, saved.bits, number) => :seen
    else => earlier
  }
}

pub spec fn Record.is_block_of(self, age: Int) -> Bool {
  self is :block(saved) and saved.age == age
}

// What the first `count` records say of a number.
pub spec fn standing_in(records: [Record], count: Int, sender: u64, number: u64) -> Standing {
  if not 0 < count <= records.size { return :unseen }

  records[count - 1].standing(standing_in(records, count - 1, sender, number), sender, number)
}

pub spec fn records_in(bytes: [u8]) -> List<Record> {
  opaque

  claim result.size == max(bytes.size - header_size - checksum_size, 0) / record_size
  claim every index, record in result {
    record == record_from(bytes, header_size + index * record_size)
  }

  count = max(bytes.size - header_size - checksum_size, 0) / record_size
  range_list(0, count).map(index => record_from(bytes, header_size + index * record_size))
}

spec fn record_from(bytes: [u8], at: Int) -> Record {
  opaque

  if not 0 <= at <= bytes.size - record_size { return decode(0, 0, 0, 0) }

  decode(bytes[at], bytes.load_le64(at + 1), bytes.load_le64(at + 9), bytes.load_le64(at + 17))
}

// How many runs there are, and how many blocks of each age.
pub data Counts { runs: Size = 0, blocks: [Size; generation_count] = [0; generation_count] }

pub spec fn Counts.are_of(self, records: [Record]) -> Bool {
  @runs == records.count(record => record is :run(_)) and every age in 0..generation_count {
    @blocks[age] == records.count(record => record.is_block_of(age))
  }
}

pub type Writer { bytes: List<u8>, pub readonly records: ProofOnly<List<Record>> }
  claim @bytes.size == header_size + @records.size * record_size
    and @bytes.load_le64(mark_at) == mark
  claim every index, record in @records {
    record == record_from(@bytes, header_size + index * record_size)
  }

// What the records so far say of a number.
pub spec fn Writer.standing(self, sender: u64, number: u64) -> Standing {
  opaque

  standing_in(@records, @records.size, sender, number)
}

// Allocates just the room for this many records.
pub fn Writer.new(header: Header, record_count: Int) -> Writer {
  claim result.records.is_empty()

  var bytes = List<u8>()
  bytes.reserve(header_size + record_count * record_size + checksum_size)
  bytes.grow_to(header_size, 0)
  bytes.store_le64(mark_at, mark)
  bytes.store_le64(period_at, u64.wrap(header.schedule.period))
  bytes.store_le64(elapsed_at, u64.wrap(header.schedule.elapsed))
  bytes.store_le64(early_rotations_at, u64.wrap(header.early_rotations))
  Writer { bytes, records: proof_only([]) }
}

pub fn Writer.add(edit self, record: Record) {
  claim every sender: u64 {
    every n: u64 {
      @standing(sender, n) == record.standing((old self).standing(sender, n), sender, n)
    }
  }

  (kind, sender, first, second) = match record {
    :run(saved) => {
      kind = if saved.has_forgotten { forgetful_run_kind } else { run_kind }
      (kind, saved.sender, saved.run.first, saved.run.last)
    }
    :block(saved) => (u8(saved.age), saved.sender, saved.block, saved.bits)
  }

  @bytes.push(kind)
  @bytes.put_le64(sender)
  @bytes.put_le64(first)
  @bytes.put_le64(second)
  @records = proof_only(@records + [record])
}

pub fn Writer.finish(take self) -> List<u8> {
  claim is_whole(result) and records_in(result) == old @records

  spec (unfinished, records) = (@bytes, @records)
  var bytes = take @bytes
  bytes.store_le64(size_at, u64(bytes.size + checksum_size))
  bytes.put_le64(crc.crc64(0, bytes))
  prove every index, record in records {
    record == record_from(bytes, header_size + index * record_size)
  } by {
    reading_same(unfinished, bytes, header_size + index * record_size)
  }

  bytes
}

// Whether the bytes are a whole, unchanged snapshot in this version of the format.
pub fn is_whole(bytes: [u8]) -> Bool {
  end = bytes.size - checksum_size
  end >= header_size
    and (end - header_size) % record_size == 0
    and bytes.load_le64(mark_at) == mark
    and bytes.load_le64(size_at) == u64(bytes.size)
    and bytes.load_le64(end) == crc.crc64(0, bytes[..end])
}

// The copy is cut short, has bytes added at its end, or differs in just one.
pub spec fn is_damaged_copy(other: [u8], bytes: [u8]) -> Bool {
  if other.size != bytes.size {
    return other.is_prefix_of(bytes) or bytes.is_prefix_of(other)
  }

  any at in 0..bytes.size {
    other[at] != bytes[at] and other == bytes.with_item_at(at, other[at])
  }
}

pub fn header_of(bytes: [u8]) -> Header {
  require bytes.size >= header_size

  Header {
    schedule: Paused {
      period: Int.wrap(bytes.load_le64(period_at)),
      elapsed: Int.wrap(bytes.load_le64(elapsed_at)),
    },
    early_rotations: Int.wrap(bytes.load_le64(early_rotations_at)),
  }
}

pub fn record_count(bytes: [u8]) -> Size {
  max(bytes.size - header_size - checksum_size, 0) / record_size
}

pub fn record_at(bytes: [u8], index: Size) -> Record {
  require index < record_count(bytes)
  claim result == records_in(bytes)[index]

  at = header_size + index * record_size
  decode(bytes[at], bytes.load_le64(at + 1), bytes.load_le64(at + 9), bytes.load_le64(at + 17))
}

fn decode(kind: u8, sender: u64, first: u64, second: u64) -> Record {
  if kind < run_kind {
    return :block(SavedBlock { sender, age: kind, block: first, bits: second })
  }

  :run(SavedRun { sender, run: Run { first, last: second }, has_forgotten: kind != run_kind })
}

pub fn count_records(bytes: [u8]) -> Counts {
  spec records = records_in(bytes)

  claim result.are_of(records)

  var counts = Counts {}
  for index in 0..record_count(bytes) {
    match record_at(bytes, index) {
      :run(_) => counts.runs += 1
      :block(saved) => counts.blocks[saved.age] += 1
    }
  }

  counts
}
