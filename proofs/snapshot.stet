// Why records are read as they were written, and why damage always shows.

part of snapshot

// One more record adds one to its own count, and no count passes the total.
pub proof fn counting(records: [Record], index: Int) {
  require 0 <= index < records.size

  spec (done, next) = (records[..index], records[..index + 1])

  claim done.count(record => record is :run(_)) + Int(records[index] is :run(_))
    == next.count(record => record is :run(_))
    <= records.count(record => record is :run(_))
  claim every age in 0..generation_count {
    done.count(record => record.is_block_of(age)) + Int(records[index].is_block_of(age))
      == next.count(record => record.is_block_of(age))
      <= records.count(record => record.is_block_of(age))
  }
}

proof fn appending(records: [Record], record: Record, count: Int, sender: u64, number: u64) {
  require 0 <= count <= records.size
  claim standing_in(records + [record], count, sender, number)
    == standing_in(records, count, sender, number)

  if count > 0 { appending(records, record, count - 1, sender, number) }
}

proof fn reading_same(bytes: [u8], other: [u8], at: Int) {
  require 0 <= at, at + record_size <= bytes.size <= other.size
  require every index in at..at + record_size { other[index] == bytes[index] }
  claim record_from(other, at) == record_from(bytes, at)
}

pub proof fn damage_shows(bytes: [u8], other: [u8]) {
  require is_whole(bytes)
  claim if is_damaged_copy(other, bytes) { not is_whole(other) }

  end = bytes.size - checksum_size
  if other.size == bytes.size {
    prove every at in 0..bytes.size {
      if other[at] != bytes[at] and other == bytes.with_item_at(at, other[at]) {
        not is_whole(other)
      }
    } by {
      if at < end {
        crc.crc64_shows_change(0, bytes[..end], at, other[at])
        prove other[..end] == bytes[..end].with_item_at(at, other[at])
        prove other.load_le64(end) == bytes.load_le64(end)
      } else {
        prove other[..end] == bytes[..end]
        prove other.load_le64(end) != bytes.load_le64(end) by { cases at - end }
      }
    }
  } else if other.size >= header_size and is_damaged_copy(other, bytes) {
    prove other.load_le64(size_at) == bytes.load_le64(size_at)
  }
}
