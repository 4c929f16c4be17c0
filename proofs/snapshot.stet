// Why records are read as they were written, and why damage always shows.

part of snapshot

// One more record adds one to its own count, and no count passes the total.
pub proof fn counting(records: [Record], index: Int) {
  require 0 <= index < records.size

  spec (done, next) = (records[..index], records[..index + 1])

  claim done.count(record => record is :run(_)) + Int(records[index] is :run(_))
    == next.count(record => record is :run(_))
    <= records.count(record => record is :run(_))
  claim every age in 0..generation_count {
    done.count(record => record.is_block_of(age)) + Int(records[index].is_block_of(age))
      == next.count(record => record.is_block_of(age))
      <= records.count(record => record.is_block_of(age))
  }
}

proof fn reading_same(bytes: [u8], other: [u8], at: Int) {
  require 0 <= at, at + record_size <= bytes.size <= other.size
  require every index in at..at + record_size { other[index] == bytes[index] }
  claim record_from(other, at) == record_from(bytes, at)
}

pub proof fn damage_shows(bytes: [u8], other: [u8]) {
  require is_whole(bytes)
  claim if is_damaged_copy(other, bytes) { not is_whole(other) }

  // A copy of another size still has the old size in its header, so only a changed byte needs help.
  end = bytes.size - checksum_size
  if other.size == bytes.size {
    prove every at in 0..bytes.size {
      if other[at] != bytes[at] and other == bytes.with_item_at(at, other[at]) {
        not is_whole(other)
      }
    } by {
      if at < end { crc.crc64_shows_change(0, bytes[..end], at, other[at]) }
    }
  }
}
