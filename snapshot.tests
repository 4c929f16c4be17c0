import codec

fn written(header: Header, records: [Record]) -> List<u8> {
  var writer = Writer(header, records.size)
  for record in records { writer.add(record) }
  writer.finish()
}

fn sample() -> List<u8> {
  written(Header { schedule: Paused { period: 0x0102, elapsed: -2 }, early_rotations: 3 }, [
    :run(SavedRun { sender: 7, run: Run { first: 8, last: 9 }, has_forgotten: true }),
    :block(SavedBlock { sender: 7, age: 2, block: 1, bits: 0x0a0b }),
  ])
}

test "what's written is whole, and is read back" (header: Header, records: List<Record>) {
  bytes = written(header, records)
  expect is_whole(bytes) and header_of(bytes) == header
  expect List.filled_by(record_count(bytes), index => record_at(bytes, index)) == records
}

// Stored snapshots depend on this. The checksum was worked out by another program.
test "the bytes of version 1 stay as they are" {
  expect sample()[..8] == "dedup v1".bytes
  expect codec.hex(sample()[8..])
    == [
      "6200000000000000 0201000000000000 feffffffffffffff 0300000000000000",
      "05 0700000000000000 0800000000000000 0900000000000000",
      "02 0700000000000000 0100000000000000 0b0a000000000000",
      "26a2a24121170e54",
    ].join("").replace(" ", "")
}

fn with_right_checksum(take bytes: List<u8>) -> List<u8> {
  end = bytes.size - checksum_size
  bytes.store_le64(end, crc.crc64(0, bytes[..end]))
  bytes
}

test "another version isn't whole, even with the right checksum" {
  var bytes = sample()
  bytes[7] = '2'
  expect not is_whole(with_right_checksum(bytes))
}

test "a record more or less isn't whole, even with the right checksum" {
  bytes = sample()
  expect is_whole(with_right_checksum(bytes))
  expect not is_whole(with_right_checksum(copy bytes[..bytes.size - record_size]))
  expect not is_whole(with_right_checksum(bytes + List.filled(record_size, u8(0))))
}
