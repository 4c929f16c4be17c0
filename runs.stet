// A sender's unbroken run of numbers, and how it absorbs the numbers that wait beside it.
//
// Waiting numbers come in blocks of 64, as a word with a bit for each.

// Every number from first to last was accepted. Both ends are included, so that a run can reach the
// largest u64.
pub data Run { first: u64, last: u64 }

pub type Offset = Int where 0 <= it < 64

pub fn block_of(number: u64) -> u64 { number / 64 }

pub fn offset_of(number: u64) -> Offset { Offset(number % 64) }

pub fn bit_of(number: u64) -> u64 { u64(1) << offset_of(number) }

pub spec fn block_has(block: u64, bits: u64, number: u64) -> Bool {
  opaque

  number / 64 == block and has_bit(bits, number % 64)
}

pub proof fn joining_bits(block: u64, some_bits: u64, other_bits: u64) {
  claim every n: u64 {
    block_has(block, some_bits | other_bits, n)
      == (block_has(block, some_bits, n) or block_has(block, other_bits, n))
  }

  claim if (some_bits & other_bits) == 0 {
    every n: u64 {
      not (block_has(block, some_bits, n) and block_has(block, other_bits, n))
    }
  }
}

pub fn highest_in(block: u64, bits: u64) -> u64 {
  require bits != 0
  claim block_of(result) == block and (bits >> offset_of(result)) == 1

  block * 64 + u64(63 - bits.leading_zeros())
}

pub fn lowest_in(block: u64, bits: u64) -> u64 {
  require bits != 0
  claim block_has(block, bits, result)
  claim every n: u64 {
    if block_has(block, bits, n) { result <= n }
  }

  block * 64 + u64(bits.trailing_zeros())
}

pub fn Run.only(number: u64) -> Run { Run { first: number, last: number } }

pub fn Run.has(self, number: u64) -> Bool { @first <= number <= @last }

pub fn Run.is_just_below(self, number: u64) -> Bool { number > 0 and number - 1 == @last }

pub fn Run.is_just_above(self, number: u64) -> Bool { @first > 0 and number == @first - 1 }

// How many blocks the run has a number in.
pub fn Run.block_count(self) -> Int { Int(block_of(@last) - block_of(@first)) + 1 }

pub spec fn Run.blocks(self) -> Int { Int(@last) / 64 - Int(@first) / 64 + 1 }

// How many blocks the run has the first number of.
pub spec fn Run.blocks_begun(self) -> Int { @blocks() - Int(@first % 64 != 0) }

// The bits of the run's numbers in one of those blocks.
pub fn Run.bits_in(self, block: u64) -> u64 {
  proved require @first <= @last and @first / 64 <= block <= @last / 64
  claim result != 0
    and every i in 0..64 { has_bit(result, i) == (@first <= block * 64 + i <= @last) }

  low = if block == block_of(@first) { offset_of(@first) } else { 0 }
  high = if block == block_of(@last) { offset_of(@last) } else { 63 }
  span(low, high + 1 - low)
}

// The same for any block, so it's 0 if the run has no number there.
pub fn Run.overlap(self, block: u64) -> u64 {
  claim every n: u64 { block_has(block, result, n) == (n / 64 == block and @has(n)) }

  if @first <= @last and block_of(@first) <= block <= block_of(@last) { @bits_in(block) } else { 0 }
}

// Given the block that holds the number after the run, grows the run over the waiting numbers that
// continue it. Returns their bits.
pub fn Run.absorb_above(edit self, waiting: u64) -> u64 {
  require @last < u64.max_value()
  spec start = (Int(old @last) + 1) / 64 * 64

  // Bit i stands for the number start + i.
  claim @first == old @first and old @last <= @last < start + 64
  claim every i in 0..64 { has_bit(result, i) == (old @last < start + i <= @last) }

  // The run never takes in a number that wasn't seen, and stops only at a gap or the block's end.
  claim (result & ~waiting) == 0
  claim not has_bit(waiting, Int(@last) + 1 - start)

  offset = offset_of(@last + 1)
  count = (~(waiting >> offset)).trailing_zeros()
  @last += u64(count)
  span(offset, count)
}

// The same, for the block that holds the number before the run.
pub fn Run.absorb_below(edit self, waiting: u64) -> u64 {
  require @first > 0
  spec start = (Int(old @first) - 1) / 64 * 64

  claim @last == old @last and start <= @first <= old @first
  claim every i in 0..64 { has_bit(result, i) == (@first <= start + i < old @first) }
  claim (result & ~waiting) == 0
  claim not has_bit(waiting, Int(@first) - 1 - start)

  offset = offset_of(@first - 1)
  count = (~(waiting <<% (63 - offset))).leading_zeros()
  proof counting_down(waiting, offset)
  @first -= u64(count)
  span(offset + 1 - count, count)
}

// Returns a word with `count` bits set, from bit `low` upward.
fn span(low: Int, count: Int) -> u64 {
  require 0 <= low, 0 <= count, low + count <= 64

  if count == 0 { 0 } else { (u64.max_value() >> (64 - count)) << low }
}

pub proof fn highest_is_in_block(block: u64, bits: u64, highest: u64) {
  require highest / 64 == block, bits >> (highest % 64) == 1
  claim block_has(block, bits, highest)
  claim every n: u64 {
    if block_has(block, bits, n) { n <= highest }
  }
}

// The set bits from an offset downward end at a clear one, unless they reach the block's start.
proof fn counting_down(bits: u64, offset: Offset) {
  spec count = (~(bits <<% (63 - offset))).leading_zeros()

  claim count <= offset + 1 by bits
  claim count > offset or ((bits >> (offset - count)) & 1) == 0 by bits
}
