// For proofs only: all that's held about one sender that has stragglers, as a plain value.
//
// The lemmas say why each kind of change keeps the package's promises. stragglers.stet proves that
// it makes only those changes.

import ../generation { Share, is_absorption }
import ../runs { Run, block_has }
import ../stragglers { generation_count }

// What's remembered of a number.
pub type Standing =
  | unseen
  | seen
  | unknown  // It may have been seen, and then forgotten.

// Forgetting changes a standing only to unknown.
pub spec fn Standing.fades_to(self, later: Standing) -> Bool { later == self or later is :unknown }

// The standing of a number that isn't a straggler.
pub spec fn standing_by(run: Run, has_forgotten: Bool, number: u64) -> Standing {
  if run.has(number) { return :seen }

  if number < run.first and has_forgotten { :unknown } else { :unseen }
}

// It has the sender's share of each generation. The rest is from its track and its slot.
pub spec data Ledger {
  run: Run,
  top: u64,
  has_tail: Bool,
  has_forgotten: Bool,
  next: u64,
  shares: List<Share>,
}

pub spec fn any_holds(shares: [Share], number: u64) -> Bool {
  opaque

  any position in 0..shares.size { shares[position].holds(number) }
}

pub spec fn blocks_in(shares: [Share]) -> Int {
  opaque

  claim result >= 0

  shares.sum(share => share.blocks())
}

pub spec fn are_disjoint(shares: [Share]) -> Bool {
  opaque

  every i in 0..shares.size {
    every j in 0..shares.size {
      every n: u64 {
        if shares[i].holds(n) and shares[j].holds(n) { i == j }
      }
    }
  }
}

pub spec fn Ledger.tail_end(self) -> u64 {
  if @has_tail { @next -% 1 } else { @top }
}

pub spec fn Ledger.standing(self, number: u64) -> Standing {
  opaque

  if any_holds(@shares, number) or @top < number <= @tail_end() { return :seen }

  standing_by(@run, @has_forgotten, number)
}

// The blocks that the current generation will gain when the tail is settled.
pub spec fn Ledger.tail_blocks(self) -> Int {
  opaque

  claim result >= 0

  if @tail_end() <= @top { return 0 }

  tail = Run { first: @top + 1, last: @tail_end() }
  if blocks_in(@shares) == 0 { tail.blocks() } else { tail.blocks_begun() }
}

// No straggler is in the run or touches it, and none is kept twice.
pub spec fn Ledger.is_absorbed(self) -> Bool {
  @run.first <= @run.last <= @top
    and @shares.size == generation_count
    and are_disjoint(@shares)
    and every position in 0..@shares.size {
      every n: u64 {
        if @shares[position].holds(n) { n + 1 < @run.first or @run.last + 1 < n <= @top }
      }
    }
}

// The top is a number that's remembered, and not just a bound on them.
pub spec fn Ledger.holds_top(self) -> Bool { @top == @run.last or any_holds(@shares, @top) }

// A tail follows a straggler of the current generation, unless nothing has been written.
pub spec fn Ledger.is_sound(self, current: Int) -> Bool {
  opaque

  if not @is_absorbed() or not 0 <= current < @shares.size { return false }
  if not @has_tail { return @next == 0 and @holds_top() }

  @run.last < @top <= @tail_end()
    and if blocks_in(@shares) == 0 { @top < @tail_end() } else { @shares[current].holds(@top) }
}

pub spec fn Ledger.has_same_marks(self, earlier: Ledger) -> Bool {
  @top == earlier.top
    and @has_tail == earlier.has_tail
    and @next == earlier.next
    and @has_forgotten == earlier.has_forgotten
    and @shares.size == earlier.shares.size
}

// The numbers have been added to one generation.
pub spec fn Ledger.has_written(self, earlier: Ledger, current: Int, numbers: Run) -> Bool {
  @has_same_marks(earlier) and @run == earlier.run and every position in 0..@shares.size {
    every n: u64 {
      @shares[position].holds(n)
        == (earlier.shares[position].holds(n) or (position == current and numbers.has(n)))
    }
  }
}

// The number isn't written, and neither is in the run nor touches it.
pub spec fn Ledger.can_straggle(self, number: u64) -> Bool {
  not any_holds(@shares, number) and (number + 1 < @run.first or @run.last + 1 < number)
}

// Some of a block's numbers have been added to one generation, and the top has risen to cover them.
pub spec fn Ledger.has_restored(
  self,
  earlier: Ledger,
  changed: Int,
  block: u64,
  bits: u64,
) -> Bool {
  identical(self, Ledger { ..earlier, top: @top, shares: @shares })
    and @shares.size == earlier.shares.size
    and (@top == earlier.top or (@top > earlier.top and block_has(block, bits, @top)))
    and (every n: u64 {
      if block_has(block, bits, n) { n <= @top }
    })
    and every position in 0..@shares.size {
      every n: u64 {
        @shares[position].holds(n)
          == (earlier.shares[position].holds(n)
            or (position == changed and block_has(block, bits, n)))
      }
    }
}

// No stretch reaches from inside the run to above it, so absorbing one loses none of it.
pub spec fn Ledger.can_absorb(self) -> Bool {
  @run.first <= @run.last and are_disjoint(@shares) and every position in 0..@shares.size {
    not (@shares[position].holds(@run.last) and @shares[position].continues_above(@run))
  }
}

// Stragglers have moved into the run, and nothing else has been gained or lost.
pub spec fn Ledger.has_absorbed(self, earlier: Ledger) -> Bool {
  opaque

  @has_same_marks(earlier)
    and @run.first <= earlier.run.first
    and earlier.run.last <= @run.last
    and (every n: u64 {
      if @run.has(n) and not earlier.run.has(n) { any_holds(earlier.shares, n) }
    })
    and every position in 0..@shares.size {
      every n: u64 {
        (held, holds) = (earlier.shares[position].holds(n), @shares[position].holds(n))
        if not @run.has(n) { holds == held } else { not holds or (held and earlier.run.has(n)) }
      }
    }
}

pub spec fn Ledger.has_accepted(self, earlier: Ledger, number: u64) -> Bool {
  every n: u64 {
    @standing(n) == if n == number { :seen } else { earlier.standing(n) }
  }
}

// The run is where it was, or has moved up to a straggler of the oldest generation.
pub spec fn Ledger.has_moved(self, earlier: Ledger, oldest: Int) -> Bool {
  identical(self, Ledger { ..earlier, run: @run, has_forgotten: @has_forgotten })
    and 0 <= oldest < @shares.size
    and (@has_forgotten or not earlier.has_forgotten)
    and (@run == earlier.run
      or (@has_forgotten
        and @run.first == @run.last
        and @run.last > earlier.run.last
        and @shares[oldest].holds(@run.last)))
}

// The number wouldn't be called new, even if it were dropped from the stragglers.
pub spec fn Ledger.covers(self, number: u64) -> Bool { @has_forgotten and number <= @run.last }

pub spec fn Ledger.without(self, position: Int) -> Ledger {
  if not 0 <= position < @shares.size { return self }

  Ledger {
    ..self,
    shares: @shares.with_item_at(position, Share { list: none, words: SpecMap<u64, u64>() }),
  }
}

pub spec fn Ledger.has_faded(self, earlier: Ledger) -> Bool {
  opaque

  @is_absorbed()
    and @holds_top()
    and not @has_tail
    and every n: u64 { earlier.standing(n).fades_to(@standing(n)) }
}

pub spec fn Ledger.has_no_gap(self) -> Bool {
  opaque

  every low: u64 {
    every high: u64 {
      if @standing(low) is :seen and @standing(high) is :seen {
        every n: u64 {
          if low < n < high { @standing(n) is :seen }
        }
      }
    }
  }
}

pub proof fn stragglers_need_a_gap(ledger: Ledger, current: Int) {
  require ledger.is_sound(current), ledger.has_no_gap()
  claim ledger.tail_end() == ledger.top and every n: u64 { not any_holds(ledger.shares, n) }

  run = ledger.run
  prove ledger.standing(run.first) is :seen and ledger.standing(run.last) is :seen
  prove run.first == 0 or ledger.standing(run.first - 1) is not :seen
  prove run.last == u64.max_value() or ledger.standing(run.last + 1) is not :seen

  prove ledger.tail_end() == ledger.top or ledger.standing(ledger.tail_end()) is :seen
}

pub proof fn tail_end_is_highest(ledger: Ledger, current: Int) {
  require ledger.is_sound(current)
  claim ledger.standing(ledger.tail_end()) is :seen
  claim every n: u64 {
    if n > ledger.tail_end() { ledger.standing(n) is :unseen }
  }
}

pub proof fn stragglers_take_blocks(shares: [Share]) {
  claim every position in 0..shares.size { shares[position].blocks() <= blocks_in(shares) }
  claim every n: u64 {
    if any_holds(shares, n) { blocks_in(shares) > 0 }
  }
}

pub proof fn writing(before: Ledger, after: Ledger, current: Int, numbers: Run) {
  require 0 <= current < before.shares.size, numbers.first <= numbers.last
  require after.has_written(before, current, numbers), are_disjoint(before.shares)
  require every n: u64 { not (numbers.has(n) and any_holds(before.shares, n)) }
  claim are_disjoint(after.shares)
  claim every n: u64 {
    any_holds(after.shares, n) == (any_holds(before.shares, n) or numbers.has(n))
  }

  claim after.shares[current].holds(numbers.last) and blocks_in(after.shares) > 0
}

// A sender's first straggler is above its run, and is a tail by itself.
pub proof fn opening_gap(before: Ledger, after: Ledger, current: Int, number: u64) {
  require before.is_sound(current), not before.has_tail, blocks_in(before.shares) == 0
  require before.top == before.run.last, before.run.last + 1 < number
  require identical(after, Ledger { ..before, top: number - 1, has_tail: true, next: number +% 1 })
  claim after.is_sound(current) and after.has_accepted(before, number) and after.tail_blocks() == 1
}

pub proof fn absorbing(before: Ledger, after: Ledger, position: Int) {
  require 0 <= position < before.shares.size,
    are_disjoint(before.shares),
    after.has_same_marks(before)
  require identical(after.shares, before.shares.with_item_at(position, after.shares[position]))
  require is_absorption(before.shares[position], before.run, after.shares[position], after.run)
  claim after.has_absorbed(before)
}

pub proof fn absorbing_twice(first: Ledger, second: Ledger, third: Ledger) {
  require second.has_absorbed(first), third.has_absorbed(second)
  claim third.has_absorbed(first)
}

pub proof fn can_absorb_more(before: Ledger, after: Ledger) {
  require before.can_absorb(), after.has_absorbed(before)
  claim after.can_absorb() and after.has_same_marks(before)
}

// A number that touches the run joins it, and the run absorbs all that it then touches.
pub proof fn closing_gap(before: Ledger, run: Run, after: Ledger, current: Int, number: u64) {
  require before.is_sound(current), before.tail_end() == before.top
  require before.standing(number) is :unseen
  require after.has_absorbed(Ledger { ..before, run })
  require if before.run.is_just_below(number) {
    run == Run { ..before.run, last: number }
      and after.run.first == run.first
      and every position in 0..after.shares.size {
        not after.shares[position].continues_above(after.run)
      }
  } else {
    before.run.is_just_above(number)
      and run == Run { ..before.run, first: number }
      and after.run.last == run.last
      and every position in 0..after.shares.size {
        not after.shares[position].continues_below(after.run)
      }
  }

  spec closed = if after.run.last < after.top {
    after
  } else {
    Ledger { ..after, top: after.run.last, has_tail: false, next: 0 }
  }

  claim closed.is_sound(current) and closed.has_accepted(before, number)
  claim closed.tail_blocks() == 0 and (blocks_in(closed.shares) > 0 or not closed.has_tail)

  prove every n: u64 {
    after.run.has(n) or any_holds(after.shares, n) == any_holds(before.shares, n)
  }
}

// Once the run has moved past all of the oldest generation's stragglers, they can be dropped.
pub proof fn forgetting(before: Ledger, moved: Ledger, after: Ledger, oldest: Int) {
  require before.is_absorbed(),
    before.holds_top(),
    not before.has_tail,
    moved.has_moved(before, oldest)
  require every n: u64 {
    if moved.shares[oldest].holds(n) { moved.covers(n) }
  }

  require after.has_absorbed(moved)
  require every position in 0..after.shares.size {
    not after.shares[position].continues_above(after.run)
      and not after.shares[position].continues_below(after.run)
  }

  claim after.without(oldest).has_faded(before)

  left = after.without(oldest)
  prove every position in 0..left.shares.size {
    every n: u64 {
      left.shares[position].holds(n) == (position != oldest and after.shares[position].holds(n))
    }
  }

  prove after.run.has(after.run.last)
    and (after.run.last == moved.run.last or any_holds(before.shares, after.run.last))
  prove are_disjoint(left.shares)
}

pub proof fn restoring(
  before: Ledger,
  after: Ledger,
  current: Int,
  changed: Int,
  block: u64,
  bits: u64,
) {
  require before.is_sound(current), not before.has_tail, 0 <= changed < generation_count
  require after.has_restored(before, changed, block, bits)
  require every n: u64 {
    if block_has(block, bits, n) { before.can_straggle(n) }
  }

  claim after.is_sound(current)
  claim every n: u64 {
    after.standing(n) == if block_has(block, bits, n) { :seen } else { before.standing(n) }
  }

  prove every n: u64 {
    any_holds(after.shares, n) == (any_holds(before.shares, n) or block_has(block, bits, n))
  }
}
