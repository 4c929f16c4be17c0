// One sender's stragglers in one generation, as a short sorted list of unbroken stretches.
//
// A busy sender's stragglers fill dozens of blocks, with only a few gaps between them. Here they
// fit in two cache lines, where the blocks would each be a wait for memory.

part proofs/stretches

import ./runs { Run, block_has }

const max_edges = 56

// A number's distance from the list's base.
type Distance = u16

// It's above every edge that's in use.
const no_edge: Distance = 0xffff

// The edges come in pairs: a stretch's first distance, and the one after its last. The base begins
// a block, so a distance's block is as good as its number's.
pub type Stretches { base: u64, count: Int, edges: [Distance; max_edges] }
  claim 0 <= @count <= max_edges and @count % 2 == 0 and @base % 64 == 0
  claim is_rising(@edges[..@count])
  claim every at in 0..@count { @edges[at] < no_edge and @base + @edges[at] <= 1 << 64 }
  claim every at in @count..max_edges { @edges[at] == no_edge }

pub spec fn Stretches.holds(self, number: u64) -> Bool {
  opaque

  rank_in(@edges[..@count], Int(number) - @base) % 2 == 1
}

// How many blocks the list has numbers in.
pub spec fn Stretches.blocks(self) -> Int {
  opaque

  claim result >= 0

  blocks_in(@edges[..@count], @count)
}

// The same, for just its first stretches.
pub spec fn Stretches.blocks_of_first(self, stretches: Int) -> Int {
  opaque

  claim stretches != 0 or result == 0

  blocks_in(@edges[..@count], 2 * stretches)
}

// The number after its first stretches.
pub spec fn Stretches.end_of_first(self, stretches: Int) -> Int {
  opaque

  claim stretches != 0 or result == 0

  if 0 < 2 * stretches <= @count { Int(@base) + @edges[2 * stretches - 1] } else { 0 }
}

pub fn Stretches.new() -> Stretches {
  claim result.blocks() == 0

  Stretches { base: 0, count: 0, edges: [no_edge; max_edges] }
}

pub fn Stretches.is_empty(self) -> Bool {
  claim result == (@blocks() == 0) by { takes_blocks(@edges[..@count], @count) }

  @count == 0
}

pub fn Stretches.size(self) -> Int { @count / 2 }

// The stretches are in rising order.
pub fn Stretches.get(self, index: Int) -> Run {
  require 0 <= index < @size()
  spec start = @end_of_first(index)

  claim start <= result.first <= result.last and result.last + 1 == @end_of_first(index + 1)
  claim every n: u64 {
    if start <= n <= result.last { @holds(n) == (n >= result.first) }
  } by {
    rank_splits(@edges[..@count], Int(n) - @base)
  }

  claim @blocks_of_first(index + 1) - @blocks_of_first(index)
    == result.blocks() - Int(index > 0 and (start - 1) / 64 == result.first / 64)

  Run { first: @base + @edges[2 * index], last: @base + (@edges[2 * index + 1] - 1) }
}

// How many blocks the list has numbers in.
pub fn Stretches.block_count(self) -> Int {
  claim result == @blocks()

  var blocks = 0
  for at in 0..@count by 2 {
    blocks += @blocks_between(at - 1, @count, @edges[at], @edges[at + 1])
    prove blocks == blocks_in(@edges[..@count], at + 2)
  }

  blocks
}

pub fn Stretches.has(self, number: u64) -> Bool {
  claim result == @holds(number)

  distance = @distance_of(number) else return false
  @rank(distance) % 2 == 1
}

// The bits of the list's numbers in one block.
pub fn Stretches.bits(self, block: u64) -> u64 {
  claim every n: u64 {
    block_has(block, result, n) == (n / 64 == block and @holds(n))
  }

  proof stretches_are_complete(self)
  var bits: u64 = 0
  for index in 0..@size() {
    invariant every n: u64 {
      block_has(block, bits, n) == (n / 64 == block and @holds(n) and n < @end_of_first(index))
    }

    more = @get(index).overlap(block)
    proof runs.joining_bits(block, bits, more)
    bits |= more
  }

  bits
}

// Adds numbers that aren't in the list, and returns how many more blocks it then has numbers in.
// Returns none if they don't fit.
pub fn Stretches.add(edit self, numbers: Run) -> Int? {
  proved require numbers.first <= numbers.last
  proved require every n: u64 { not (numbers.has(n) and @holds(n)) }
  spec before = old self

  claim every n: u64 {
    @holds(n) == (before.holds(n) or (result is not none and numbers.has(n)))
  }

  claim @blocks() == before.blocks() + (result else 0)
  claim if result is some(added) { 0 <= added <= numbers.blocks() }
  claim if result is some(added) and before.blocks() == 0 { added == numbers.blocks() }
  claim if result is some(added)
      and numbers.first > 0
      and before.holds(numbers.first - 1)
      and (every n: u64 {
        if before.holds(n) { n < numbers.first }
      }) {
    added == numbers.blocks_begun()
  }

  // Late messages will come from below the first numbers, and the others from above.
  if @count == 0 {
    @base = numbers.first.saturating_sub(no_edge / 2).round_down(64)
  }

  start = try @distance_of(numbers.first)
  end = try @distance_of(numbers.last) + 1

  at = if @count == 0 or start >= @edges[@count - 1] { @count } else { @rank(start) }
  spec edges = @edges[..@count]
  prove is_gap(edges, at, start, end) by { finds_gap(self, numbers) }

  prove if numbers.first > 0
      and before.holds(numbers.first - 1)
      and (every n: u64 {
        if before.holds(n) { n < numbers.first }
      }) {
    0 < at == @count and edges[at - 1] == start
  } by {
    if at < @count { holds_edge(self, at) }
  }

  blocks = @blocks_between(at - 1, at, start, end)
  joins_below = at > 0 and @edges[at - 1] == start
  joins_above = at < @count and @edges[at] == end
  if joins_below and joins_above {
    @remove_edges(at - 1)
  } else if joins_below {
    @edges[at - 1] = end
  } else if joins_above {
    @edges[at] = start
  } else {
    if @count == max_edges { return none }
    if at < @count { @edges.copy_items(at, at + 2, @count - at) }
    (@edges[at], @edges[at + 1]) = (start, end)
    @count += 2
  }

  prove @edges[..@count] == joined(edges, at, start, end)
  proof joining(edges, at, start, end)
  prove every n: u64 { @holds(n) == (before.holds(n) != numbers.has(n)) } by {
    rank_when_joined(edges, at, start, end, Int(n) - @base)
  }

  proof takes_blocks(edges, edges.size)
  blocks
}

// Removes the stretch that has this number, if one does. Returns it, with how many blocks the list
// then no longer has numbers in.
pub fn Stretches.remove(edit self, number: u64) -> (Run, Int)? {
  spec before = old self

  claim (result is not none) == before.holds(number)
  claim if result is some((stretch, freed)) {
    stretch.has(number)
      and freed >= 0
      and @blocks() == before.blocks() - freed
      and (every n: u64 {
        if stretch.has(n) {
          before.holds(n) and not @holds(n)
        } else {
          @holds(n) == before.holds(n)
        }
      })
      and (every n: u64 {
        if n + 1 == stretch.first or n == stretch.last + 1 { not before.holds(n) }
      })
  } else {
    identical(self, before)
  }

  spec edges = @edges[..@count]
  proof rank_splits(edges, Int(number) - @base)

  distance = try @distance_of(number)

  // The number is usually just above its sender's run, and so no higher than the first stretch.
  if distance < @edges[0] { return none }
  after = if distance < @edges[1] { 1 } else { @rank(distance) }
  if after % 2 == 0 { return none }

  stretch = @get(after / 2)
  blocks = @blocks_between(after - 2, after + 1, @edges[after - 1], @edges[after])
  @remove_edges(after - 1)
  prove every n: u64 { @holds(n) == (before.holds(n) != stretch.has(n)) } by {
    rank_when_cut(edges, after - 1, Int(n) - @base)
  }

  proof cutting_stretch(edges, after - 1, edges.size)
  prove every n: u64 {
    if stretch.first - 1 <= n <= stretch.last + 1 { before.holds(n) == stretch.has(n) }
  } by {
    rank_splits(edges, Int(n) - @base)
  }

  (stretch, blocks)
}

pub fn Stretches.clear(edit self) {
  claim @blocks() == 0

  @edges = [no_edge; max_edges]
  @count = 0
}

// Returns none for a number that's out of the list's reach.
fn Stretches.distance_of(self, number: u64) -> Distance? {
  if number >= @base and number - @base < no_edge - 1 { Distance(number - @base) } else { none }
}

// Counts the edges up to a distance. It reads them all, which takes vectors and no branches.
fn Stretches.rank(self, distance: Distance) -> Int {
  proved require distance < no_edge
  claim result == rank_in(@edges[..@count], distance)

  proof rank_splits(@edges[..@count], distance)

  var rank: u16 = 0
  for k in 0..max_edges {
    invariant rank == min(k, rank_in(@edges[..@count], distance))

    rank +%= u16(@edges[k] <= distance)
  }

  rank
}

// Counts the blocks of a stretch that it doesn't share with its neighbors, whose nearest edges are
// at `below` and `above` if they exist.
fn Stretches.blocks_between(self, below: Int, above: Int, start: Distance, end: Distance) -> Int {
  proved require below < @count and above >= 0
  claim result == blocks_apart(@edges[..@count], below, above, start, end)

  var low = Int(start / 64), high = Int((end - 1) / 64)
  if below >= 0 { low += Int((@edges[below] - 1) / 64 == low) }
  if above < @count { high -= Int(@edges[above] / 64 == high) }
  max(high + 1 - low, 0)
}

fn Stretches.remove_edges(edit self, at: Int) {
  proved require 0 <= at and at + 2 <= @count
  claim @edges[..@count] == cut((old @edges)[..old @count], at) and @base == old @base

  @count -= 2
  @edges.copy_items(at + 2, at, @count - at)
  (@edges[@count], @edges[@count + 1]) = (no_edge, no_edge)
}
