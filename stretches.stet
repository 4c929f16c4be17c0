// One sender's stragglers in one generation, as a short sorted list of unbroken stretches.
//
// A busy sender's stragglers fill dozens of blocks, with only a few gaps between them. Here they
// fit in two cache lines, where the blocks would each be a wait for memory.

import ./runs { Run }

const max_edges = 56

// A number's distance from the list's base.
type Offset = u16

// It's above every edge that's in use.
const no_edge: Offset = 0xffff

// The edges come in pairs: a stretch's first offset, and the one after its last. The base begins a
// block, so an offset's block is as good as its number's.
pub type Stretches { base: u64, count: Int, edges: [Offset; max_edges] }

pub fn Stretches.new() -> Stretches { Stretches { base: 0, count: 0, edges: [no_edge; max_edges] } }

pub fn Stretches.is_empty(self) -> Bool { @count == 0 }

pub fn Stretches.size(self) -> Int { @count / 2 }

// The stretches are in rising order.
pub fn Stretches.get(self, index: Int) -> Run {
  require 0 <= index < @size()

  Run { first: @base + @edges[2 * index], last: @base + (@edges[2 * index + 1] - 1) }
}

// How many blocks the list has numbers in.
pub fn Stretches.block_count(self) -> Int {
  var blocks = 0
  for at in 0..@count by 2 {
    blocks += @blocks_between(at - 1, @count, @edges[at], @edges[at + 1])
  }

  blocks
}

pub fn Stretches.has(self, number: u64) -> Bool {
  offset = @offset_of(number) else return false
  @rank(offset) % 2 == 1
}

// Adds numbers that aren't in the list, and returns how many more blocks it then has numbers in.
// Returns none if they don't fit.
pub fn Stretches.add(edit self, numbers: Run) -> Int? {
  // Late messages will come from below the first numbers, and the others from above.
  if @count == 0 {
    @base = numbers.first.saturating_sub(no_edge / 2).round_down(64)
  }

  start = try @offset_of(numbers.first)
  end = try @offset_of(numbers.last) + 1

  at = if @count == 0 or start >= @edges[@count - 1] { @count } else { @rank(start) }
  blocks = @blocks_between(at - 1, at, start, end)
  joins_below = at > 0 and @edges[at - 1] == start
  joins_above = at < @count and @edges[at] == end
  if joins_below and joins_above {
    @remove_edges(at - 1)
  } else if joins_below {
    @edges[at - 1] = end
  } else if joins_above {
    @edges[at] = start
  } else {
    if @count == max_edges { return none }
    if at < @count { @edges.copy_items(at, at + 2, @count - at) }
    (@edges[at], @edges[at + 1]) = (start, end)
    @count += 2
  }

  blocks
}

// Removes the stretch that has this number, if one does. Returns it, with how many blocks the list
// then no longer has numbers in.
pub fn Stretches.remove(edit self, number: u64) -> (Run, Int)? {
  offset = try @offset_of(number)

  // The number is usually just above its sender's run, and so no higher than the first stretch.
  if offset < @edges[0] { return none }
  after = if offset < @edges[1] { 1 } else { @rank(offset) }
  if after % 2 == 0 { return none }

  stretch = @get(after / 2)
  blocks = @blocks_between(after - 2, after + 1, @edges[after - 1], @edges[after])
  @remove_edges(after - 1)
  (stretch, blocks)
}

pub fn Stretches.clear(edit self) {
  @edges = [no_edge; max_edges]
  @count = 0
}

// Returns none for a number that's out of the list's reach.
fn Stretches.offset_of(self, number: u64) -> Offset? {
  if number >= @base and number - @base < no_edge - 1 { Offset(number - @base) } else { none }
}

// Counts the edges up to an offset. It reads them all, which takes vectors and no branches.
fn Stretches.rank(self, offset: Offset) -> Int {
  var rank: u16 = 0
  for k in 0..max_edges { rank +%= u16(@edges[k] <= offset) }
  rank
}

// Counts the blocks of a stretch that it doesn't share with its neighbors, whose nearest edges are
// at `below` and `above` if they exist.
fn Stretches.blocks_between(self, below: Int, above: Int, start: Offset, end: Offset) -> Int {
  var low = Int(start / 64), high = Int((end - 1) / 64)
  if below >= 0 { low += Int((@edges[below] - 1) / 64 == low) }
  if above < @count { high -= Int(@edges[above] / 64 == high) }
  max(high + 1 - low, 0)
}

fn Stretches.remove_edges(edit self, at: Int) {
  @count -= 2
  @edges.copy_items(at + 2, at, @count - at)
  (@edges[@count], @edges[@count + 1]) = (no_edge, no_edge)
}
