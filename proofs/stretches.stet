// A list's edges as a plain sequence, and what adding or cutting two of them does.

part of stretches

spec fn is_rising(edges: [Distance]) -> Bool {
  every j in 0..edges.size {
    every i in 0..j { edges[i] < edges[j] }
  }
}

// The same, except that two stretches may touch.
spec fn is_ordered(edges: [Distance]) -> Bool {
  edges.size % 2 == 0 and every j in 1..edges.size { edges[j - 1] + j % 2 <= edges[j] }
}

// A distance is in a stretch if this is odd.
spec fn rank_in(edges: [Distance], distance: Int) -> Int {
  opaque

  edges.count(edge => edge <= distance)
}

// The blocks of the stretches that the first `count` edges make.
spec fn blocks_in(edges: [Distance], count: Int) -> Int {
  if count < 2 or count > edges.size { return 0 }

  blocks_in(edges, count - 2)
    + blocks_apart(edges, count - 3, edges.size, edges[count - 2], edges[count - 1])
}

spec fn blocks_apart(edges: [Distance], below: Int, above: Int, start: Int, end: Int) -> Int {
  shares_below = 0 <= below < edges.size and (edges[below] - 1) / 64 == start / 64
  shares_above = 0 <= above < edges.size and edges[above] / 64 == (end - 1) / 64
  max((end - 1) / 64 - start / 64 + 1 - Int(shares_below) - Int(shares_above), 0)
}

spec fn cut(edges: [Distance], at: Int) -> [Distance] {
  require 0 <= at, at + 2 <= edges.size

  edges[..at] + edges[at + 2..]
}

// The distances from `start` up to `end` lie in the gap before the edge `at`.
spec fn is_gap(edges: [Distance], at: Int, start: Int, end: Int) -> Bool {
  0 <= at <= edges.size
    and at % 2 == 0
    and start < end
    and (at == 0 or edges[at - 1] <= start)
    and (at == edges.size or end <= edges[at])
}

// Puts a stretch in a gap, and joins it to any that it touches.
spec fn joined(edges: [Distance], at: Int, start: Distance, end: Distance) -> [Distance] {
  require 0 <= at <= edges.size

  below = if at > 0 and edges[at - 1] == start { edges[..at - 1] } else { edges[..at] + [start] }
  above = if at < edges.size and edges[at] == end { edges[at + 1..] } else { [end] + edges[at..] }
  below + above
}

proof fn rank_splits(edges: [Distance], distance: Int) {
  require is_rising(edges)

  spec rank = rank_in(edges, distance)

  claim 0 <= rank <= edges.size
  claim every at in 0..edges.size { (edges[at] <= distance) == (at < rank) }
  claim (rank == 0 or edges[rank - 1] <= distance)
    and (rank == edges.size or distance < edges[rank])

  if edges.size > 0 { rank_splits(edges[..edges.size - 1], distance) }
}

proof fn takes_blocks(edges: [Distance], count: Int) {
  require is_rising(edges), 0 <= count <= edges.size, count % 2 == 0
  claim if count == 0 { blocks_in(edges, count) == 0 } else { blocks_in(edges, count) > 0 }

  if count > 0 { takes_blocks(edges, count - 2) }
}

pub proof fn numbers_take_blocks(list: Stretches) {
  claim list.blocks() >= 0
  claim every n: u64 {
    if list.holds(n) { list.blocks() > 0 }
  }

  takes_blocks(list.edges[..list.count], list.count)
}

pub proof fn blocks_need_numbers(list: Stretches) {
  require every n: u64 { not list.holds(n) }
  claim list.blocks() == 0

  if list.count > 0 { holds_edge(list, 0) }
}

proof fn blocks_grow(edges: [Distance], fewer: Int, more: Int) {
  require 0 <= fewer <= more, 2 * more <= edges.size
  claim blocks_in(edges, 2 * fewer) <= blocks_in(edges, 2 * more)

  if fewer < more { blocks_grow(edges, fewer, more - 1) }
}

// A loop over the stretches meets all of a list's numbers and blocks.
pub proof fn stretches_are_complete(list: Stretches) {
  claim list.blocks_of_first(list.size()) == list.blocks()
  claim every count in 0..list.size() + 1 { list.blocks_of_first(count) <= list.blocks() } by {
    blocks_grow(list.edges[..list.count], count, list.size())
  }

  claim every n: u64 {
    if list.holds(n) { n < list.end_of_first(list.size()) }
  }
}

proof fn holds_edge(list: Stretches, at: Int) {
  require 0 <= at < list.count, at % 2 == 0
  claim list.base + list.edges[at] < 1 << 64 and list.holds(list.base + list.edges[at])

  rank_splits(list.edges[..list.count], list.edges[at])
}

proof fn finds_gap(list: Stretches, numbers: Run) {
  require list.base <= numbers.first <= numbers.last
  require every n: u64 { not (numbers.has(n) and list.holds(n)) }

  spec edges = list.edges[..list.count]
  spec start = Int(numbers.first) - list.base
  spec at = rank_in(edges, start)

  claim is_gap(edges, at, start, Int(numbers.last) + 1 - list.base)

  rank_splits(edges, start)
  if at < list.count { holds_edge(list, at) }
}

proof fn rank_when_cut(edges: [Distance], at: Int, distance: Int) {
  require 0 <= at, at + 2 <= edges.size, edges[at] < edges[at + 1]
  claim (rank_in(cut(edges, at), distance) % 2 == 1)
    == ((rank_in(edges, distance) % 2 == 1) != (edges[at] <= distance < edges[at + 1]))
}

proof fn cutting_stretch(edges: [Distance], at: Int, count: Int) {
  require is_ordered(edges), 0 <= at, at + 2 <= count <= edges.size, at % 2 == 0, count % 2 == 0

  spec above = if at + 2 < count { at + 2 } else { edges.size }

  claim blocks_in(edges, count)
    == blocks_in(cut(edges, at), count - 2)
      + blocks_apart(edges, at - 1, above, edges[at], edges[at + 1])

  if count > at + 2 { cutting_stretch(edges, at, count - 2) }
}

proof fn cutting_seam(edges: [Distance], at: Int, count: Int) {
  require is_ordered(edges), 0 <= at, at + 3 <= count <= edges.size, at % 2 == 1, count % 2 == 0
  require edges[at] == edges[at + 1]
  claim blocks_in(edges, count) == blocks_in(cut(edges, at), count - 2)

  if count > at + 3 { cutting_seam(edges, at, count - 2) }
}

proof fn joining(edges: [Distance], at: Int, start: Distance, end: Distance) {
  require is_rising(edges), edges.size % 2 == 0, is_gap(edges, at, start, end)

  spec after = joined(edges, at, start, end)

  claim is_rising(after)
  claim blocks_in(after, after.size)
    == blocks_in(edges, edges.size) + blocks_apart(edges, at - 1, at, start, end)

  loose = edges[..at] + [start, end] + edges[at..]
  cutting_stretch(loose, at, loose.size)

  joins_above = at < edges.size and edges[at] == end
  half = if joins_above { cut(loose, at + 1) } else { loose }
  if joins_above { cutting_seam(loose, at + 1, loose.size) }
  if at > 0 and edges[at - 1] == start {
    cutting_seam(half, at - 1, half.size)
    prove after == cut(half, at - 1)
  } else {
    prove after == half
  }
}

proof fn rank_when_joined(
  edges: [Distance],
  at: Int,
  start: Distance,
  end: Distance,
  distance: Int,
) {
  require 0 <= at <= edges.size, start < end
  claim (rank_in(joined(edges, at, start, end), distance) % 2 == 1)
    == ((rank_in(edges, distance) % 2 == 1) != (start <= distance < end))
}
