// Moves stragglers into a run that has come to touch them, because a gap closed or was given up.

part of stragglers

type Direction = above | below

// Moves the stragglers that continue a sender's run into it. They may alternate between
// generations, so it goes around from the oldest until none has any more.
inline fn Stragglers.absorb(edit self, at: TrackNumber, direction: Direction) {
  spec before = (old self).written(at)

  proved require @is_consistent() and at < @track_count and before.can_absorb()
  claim @has_absorbed(old self, at, direction)
  claim every position in 0..generation_count { not direction.continues(@written(at), position) }

  var position: Position = @current, left = generation_count
  while left > 0 {
    decreases (u64.max_value() - @tracks[at].run.last, @tracks[at].run.first, left)
    invariant every other in 0..generation_count {
      ahead = if other > position { other - position } else { other - position + generation_count }
      ahead <= left or not direction.continues(@written(at), other)
    }

    position = (position + 1) % generation_count
    left -= 1
    proof track_is_consistent(self, at)
    if @tracks[at].forms[position] is :absent { continue }

    spec earlier = self
    proof ledgers.can_absorb_more(before, @written(at))
    run = @tracks[at].run
    @absorb_from(at, position, direction)
    proof ledgers.absorbing_twice(before, earlier.written(at), @written(at))
    if @tracks[at].run != run { left = generation_count - 1 }
  }
}

inline fn Stragglers.absorb_from(
  edit self,
  at: TrackNumber,
  position: Position,
  direction: Direction,
) {
  spec before = (old self).written(at)

  proved require @is_consistent() and at < @track_count and before.can_absorb()
  claim @has_absorbed(old self, at, direction) and not direction.continues(@written(at), position)
  claim identical(@shares(at), before.shares.with_item_at(position, @share(at, position)))

  proof track_is_consistent(self, at)
  prove identical(before.shares[position], @share(at, position))
  edit track = @tracks[at]
  edit generation = @generations[position]
  size = generation.size
  match direction {
    :above => generation.absorb_above(track.owner(), edit track.forms[position], edit track.run)
    :below => generation.absorb_below(track.owner(), edit track.forms[position], edit track.run)
  }

  track.blocks -= u32(size - generation.size)
  proof changing_share(old self, self, at, position)
  proof ledgers.absorbing(before, @written(at), position)
}
