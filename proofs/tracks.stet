// The tracks agree with the generations, and every count of blocks, tracks and rows is exact.

part of stragglers

spec fn Stragglers.track(self, at: Int) -> Track {
  if 0 <= at < @tracks.size { @tracks[at] } else { Track(0, Run.only(0), false) }
}

spec fn Stragglers.share(self, at: Int, position: Position) -> Share {
  @generations[position].share(@track(at).owner())
}

spec fn shares_of(generations: [Generation; generation_count], owner: Owner) -> List<Share> {
  opaque

  claim result.size == generation_count
  claim every position in 0..generation_count {
    identical(result[position], generations[position].share(owner))
  }

  generations.map(generation => generation.share(owner))
}

spec fn Stragglers.shares(self, at: Int) -> List<Share> {
  shares_of(@generations, @track(at).owner())
}

// A track's ledger, apart from the end of its tail, which is in the table of senders.
spec fn Stragglers.written(self, at: Int) -> Ledger {
  track = @track(at)
  Ledger {
    run: track.run,
    top: track.top,
    has_tail: track.has_tail,
    has_forgotten: track.has_forgotten,
    next: 0,
    shares: @shares(at),
  }
}

// The room that's taken in the current generation.
pub spec fn Stragglers.used(self) -> Int { @generations[@current].size + @tail_blocks }

spec fn Stragglers.is_consistent(self) -> Bool {
  opaque

  @has_numbered_tracks()
    and @has_exact_rows()
    and @has_no_orphans()
    and @has_exact_tracks()
    and @has_exact_sizes()
}

spec fn Stragglers.has_numbered_tracks(self) -> Bool {
  opaque

  (every at in 0..Int(@track_count) {
    @track_numbers.get(@tracks[at].slot) is some(number) and number == at
  })
    and every slot: Slot {
      if @track_numbers.get(slot) is some(at) { at < @track_count and @tracks[at].slot == slot }
    }
}

// Each row is either free or one track's.
spec fn Stragglers.has_exact_rows(self) -> Bool {
  @free_row_count + @rows_in_use() == @free_rows.size
    and @has_distinct_rows()
    and @has_unused_free_rows()
}

spec fn Stragglers.rows_in_use(self) -> Int {
  opaque

  @tracks[..@track_count].count(track => track.row != no_row)
}

spec fn Stragglers.has_distinct_rows(self) -> Bool {
  opaque

  every at in 0..Int(@track_count) {
    row = @tracks[at].row
    row == no_row
      or (row < @free_rows.size
        and every other in 0..Int(@track_count) { other == at or @tracks[other].row != row })
  }
}

spec fn Stragglers.has_unused_free_rows(self) -> Bool {
  opaque

  every free in 0..@free_row_count {
    row = @free_rows[free]
    row < @free_rows.size
      and (every other in 0..@free_row_count { other == free or @free_rows[other] != row })
      and every at in 0..Int(@track_count) { @tracks[at].row != row }
  }
}

// No generation has anything in a free row, or for a sender that has no track.
spec fn Stragglers.has_no_orphans(self) -> Bool {
  opaque

  every position in 0..generation_count {
    is_clean(@generations[position], @track_numbers, @free_rows, @free_row_count)
      and @generations[position].blocks.capacity() == @generation_size
  }
}

spec fn is_clean(
  generation: Generation,
  track_numbers: SpecMap<Slot, TrackNumber>,
  rows: [Row],
  free_count: Int,
) -> Bool {
  opaque

  free_count <= rows.size == generation.row_count()
    and (every free in 0..free_count { generation.list_in(rows[free]) is none })
    and every slot: Slot {
      track_numbers.has(slot) or generation.blocks.words(slot).size() == 0
    }
}

spec fn describes(forms: [Form; generation_count], blocks: Int, shares: [Share]) -> Bool {
  opaque

  blocks == blocks_in(shares)
    and shares.size == generation_count
    and every position in 0..generation_count { shares[position].has_form(forms[position]) }
}

spec fn Stragglers.has_exact_tracks(self) -> Bool {
  opaque

  every at in 0..Int(@track_count) {
    describes(@tracks[at].forms, @tracks[at].blocks, @shares(at))
  }
}

// How many blocks each track has in a generation.
spec fn Stragglers.sizes(self, position: Position) -> List<Int> {
  opaque

  claim result.size == @track_count
  claim every at in 0..result.size { result[at] == @shares(at)[position].blocks() }

  range_list(0, @track_count).map(at => @shares(at)[position].blocks())
}

spec fn Stragglers.has_exact_sizes(self) -> Bool {
  opaque

  every position in 0..generation_count { @generations[position].size == @sizes(position).sum() }
}

spec fn Stragglers.has_no_tails(self) -> Bool {
  every at in 0..Int(@track_count) { not @tracks[at].has_tail }
}

spec fn Stragglers.has_same_room(self, earlier: Stragglers) -> Bool {
  @generation_size == earlier.generation_size and @tracks.size == earlier.tracks.size
}

spec fn Stragglers.has_same_tracks(self, earlier: Stragglers) -> Bool {
  @has_same_room(earlier)
    and @current == earlier.current
    and @track_count == earlier.track_count
    and identical(@track_numbers, earlier.track_numbers)
}

// It's still consistent, and every other track has what it had.
spec fn Stragglers.changed_only(self, earlier: Stragglers, at: Int) -> Bool {
  @is_consistent()
    and @has_same_tracks(earlier)
    and @track(at).slot == earlier.track(at).slot
    and every other in 0..Int(@track_count) {
      other == at
        or (identical(@tracks[other], earlier.tracks[other])
          and identical(@shares(other), earlier.shares(other)))
    }
}

spec fn Direction.continues(self, ledger: Ledger, position: Int) -> Bool {
  0 <= position < ledger.shares.size and match self {
    :above => ledger.shares[position].continues_above(ledger.run)
    :below => ledger.shares[position].continues_below(ledger.run)
  }
}

spec fn Stragglers.has_absorbed(self, earlier: Stragglers, at: Int, direction: Direction) -> Bool {
  @changed_only(earlier, at)
    and @written(at).has_absorbed(earlier.written(at))
    and @tail_blocks == earlier.tail_blocks
    and @used() <= earlier.used()
    and match direction {
      :above => @track(at).run.first == earlier.track(at).run.first
      :below => @track(at).run.last == earlier.track(at).run.last
    }
}

proof fn track_is_consistent(stragglers: Stragglers, at: Int) {
  require stragglers.is_consistent(), 0 <= at < stragglers.track_count

  spec track = stragglers.tracks[at]

  claim stragglers.track_numbers.get(track.slot) is some(number) and number == at
  claim track.blocks == blocks_in(stragglers.shares(at))
  claim every position in 0..generation_count {
    generation = stragglers.generations[position]
    generation.share(track.owner()).has_form(track.forms[position])
      and generation.blocks.capacity() == stragglers.generation_size
      and (track.row == no_row or track.row < generation.row_count())
  }
}

proof fn track_is_bounded(stragglers: Stragglers, at: Int) {
  require stragglers.is_consistent(), 0 <= at < stragglers.track_count
  claim stragglers.tracks[at].blocks <= generation_count * stragglers.generation_size

  track_is_consistent(stragglers, at)
  prove every position in 0..generation_count {
    stragglers.shares(at)[position].blocks() <= stragglers.generation_size
  } by {
    prove stragglers.sizes(position)[at] <= stragglers.sizes(position).sum()
  }
}

// Being consistent doesn't depend on which generation is current, or on the tails' room.
proof fn stays_consistent(before: Stragglers, after: Stragglers) {
  require before.is_consistent()
  require identical(after, Stragglers {
    ..before,
    current: after.current,
    tail_blocks: after.tail_blocks,
  })

  claim after.is_consistent()
}

proof fn replacing_share(
  forms: [Form; generation_count],
  blocks: Int,
  shares: [Share],
  new_forms: [Form; generation_count],
  changed: Position,
  share: Share,
) {
  require describes(forms, blocks, shares), shares.size == generation_count
  require share.has_form(new_forms[changed])
  require every position in 0..generation_count {
    position == changed or new_forms[position] == forms[position]
  }

  claim describes(
    new_forms,
    blocks - shares[changed].blocks() + share.blocks(),
    shares.with_item_at(changed, share),
  )
}

// One track has changed, with its share of one generation.
proof fn changing_share(before: Stragglers, after: Stragglers, at: Int, changed: Position) {
  require before.is_consistent(), 0 <= at < before.track_count, after.has_same_tracks(before)

  spec (was, now) = (before.tracks[at], after.tracks[at])
  spec generation = after.generations[changed]

  require after.free_rows == before.free_rows, after.free_row_count == before.free_row_count
  require identical(after.tracks, before.tracks.with_item_at(at, now)), now.owner() == was.owner()
  require generation.changed_only(before.generations[changed], was.owner())
  require now.blocks == was.blocks + generation.size - before.generations[changed].size
  require generation.share(was.owner()).has_form(now.forms[changed])
  require every position in 0..generation_count {
    position == changed
      or (now.forms[position] == was.forms[position]
        and identical(after.generations[position], before.generations[position]))
  }

  claim after.changed_only(before, at)
  claim identical(
    after.shares(at),
    before.shares(at).with_item_at(changed, after.share(at, changed)),
  )

  unfold before.is_consistent()
  prove identical(
    after.shares(at),
    before.shares(at).with_item_at(changed, after.share(at, changed)),
  )
  prove every other in 0..Int(before.track_count) {
    other == at or identical(after.shares(other), before.shares(other))
  }

  prove after.has_exact_rows()
  prove is_clean(generation, after.track_numbers, after.free_rows, after.free_row_count)
  replacing_share(
    was.forms,
    was.blocks,
    before.shares(at),
    now.forms,
    changed,
    after.share(at, changed),
  )
  prove describes(now.forms, now.blocks, after.shares(at))
  prove after.has_exact_tracks()
  prove every position in 0..generation_count {
    after.generations[position].size == after.sizes(position).sum()
  } by {
    prove after.sizes(position)
      == before.sizes(position).with_item_at(at, after.sizes(position)[at])
  }
}

// Only a track's run or its marks have changed.
proof fn marking(before: Stragglers, after: Stragglers, at: Int) {
  require before.is_consistent(), 0 <= at < before.track_count, after.has_same_tracks(before)

  spec (was, now) = (before.tracks[at], after.tracks[at])

  require identical(after.generations, before.generations)
  require after.free_rows == before.free_rows, after.free_row_count == before.free_row_count
  require identical(after.tracks, before.tracks.with_item_at(at, now))
  require now.owner() == was.owner(), now.blocks == was.blocks, now.forms == was.forms

  claim after.changed_only(before, at)

  changing_share(before, after, at, 0)
}

proof fn giving_row(before: Stragglers, after: Stragglers, at: Int) {
  require before.is_consistent(), 0 <= at < before.track_count, after.has_same_tracks(before)
  require identical(after.generations, before.generations), before.tracks[at].row == no_row
  require after.free_rows == before.free_rows, after.free_row_count == before.free_row_count - 1
  require identical(after.tracks, before.tracks.with_item_at(at, Track {
    ..before.tracks[at],
    row: before.free_rows[after.free_row_count],
  }))

  claim after.changed_only(before, at) and identical(after.shares(at), before.shares(at))

  unfold before.is_consistent()
  prove identical(after.shares(at), before.shares(at))
  prove after.has_exact_rows()
  prove after.has_no_orphans()
  prove after.has_exact_tracks()
  prove every position in 0..generation_count { after.sizes(position) == before.sizes(position) }
}

// A sender that had no track has an empty one, at the end.
spec fn Stragglers.has_appended(self, earlier: Stragglers, track: Track) -> Bool {
  at = earlier.track_count
  @has_same_room(earlier)
    and @track_count == at + 1
    and identical(@generations, earlier.generations)
    and @free_rows == earlier.free_rows
    and @free_row_count == earlier.free_row_count
    and identical(@tracks, earlier.tracks.with_item_at(at, track))
    and identical(@track_numbers, earlier.track_numbers.with_entry(track.slot, at))
    and not earlier.track_numbers.has(track.slot)
    and track == Track(track.slot, track.run, track.has_forgotten)
}

proof fn adding_track(before: Stragglers, after: Stragglers, track: Track) {
  spec at = before.track_count

  require before.is_consistent(), after.has_appended(before, track)

  claim after.is_consistent() and blocks_in(after.shares(at)) == 0

  prove after.has_exact_rows()
  prove after.has_no_orphans()
  prove describes(track.forms, 0, after.shares(at))
  prove every position in 0..generation_count {
    after.sizes(position) == before.sizes(position) + [0]
  }

  prove after.has_numbered_tracks()
  prove after.has_exact_tracks()
  prove after.has_exact_sizes()
}

// A track that has no blocks has given back its row, and the last has taken its place.
spec fn Stragglers.has_removed(self, earlier: Stragglers, at: TrackNumber) -> Bool {
  (gone, last) = (earlier.track(at), earlier.track(@track_count))
  at < earlier.track_count
    and @track_count + 1 == earlier.track_count
    and gone.blocks == 0
    and @has_same_room(earlier)
    and identical(@generations, earlier.generations)
    and identical(@tracks, earlier.tracks.with_item_at(at, last))
    and identical(
      @track_numbers,
      earlier.track_numbers.with_entry(last.slot, at).without(gone.slot),
    )
    and @free_row_count == earlier.free_row_count + Int(gone.row != no_row)
    and @free_rows.size == earlier.free_rows.size
    and every free in 0..@free_row_count {
      @free_rows[free]
        == if free < earlier.free_row_count { earlier.free_rows[free] } else { gone.row }
    }
}

proof fn removing_track(before: Stragglers, after: Stragglers, at: TrackNumber) {
  require before.is_consistent(), after.has_removed(before, at)
  claim after.is_consistent()

  unfold before.is_consistent()
  track_is_consistent(before, at)
  ledgers.stragglers_take_blocks(before.shares(at))
  prove every position in 0..generation_count { before.shares(at)[position].blocks() == 0 }
  prove after.tracks[..after.track_count] == before.tracks[..before.track_count].swap_removed(at)
  prove after.rows_in_use() == before.rows_in_use() - Int(before.tracks[at].row != no_row)
  prove after.has_distinct_rows()
  prove after.has_unused_free_rows()
  prove after.has_numbered_tracks()
  prove after.has_exact_rows()
  prove every position in 0..generation_count {
    is_clean(
      after.generations[position],
      after.track_numbers,
      after.free_rows,
      after.free_row_count,
    )
  } by {
    prove before.shares(at)[position].has_form(:absent)
  }

  prove after.has_no_orphans()
  prove after.has_exact_tracks()
  prove every position in 0..generation_count {
    after.sizes(position).sum() == before.sizes(position).sum()
  } by {
    prove after.sizes(position) == before.sizes(position).swap_removed(at)
  }

  prove after.has_exact_sizes()
}

proof fn has_room_for_row(stragglers: Stragglers, at: Int) {
  require stragglers.is_consistent(), 0 <= at < stragglers.track_count
  claim stragglers.tracks[at].row == no_row or stragglers.free_row_count < stragglers.free_rows.size
}
