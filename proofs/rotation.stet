// Why a rotation only forgets, and leaves the generation that it clears empty.

part of stragglers

// No number has become seen or unseen, and only senders that had tracks have lost any.
pub spec fn Stragglers.has_faded(
  self,
  senders: Senders,
  earlier: Stragglers,
  earlier_senders: Senders,
) -> Bool {
  every slot: Slot {
    every n: u64 {
      (was, now) = (earlier.standing(earlier_senders, slot, n), @standing(senders, slot, n))
      if has_no_track(earlier_senders, slot) { now == was } else { was.fades_to(now) }
    }
  }
}

spec fn Stragglers.has_same_owners(self, earlier: Stragglers) -> Bool {
  @is_consistent()
    and @has_same_tracks(earlier)
    and @tail_blocks == earlier.tail_blocks
    and every at in 0..Int(@track_count) { @tracks[at].slot == earlier.tracks[at].slot }
}

spec fn is_past_entries(track: Track, table: blocks.Blocks, end: Int) -> Bool {
  opaque

  every n: u64 {
    if words_hold(table.words(track.slot), n)
        and table.position_of(Key { block: n / 64, slot: track.slot }) < end {
      track.has_forgotten and n <= track.run.last
    }
  }
}

spec fn Stragglers.is_past_table(self, at: Int, before: Ledger) -> Bool {
  ledger = @written(at)
  ledger.has_moved(before, @current) and every n: u64 {
    if words_hold(ledger.shares[@current].words, n) { ledger.covers(n) }
  }
}

// What the track still has in the oldest generation is in its table, and can be dropped.
spec fn Stragglers.has_retired(self, at: Int, before: Ledger) -> Bool {
  @shares(at)[@current].list is none and @written(at).without(@current).has_faded(before)
}

spec fn Track.has_lost(self, earlier: Track, count: Int) -> Bool {
  self == Track { ..earlier, blocks: @blocks } and @blocks + count == earlier.blocks
}

proof fn turning(before: Stragglers, after: Stragglers, senders: Senders) {
  require before.is_valid(senders), before.has_no_tails()
  require identical(after, Stragglers { ..before, current: after.current })
  claim after.is_consistent() and after.is_linked(senders) and after.tail_blocks == 0
  claim every at in 0..Int(after.track_count) {
    after.written(at).is_absorbed()
      and after.written(at).holds_top()
      and after.ledger(senders, at).next == 0
  }

  claim every slot: Slot {
    every n: u64 {
      after.standing(senders, slot, n) == before.standing(senders, slot, n)
    }
  }

  unfold before.is_valid(senders)
  prove every tail in before.tails(senders) { tail == 0 }
}

proof fn clearing_table(before: Stragglers, after: Stragglers) {
  spec oldest = before.current
  spec (was, now) = (before.generations[oldest], after.generations[oldest])

  require before.is_consistent(), after.has_same_tracks(before), now.has_same_room(was)
  require after.free_rows == before.free_rows, after.free_row_count == before.free_row_count
  require now.size == was.size - before.sizes(oldest).sum()
  require every position in 0..generation_count {
    position == oldest or identical(after.generations[position], before.generations[position])
  }

  require every row: Row { identical(now.list_in(row), was.list_in(row)) }
  require every slot: Slot { identical(now.blocks.words(slot), SpecMap<u64, u64>()) }
  require every at in 0..Int(before.track_count) {
    before.shares(at)[oldest].list is none
      and after.tracks[at].has_lost(before.tracks[at], before.sizes(oldest)[at])
  }

  claim after.is_consistent() and now.size == 0
  claim every at in 0..Int(after.track_count) {
    identical(after.written(at), before.written(at).without(oldest))
  }

  unfold before.is_consistent()
  prove every at in 0..Int(after.track_count) {
    identical(after.shares(at), before.written(at).without(oldest).shares)
  }

  prove after.has_numbered_tracks()
  prove after.rows_in_use() == before.rows_in_use()
  prove after.has_exact_rows()
  prove is_clean(now, after.track_numbers, after.free_rows, after.free_row_count)
  prove after.has_no_orphans()
  prove every at in 0..Int(after.track_count) {
    describes(after.tracks[at].forms, after.tracks[at].blocks, after.shares(at))
  } by {
    replacing_share(
      before.tracks[at].forms,
      before.tracks[at].blocks,
      before.shares(at),
      after.tracks[at].forms,
      oldest,
      Share { list: none, words: SpecMap<u64, u64>() },
    )
  }

  prove after.has_exact_tracks()
  prove every position in 0..generation_count {
    position == oldest or after.sizes(position) == before.sizes(position)
  }

  prove every size in after.sizes(oldest) { size == 0 }
  prove after.has_exact_sizes()
}

proof fn fading(before: Stragglers, after: Stragglers, senders: Senders) {
  require before.is_linked(senders), before.tail_blocks == 0, after.has_same_owners(before)
  require every at in 0..Int(after.track_count) { after.written(at).has_faded(before.written(at)) }
  require before.has_no_tails()
  require every at in 0..Int(after.track_count) { before.ledger(senders, at).next == 0 }
  claim after.is_valid(senders)
    and after.has_no_tails()
    and after.has_faded(senders, before, senders)

  slots_are_linked(after, senders)
  prove after.has_no_tails()
  prove every at in 0..Int(after.track_count) { after.ledger(senders, at).is_sound(after.current) }
  prove every tail in after.tails(senders) { tail == 0 }
  prove every at in 0..Int(after.track_count) {
    every n: u64 {
      before.ledger(senders, at).standing(n).fades_to(after.ledger(senders, at).standing(n))
    }
  } by {
    prove identical(before.ledger(senders, at), before.written(at))
  }
}

proof fn marking_absent(before: Stragglers, after: Stragglers, senders: Senders, at: Int) {
  require before.is_valid(senders), 0 <= at < before.track_count, after.has_same_tracks(before)

  spec (was, now) = (before.tracks[at], after.tracks[at])

  require before.generations[before.current].size == 0
  require identical(after, Stragglers {
    ..before,
    tracks: before.tracks.with_item_at(at, Track { ..was, forms: now.forms }),
  })

  require every position in 0..generation_count {
    now.forms[position] == if position == before.current { :absent } else { was.forms[position] }
  }

  claim after.is_valid(senders) and after.knows_the_same(senders, before, senders)

  track_is_valid(before, senders, at)
  changing_share(before, after, at, before.current)
  editing(before, senders, after, senders, at)
}
