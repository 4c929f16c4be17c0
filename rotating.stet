// Clears the oldest generation, and gives up the gaps that its stragglers were waiting behind.

part of stragglers

// Clears the oldest generation, and makes it the current one.
//
// A sender's run moves up to the highest of its numbers that's cleared, so whatever is forgotten
// lies below the run. That's why a number above the run, if it isn't a straggler, is surely new.
pub fn Stragglers.rotate(edit self, edit senders: Senders) {
  proved require @is_ready(senders) and @used() <= @generation_size
  claim @is_ready(senders) and senders.has_same_senders(old senders) and @used() == 0
  claim @has_faded(senders, old self, old senders)

  @close_tails(edit senders)
  spec closed = self
  @current = (@current + 1) % generation_count
  proof turning(closed, self, senders)

  // A run moves all the way before it absorbs. Otherwise it could take in younger stragglers and
  // then move again, which would forget them early.
  spec turned = self
  @move_past_table(senders)
  spec moved = self
  for at in 0..@track_count {
    invariant @has_same_owners(turned)
    invariant every other in 0..Int(@track_count) {
      if other < at {
        @has_retired(other, turned.written(other))
      } else {
        identical(@written(other), moved.written(other))
      }
    }

    @retire(at, proof_only(turned.written(at)))
  }

  @clear_table(senders)
  proof fading(turned, self, senders)
  @end_empty_tracks(edit senders)
}

// Moves each run up to the highest number that the oldest generation's table has for it.
fn Stragglers.move_past_table(edit self, senders: Senders) {
  proved require @is_consistent() and @is_linked(senders)
  claim @has_same_owners(old self)
  claim every at in 0..Int(@track_count) { @is_past_table(at, (old self).written(at)) }

  spec table = @generations[@current].blocks
  proof entries_are_complete(table)
  for index in 0..@generations[@current].blocks.size {
    invariant every at in 0..Int(@track_count) {
      @written(at).has_moved((old self).written(at), @current)
    }

    invariant every at in 0..Int(@track_count) { is_past_entries(@tracks[at], table, index) }

    (key, bits) = @generations[@current].blocks.entry(index)
    proof entry_has_track(old self, senders, @current, key)
    (at, highest) = (senders.track(key.slot), highest_in(key.block, bits))
    proof highest_is_held(table.words(key.slot), key.block, bits, highest)
    spec earlier = self
    @forget_up_to(at, highest)
    prove every other in 0..Int(@track_count) {
      is_past_entries(@tracks[other], table, index + 1)
    } by {
      track_is_linked(old self, senders, other)
      prove is_past_entries(earlier.tracks[other], table, index)
    }
  }
}

fn Stragglers.forget_up_to(edit self, at: TrackNumber, highest: u64) {
  spec before = (old self).written(at)
  spec run = if highest > before.run.last { Run.only(highest) } else { before.run }

  proved require @is_consistent() and at < @track_count
  claim @changed_only(old self, at)
  claim identical(@written(at), Ledger { ..before, run, has_forgotten: true })

  @tracks[at].has_forgotten = true
  if highest > @tracks[at].run.last { @tracks[at].run = Run.only(highest) }
  proof marking(old self, self, at)
}

// Finishes moving a run, has it absorb what it then touches, and clears its oldest list.
inline fn Stragglers.retire(edit self, at: TrackNumber, before: ProofOnly<Ledger>) {
  proved require @is_consistent() and at < @track_count and @is_past_table(at, before)
  proved require before.is_absorbed() and before.holds_top() and not before.has_tail
  claim @changed_only(old self, at) and @has_retired(at, before)

  proof track_is_consistent(self, at)
  prove identical(@shares(at)[@current], @share(at, @current))
  if @tracks[at].forms[@current] is :absent {
    proof ledgers.forgetting(before, @written(at), @written(at), @current)
    return
  }

  if @tracks[at].forms[@current] is :listed {
    @forget_up_to(at, @generations[@current].highest_listed(@tracks[at].row))
  }

  spec moved = @written(at)
  prove moved.has_moved(before, @current)
  prove every n: u64 {
    if moved.shares[@current].holds(n) { moved.covers(n) }
  }

  @absorb(at, :above)
  spec grown = @written(at)
  proof ledgers.can_absorb_more(moved, grown)
  @absorb(at, :below)
  proof ledgers.absorbing_twice(moved, grown, @written(at))
  proof ledgers.forgetting(before, moved, @written(at), @current)
  @clear_list(at)
}

inline fn Stragglers.clear_list(edit self, at: TrackNumber) {
  proved require @is_consistent() and at < @track_count
  claim @changed_only(old self, at) and @shares(at)[@current].list is none
  claim identical(@written(at).without(@current), (old self).written(at).without(@current))

  proof track_is_consistent(self, at)
  if @tracks[at].forms[@current] is not :listed { return }

  @tracks[at].blocks -= u32(@generations[@current].clear_list(@tracks[at].row))
  @tracks[at].forms[@current] = :absent
  proof changing_share(old self, self, at, @current)
}

// Clears the oldest generation's table, which is all that's left of it.
fn Stragglers.clear_table(edit self, senders: Senders) {
  proved require @is_consistent() and @is_linked(senders)
  proved require every at in 0..Int(@track_count) { @shares(at)[@current].list is none }
  claim @has_same_owners(old self) and @generations[@current].size == 0
  claim every at in 0..Int(@track_count) {
    identical(@written(at), (old self).written(at).without(@current))
  }

  spec table = @generations[@current].blocks
  spec var counted = range_list(0, @track_count).map(_ => 0)
  proof entries_are_complete(table)
  for index in 0..@generations[@current].blocks.size {
    invariant @tracks.size == (old @tracks).size
      and counted.size == @track_count
      and counted.sum() == index
    invariant every at in 0..Int(@track_count) {
      counted[at] == table.count_before(index, (old @tracks)[at].slot)
        and @tracks[at].has_lost((old @tracks)[at], counted[at])
    }

    (key, _) = @generations[@current].blocks.entry(index)
    proof entry_has_track(old self, senders, @current, key)
    at = senders.track(key.slot)
    proof track_is_consistent(old self, at)
    proof ledgers.stragglers_take_blocks((old self).shares(at))
    proof blocks.counts_are_bounded(table, index + 1, key.slot)
    prove @tracks[at].blocks > 0
    @tracks[at].blocks -= 1
    spec counted = counted.with_item_at(at, counted[at] + 1)
  }

  prove counted == (old self).sizes(@current)
  @generations[@current].clear_table()
  proof clearing_table(old self, self)
}

// Ends the tracks that have nothing left, now that the current generation is empty.
fn Stragglers.end_empty_tracks(edit self, edit senders: Senders) {
  proved require @is_valid(senders) and @has_no_tails() and @generations[@current].size == 0
  claim @is_ready(senders) and @knows_the_same(senders, old self, old senders)

  for at in reverse 0..@track_count {
    invariant @is_valid(senders)
      and @knows_the_same(senders, old self, old senders)
      and @has_no_tails()

    spec earlier = self
    @tracks[at].forms[@current] = :absent
    proof marking_absent(earlier, self, senders, at)
    if @tracks[at].blocks == 0 {
      proof track_is_valid(self, senders, at)
      proof ledgers.stragglers_take_blocks(@shares(at))
      @end_track(edit senders, at)
    }
  }
}
