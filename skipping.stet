// Moves a sender's run ahead on purpose, and drops all of its stragglers.

part of stragglers

// The number becomes the sender's whole run, and all that was below it is forgotten.
pub fn Stragglers.skip_to(edit self, edit senders: Senders, slot: Slot, number: u64) {
  proved require @is_ready(senders)
  proved require slot < senders.seats.size and not senders.seats[slot].is_vacant
  claim @has_skipped(senders, old self, old senders, slot, number)

  proof slots_are_linked(self, senders)
  if senders.has_track(slot) { @drop_track(edit senders, senders.track(slot)) }

  spec untracked = senders
  senders.set_run(slot, Run.only(number), has_forgotten: true)
  proof changing_untracked_slot(self, untracked, senders, slot)
  prove every n: u64 {
    @standing(senders, slot, n) == standing_by(Run.only(number), true, n)
  }
}

// Leaves a sender with just its run.
fn Stragglers.drop_track(edit self, edit senders: Senders, at: TrackNumber) {
  spec slot = (old @tracks)[at].slot

  proved require @is_ready(senders) and at < @track_count
  claim @has_shed(senders, old self, old senders, slot)

  proof track_is_valid(self, senders, at)
  @tail_blocks -= @tail_block_count(senders, at)
  proof marking(old self, self, at)
  @drop_written(at)
  proof editing(old self, senders, self, senders, at)
  @end_track(edit senders, at)
  prove @is_ready(senders)
}

fn Stragglers.drop_written(edit self, at: TrackNumber) {
  proved require @is_consistent() and at < @track_count
  claim @has_dropped(old self, at) and @tracks[at].blocks == 0

  for position in 0..generation_count {
    invariant @has_dropped(old self, at)
    invariant every other in 0..position { @shares(at)[other].blocks() == 0 }

    @drop_share(at, position)
  }

  proof track_is_consistent(self, at)
}

fn Stragglers.drop_share(edit self, at: TrackNumber, position: Position) {
  proved require @is_consistent() and at < @track_count
  claim @has_dropped(old self, at) and @shares(at)[position].blocks() == 0
  claim identical(@shares(at), (old self).shares(at).with_item_at(position, @share(at, position)))

  proof track_is_consistent(self, at)
  proof ledgers.stragglers_take_blocks(@shares(at))
  edit track = @tracks[at]
  track.blocks -= u32(@generations[position].drop_share(track.owner(), edit track.forms[position]))
  proof changing_share(old self, self, at, position)
}
