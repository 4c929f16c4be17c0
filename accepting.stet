// Accepts a new number that counting on couldn't. It joins its sender's run if it touches it, and
// otherwise becomes a straggler.

part of stragglers

// Accepts a new number from a known sender, into its run or else as a straggler. The current
// generation must have room.
pub fn Stragglers.accept(edit self, edit senders: Senders, slot: Slot, number: u64) {
  proved require @is_ready(senders) and @used() < @generation_size
  proved require slot < senders.seats.size and not senders.seats[slot].is_vacant
  proved require @standing(senders, slot, number) is :unseen
  claim @has_accepted(senders, old self, old senders, slot, number)
  claim senders.has_same_senders(old senders)

  if senders.has_track(slot) {
    proof track_is_valid(self, senders, senders.track(slot))
    @accept_tracked(edit senders, senders.track(slot), number)
    return
  }

  run = senders.run(slot)
  if run.is_just_below(number) {
    senders.set_run(slot, Run { ..run, last: number }, senders.has_forgotten(slot))
    proof growing_run(self, old senders, senders, slot, number)
  } else if run.is_just_above(number) {
    // The first message to arrive needn't be the first that was sent, so a run can grow downward.
    senders.set_run(slot, Run { ..run, first: number }, senders.has_forgotten(slot))
  } else {
    @open_gap(edit senders, slot, run, number)
  }
}

// Accepts a sender's first straggler.
inline fn Stragglers.open_gap(edit self, edit senders: Senders, slot: Slot, run: Run, number: u64) {
  proved require @is_ready(senders) and @used() < @generation_size
  proved require slot < senders.seats.size and not senders.seats[slot].is_vacant
  proved require senders.seats[slot].track is none and senders.seats[slot].run == run
  proved require number + 1 < run.first or run.last + 1 < number
  claim @has_accepted(senders, old self, old senders, slot, number)
  claim senders.has_same_senders(old senders)

  at = @start_track(edit senders, slot, run)
  spec (started, started_senders) = (self, senders)
  @add_first_straggler(edit senders, at, number)
  proof editing(started, started_senders, self, senders, at)
  prove @is_valid(senders)
}

inline fn Stragglers.add_first_straggler(
  edit self,
  edit senders: Senders,
  at: TrackNumber,
  number: u64,
) {
  spec track = (old self).track(at)
  spec before = (old self).ledger(old senders, at)

  proved require @is_valid(senders) and @used() < @generation_size and at < @track_count
  proved require track.blocks == 0 and not track.has_tail and track.top == track.run.last
  proved require number + 1 < track.run.first or track.run.last + 1 < number
  claim @has_edited(senders, old self, old senders, at) and @used() <= (old self).used() + 1
  claim @ledger(senders, at).is_sound(@current)
    and @ledger(senders, at).has_accepted(before, number)
  claim @tracks[at].blocks > 0 or @tracks[at].has_tail

  proof ledgers.stragglers_take_blocks(@shares(at))
  proof track_is_valid(self, senders, at)
  if number > @tracks[at].run.last {
    @start_tail(edit senders, at, number - 1, number)
    @tail_blocks += 1
    proof marking(old self, self, at)
    proof ledgers.opening_gap(before, @ledger(senders, at), @current, number)
  } else {
    _ = @write(at, Run.only(number))
    proof ledgers.writing((old self).written(at), @written(at), @current, Run.only(number))
    prove @ledger(senders, at).is_sound(@current)
    prove @ledger(senders, at).has_accepted(before, number)
  }
}

fn Stragglers.accept_tracked(edit self, edit senders: Senders, at: TrackNumber, number: u64) {
  proved require @is_ready(senders) and @used() < @generation_size and at < @track_count
  proved require @ledger(senders, at).standing(number) is :unseen
  claim @has_accepted(senders, old self, old senders, (old @tracks)[at].slot, number)
  claim senders.has_same_senders(old senders)

  if @tracks[at].blocks == 0
      and number == @tracks[at].top
      and @tracks[at].run.is_just_below(number) {
    @close_lone_gap(edit senders, at, number)
    return
  }

  @give_row(at)
  proof editing(old self, senders, self, senders, at)
  @settle(senders, at)
  spec settled = self
  if @tracks[at].run.is_just_below(number) {
    @grow_upward(edit senders, at, number)
  } else if @tracks[at].run.is_just_above(number) {
    @grow_downward(proof_only(senders), at, number)
  } else {
    @add_straggler(edit senders, at, number)
  }

  prove @has_added(senders, settled, old senders, at, number)
  prove @ledger(senders, at).has_accepted((old self).ledger(old senders, at), number)
  proof editing(old self, old senders, self, senders, at)
  @end_track_if_empty(edit senders, at)
}

// A lone gap of one number, which is the usual kind, closes without its tail being written.
inline fn Stragglers.close_lone_gap(
  edit self,
  edit senders: Senders,
  at: TrackNumber,
  number: u64,
) {
  proved require @is_ready(senders) and at < @track_count and @tracks[at].blocks == 0
  proved require number == @tracks[at].top and @tracks[at].run.is_just_below(number)
  claim @has_accepted(senders, old self, old senders, (old @tracks)[at].slot, number)
  claim senders.has_same_senders(old senders)

  spec before = @ledger(senders, at)
  proof track_is_valid(self, senders, at)
  proof ledgers.stragglers_take_blocks(before.shares)
  @tail_blocks -= @tail_block_count(senders, at)
  @tracks[at].run.last = @tracks[at].tail_end(senders)
  proof marking(old self, self, at)
  proof editing(old self, senders, self, senders, at)
  prove every n: u64 {
    standing_by(@tracks[at].run, before.has_forgotten, n)
      == if n == number { :seen } else { before.standing(n) }
  }

  @end_track(edit senders, at)
}

inline fn Stragglers.grow_upward(edit self, edit senders: Senders, at: TrackNumber, number: u64) {
  proved require @can_add(senders, at, number) and @tracks[at].run.is_just_below(number)
  claim @has_added(senders, old self, old senders, at, number)

  spec before = @ledger(senders, at)
  proof track_is_valid(self, senders, at)
  @tracks[at].run.last = number
  proof marking(old self, self, at)
  @absorb(at, :above)
  proof ledgers.closing_gap(
    before,
    Run { ..before.run, last: number },
    @ledger(senders, at),
    @current,
    number,
  )
  if @tracks[at].run.last >= @tracks[at].top {
    spec absorbed = self
    @tracks[at].top = @tracks[at].run.last
    @end_tail(edit senders, at)
    proof marking(absorbed, self, at)
  }
}

inline fn Stragglers.grow_downward(
  edit self,
  senders: ProofOnly<Senders>,
  at: TrackNumber,
  number: u64,
) {
  proved require @can_add(senders, at, number) and @tracks[at].run.is_just_above(number)
  claim @has_added(senders, old self, senders, at, number)

  spec before = @ledger(senders, at)
  proof track_is_valid(self, senders, at)
  @tracks[at].run.first = number
  proof marking(old self, self, at)
  @absorb(at, :below)
  proof ledgers.closing_gap(
    before,
    Run { ..before.run, first: number },
    @ledger(senders, at),
    @current,
    number,
  )
}

inline fn Stragglers.add_straggler(edit self, edit senders: Senders, at: TrackNumber, number: u64) {
  proved require @can_add(senders, at, number)
  proved require not @tracks[at].run.is_just_below(number)
    and not @tracks[at].run.is_just_above(number)
  claim @has_added(senders, old self, old senders, at, number)

  proof track_is_valid(self, senders, at)
  _ = @write(at, Run.only(number))
  proof ledgers.writing((old self).written(at), @written(at), @current, Run.only(number))
  if number > @tracks[at].top {
    spec written = self
    @start_tail(edit senders, at, number, number)
    proof marking(written, self, at)
  }

  prove @ledger(senders, at).is_sound(@current)
  prove @ledger(senders, at).has_accepted((old self).ledger(old senders, at), number)
}
