// A sender's tail: the stragglers that it has sent in order, above all of its others.
//
// Most stragglers just follow the one before, since a sender carries on in order behind a gap.
// `receive` accepts those by counting on in the table of senders, so that's where a tail's end is.
// A tail takes its room in the current generation as it grows, but isn't written there until it's
// settled.

part of stragglers

// The last number of the tail, or the top if there's none. Either way it's the sender's highest.
inline fn Track.tail_end(self, senders: Senders) -> u64 {
  proved require @slot < senders.seats.size

  if @has_tail { senders.last(@slot) } else { @top }
}

// The tail's numbers, if it has any.
inline fn Track.tail(self, senders: Senders) -> Run? {
  proved require @slot < senders.seats.size

  if not @has_tail { return none }

  last = @tail_end(senders)
  if last > @top { Run { first: @top + 1, last } } else { none }
}

// The same, if this is the generation that they belong to.
fn Stragglers.tail_in(self, senders: Senders, at: TrackNumber, position: Position) -> Run? {
  proved require @is_valid(senders) and at < @track_count
  claim every n: u64 {
    @is_waiting(senders, at, position, n)
      == (@share(at, position).holds(n) or (result is some(tail) and tail.has(n)))
  }

  if position == @current { @tracks[at].tail(senders) } else { none }
}

// The room that a sender's tail has taken. Unless nothing is written, it shares the top's block.
inline fn Stragglers.tail_block_count(self, senders: Senders, at: TrackNumber) -> Int {
  proved require @is_valid(senders) and at < @track_count
  claim result == @ledger(senders, at).tail_blocks()

  proof track_is_valid(self, senders, at)
  tail = @tracks[at].tail(senders) else return 0
  tail.block_count() - Int(@tracks[at].blocks > 0 and offset_of(tail.first) != 0)
}

// Takes the room for blocks that a tail has grown into.
pub fn Stragglers.count_tail_blocks(edit self, count: Int) {
  proved require @used() < @generation_size and 0 <= count <= 1

  @tail_blocks += count
}

// The tail has the numbers above `top`, up to `last`.
fn Stragglers.start_tail(edit self, edit senders: Senders, at: TrackNumber, top: u64, last: u64) {
  proved require senders.seats.get(@track(at).slot) is some(seat) and seat.track is not none

  @tracks[at].top = top
  @tracks[at].has_tail = true
  senders.set_next(@tracks[at].slot, last +% 1)
}

fn Stragglers.end_tail(edit self, edit senders: Senders, at: TrackNumber) {
  proved require senders.seats.get(@track(at).slot) is some(seat) and seat.track is not none

  @tracks[at].has_tail = false
  senders.set_next(@tracks[at].slot, 0)
}

// Writes any tail into the current generation, which leaves the tail empty.
fn Stragglers.settle(edit self, senders: Senders, at: TrackNumber) {
  spec before = (old self).ledger(senders, at)

  proved require @is_ready(senders) and @used() <= @generation_size and at < @track_count
  claim @has_edited(senders, old self, senders, at) and @used() == (old self).used()
  claim @is_ready(senders) and @tracks[at].blocks > 0
  claim @ledger(senders, at).tail_end() == @tracks[at].top
  claim every n: u64 { @ledger(senders, at).standing(n) == before.standing(n) }

  proof track_is_valid(self, senders, at)
  tail = @tracks[at].tail(senders) else return
  blocks = @write(at, tail)
  prove blocks == before.tail_blocks()
  proof ledgers.writing((old self).written(at), @written(at), @current, tail)
  spec written = self
  @tail_blocks -= blocks
  @tracks[at].top = tail.last
  proof marking(written, self, at)
  prove @ledger(senders, at).is_sound(@current)
  proof editing(old self, senders, self, senders, at)
  proof track_is_consistent(self, at)
}

// Writes every tail into the current generation, and ends it.
fn Stragglers.close_tails(edit self, edit senders: Senders) {
  proved require @is_ready(senders) and @used() <= @generation_size
  claim @is_valid(senders) and @knows_the_same(senders, old self, old senders) and @has_no_tails()
  claim every slot: Slot {
    has_no_track(senders, slot) == has_no_track(old senders, slot)
  }

  for at in 0..@track_count {
    invariant @is_ready(senders) and @knows_the_same(senders, old self, old senders)

    // No track ends, and those that have been visited have no tail.
    invariant @track_count == old @track_count
      and every other in 0..Int(at) { not @tracks[other].has_tail }

    if @tracks[at].has_tail { @close_tail(edit senders, at) }
  }
}

inline fn Stragglers.close_tail(edit self, edit senders: Senders, at: TrackNumber) {
  proved require @is_ready(senders) and @used() <= @generation_size
  proved require at < @track_count and @tracks[at].has_tail
  claim @is_ready(senders) and @knows_the_same(senders, old self, old senders)
  claim @changed_only(old self, at) and not @tracks[at].has_tail
  claim every slot: Slot {
    has_no_track(senders, slot) == has_no_track(old senders, slot)
  }

  proof track_is_valid(self, senders, at)

  // A short tail behind a lone gap isn't worth a row.
  if @tracks[at].tail_end(senders) - @tracks[at].top > 64 { @give_row(at) }
  proof editing(old self, senders, self, senders, at)
  @settle(senders, at)
  spec settled = self
  proof track_is_valid(self, senders, at)
  @end_tail(edit senders, at)
  proof marking(settled, self, at)
  prove @ledger(senders, at).is_sound(@current)
  prove every n: u64 {
    @ledger(senders, at).standing(n) == settled.ledger(old senders, at).standing(n)
  }

  proof editing(old self, old senders, self, senders, at)
  prove @is_valid(senders)
}
