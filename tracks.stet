// The upkeep of tracks. A sender has one from its first straggler until its last is gone, and it
// says where all of them are.

part of stragglers

// What's known about a sender, for as long as it has stragglers.
type Track {
  run: Run,
  // Nothing above this is in the run or written in a generation. The tail begins just above it.
  top: u64,
  slot: Slot,
  // How many blocks are written for the sender, in all the generations.
  blocks: u32,
  forms: [Form; generation_count],
  row: Row,
  // Whether the sender's highest number is a straggler of the current generation. Its tail then
  // ends at `Senders.last`, and may be empty.
  has_tail: Bool,
  has_forgotten: Bool,
}

fn Track.new(slot: Slot, run: Run, has_forgotten: Bool) -> Track {
  forms = [Form.absent; generation_count]
  Track { run, top: run.last, slot, blocks: 0, forms, row: no_row, has_tail: false, has_forgotten }
}

fn Track.owner(self) -> Owner { Owner { slot: @slot, row: @row } }

fn Stragglers.start_track(edit self, edit senders: Senders, slot: Slot, run: Run) -> TrackNumber {
  proved require @is_ready(senders) and @used() < @generation_size
  proved require slot < senders.seats.size and not senders.seats[slot].is_vacant
  proved require senders.seats[slot].track is none and senders.seats[slot].run == run
  claim @is_valid(senders) and @knows_the_same(senders, old self, old senders)
  claim result == old @track_count and @track_count == result + 1
  claim identical(
    @tracks,
    (old @tracks).with_item_at(result, Track(slot, run, (old senders).seats[slot].has_forgotten)),
  )

  proof has_room_for_track(self, senders, slot)

  at: TrackNumber = @track_count
  @track_count += 1
  @track_numbers = proof_only(@track_numbers.with_entry(slot, at))
  @tracks[at] = Track(slot, run, senders.has_forgotten(slot))
  senders.set_track(slot, at)
  senders.set_next(slot, 0)
  proof starting_track(old self, old senders, self, senders, slot)
  at
}

// Gives a sender its run back, and moves the last track into the place of its own. It's inline
// since it's much of the work of closing a gap.
inline fn Stragglers.end_track(edit self, edit senders: Senders, at: TrackNumber) {
  spec track = (old self).track(at)
  spec last = (old self).track(old @track_count - 1)

  proved require at < @track_count and @is_valid_but(senders, at)
  proved require track.blocks == 0 and track.run.first <= track.run.last
  claim @has_ended(senders, old self, old senders, at) and has_no_track(senders, track.slot)

  proof has_room_for_row(self, at)
  proof track_is_linked(self, senders, at)
  proof track_is_linked(self, senders, @track_count - 1)
  senders.set_run(@tracks[at].slot, @tracks[at].run, @tracks[at].has_forgotten)
  if @tracks[at].row != no_row {
    @free_rows[@free_row_count] = @tracks[at].row
    @free_row_count += 1
  }

  @track_count -= 1
  @track_numbers = proof_only(@track_numbers.with_entry(last.slot, at).without(track.slot))
  if at != @track_count {
    @tracks[at] = @tracks[@track_count]
    senders.set_track(@tracks[at].slot, at)
  }

  proof ending_track(old self, old senders, self, senders, at)
}

inline fn Stragglers.end_track_if_empty(edit self, edit senders: Senders, at: TrackNumber) {
  proved require @is_valid(senders) and at < @track_count
  proved require @ledger(senders, at).tail_end() == @tracks[at].top
  proved require every other in 0..Int(@track_count) {
    other == at or @tracks[other].blocks > 0 or @tracks[other].has_tail
  }

  claim @is_ready(senders) and @knows_the_same(senders, old self, old senders)

  proof track_is_valid(self, senders, at)
  if @tracks[at].blocks > 0 { return }

  proof ledgers.stragglers_take_blocks(@shares(at))
  prove every n: u64 {
    @ledger(senders, at).standing(n) == standing_by(@tracks[at].run, @tracks[at].has_forgotten, n)
  }

  @end_track(edit senders, at)
}

// Gives a track a row, if it has none and one is free.
fn Stragglers.give_row(edit self, at: TrackNumber) {
  proved require @is_consistent() and at < @track_count
  claim @changed_only(old self, at) and identical(@written(at), (old self).written(at))

  if @tracks[at].row == no_row and @free_row_count > 0 {
    @free_row_count -= 1
    @tracks[at].row = @free_rows[@free_row_count]
    proof giving_row(old self, self, at)
  }
}

// Adds numbers to the current generation, and returns how many blocks that took.
fn Stragglers.write(edit self, at: TrackNumber, numbers: Run) -> Int {
  spec before = (old self).written(at)
  spec follows = (old self).share(at, old @current).leads_to(numbers)
  spec room = if follows { numbers.blocks_begun() } else { numbers.blocks() }

  proved require @is_consistent() and at < @track_count and numbers.first <= numbers.last
  proved require @generations[@current].size + room <= @generation_size
  proved require every n: u64 { not (numbers.has(n) and any_holds(before.shares, n)) }
  claim @changed_only(old self, at) and @written(at).has_written(before, @current, numbers)
  claim 0 <= result <= room and @used() == (old self).used() + result
  claim if follows or blocks_in(before.shares) == 0 { result == room }

  proof track_is_consistent(self, at)
  prove every n: u64 { not (numbers.has(n) and before.shares[@current].holds(n)) }

  edit track = @tracks[at]
  edit generation = @generations[@current]
  size = generation.size
  generation.add(track.owner(), edit track.forms[@current], numbers)
  added = generation.size - size
  prove track.blocks + added < 1 << 32 by { track_is_bounded(old self, at) }
  track.blocks += u32(added)
  proof changing_share(old self, self, at, @current)
  added
}
