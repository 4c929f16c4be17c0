// The numbers that were accepted but don't touch their sender's run, kept in a ring of generations.
//
// A number is in just one generation, the one that was current when it arrived, though its block
// may have numbers in several.
//
// Most stragglers just follow the one before, since a sender carries on in order behind a gap.
// Those are the sender's tail, and `receive` accepts them by counting on in the table of senders. A
// tail takes its room in the current generation as it grows, but isn't written there until it's
// settled.

part tracks
part accepting
part absorbing
part rotating
part saving
part restoring
part skipping
part proofs/tracks
part proofs/standings
part proofs/rotation
part proofs/saves
part proofs/restores
part proofs/skips

import ./blocks { BlockCount, Key, entries_are_complete }
import ./generation {
  Form, Generation, Owner, Row, Share, blocks_need_numbers, highest_is_held, no_row, words_hold,
}
import ./proofs/ledgers { Ledger, Standing, any_holds, blocks_in, standing_by }
import ./runs { Run, block_has, block_of, highest_in, lowest_in, offset_of }
import ./senders {
  Seat, SenderCount, Senders, Slot, TrackNumber, is_slot_for, same_slots, slot_of,
  slots_are_counted,
}
import ./stretches { stretches_are_complete }
import ./snapshot { Record, SavedBlock, SavedRun, Writer }

pub const generation_count = 4

// A list of stretches pays when it stands for many blocks, so there's a row for this many of them.
const blocks_per_row = 16

type Position = Int where 0 <= it < generation_count

// How many rotations there have been since a generation was the current one.
pub type Age = Int where 0 <= it < generation_count

pub type Stragglers {
  generations: [Generation; generation_count],
  pub readonly generation_size: BlockCount,
  current: Position = 0,
  // The blocks that the current generation will gain when every tail is settled.
  tail_blocks: Int = 0,
  // The tracks in use are packed at the front, so that a rotation only visits those.
  tracks: List<Track>,
  track_count: u32 = 0,
  // The rows that no track has are at the front.
  free_rows: List<Row>,
  free_row_count: Size,
  // For proofs: each sender's track.
  track_numbers: ProofOnly<SpecMap<Slot, TrackNumber>>,
}
  claim @track_count <= @tracks.size <= 1 << 31 and @free_row_count <= @free_rows.size <= no_row

pub fn Stragglers.new(
  generation_size: BlockCount,
  max_senders: SenderCount,
  seed: u64,
) -> Stragglers {
  claim result.is_new(max_senders) and result.generation_size == generation_size

  rows = min(generation_size.ceil_div(blocks_per_row), min(max_senders, Int(no_row)))

  // A list of zeros takes no memory until it's used.
  unused = Track { ..Track(0, Run.only(0), false), row: 0 }
  Stragglers {
    // Repeating one generation would briefly take the memory of a fifth.
    generations: [
      Generation(generation_size, rows, seed),
      Generation(generation_size, rows, seed),
      Generation(generation_size, rows, seed),
      Generation(generation_size, rows, seed),
    ],
    generation_size,
    // Each track's sender takes at least one block.
    tracks: List.filled(min(max_senders, generation_count * generation_size), unused),
    free_rows: List.filled_by(rows, at => Row(rows - 1 - at)),
    free_row_count: rows,
    track_numbers: proof_only(SpecMap<Slot, TrackNumber>()),
  }
}

// The blocks in use, in all the generations.
pub fn Stragglers.block_count(self) -> Int {
  claim result == @blocks()

  @tail_blocks + @generations.sum(generation => generation.size)
}

pub fn Stragglers.is_current_full(self) -> Bool {
  @generations[@current].size + @tail_blocks == @generation_size
}

// Takes the room for blocks that a tail has grown into.
pub fn Stragglers.count_tail_blocks(edit self, count: Int) {
  proved require @used() < @generation_size and 0 <= count <= 1

  @tail_blocks += count
}

pub fn Stragglers.run_of(self, senders: Senders, slot: Slot) -> Run {
  proved require @is_valid(senders)
  proved require slot < senders.seats.size and not senders.seats[slot].is_vacant
  claim @standing(senders, slot, result.first) is :seen
  claim every n: u64 {
    @standing(senders, slot, n)
      == if @holds(senders, slot, n) {
        :seen
      } else {
        standing_by(result, @has_forgotten(senders, slot), n)
      }
  }

  proof slot_is_valid(self, senders, slot)
  if senders.has_track(slot) { @tracks[senders.track(slot)].run } else { senders.run(slot) }
}

// The highest number that was ever accepted from this sender. That one is never forgotten, since a
// run moves up to it when its generation is cleared.
pub fn Stragglers.highest(self, senders: Senders, slot: Slot) -> u64 {
  proved require @is_valid(senders)
  proved require slot < senders.seats.size and not senders.seats[slot].is_vacant
  claim @standing(senders, slot, result) is :seen
  claim every n: u64 {
    if n > result { @standing(senders, slot, n) is :unseen }
  }

  // The slot leads to a sound ledger, whose tail ends at its highest number.
  proof slot_is_valid(self, senders, slot)
  if senders.has_track(slot) {
    // Without this, the prover has to search all that makes the stragglers valid.
    proof track_is_valid(self, senders, senders.track(slot))
    proof ledgers.tail_end_is_highest(@ledger(senders, senders.track(slot)), @current)
    track = @tracks[senders.track(slot)]
    if not track.has_tail { return track.top }
  }

  senders.next(slot) -% 1
}

// Whether any number that was accepted from this sender has been forgotten.
pub fn Stragglers.has_forgotten(self, senders: Senders, slot: Slot) -> Bool {
  proved require @is_valid(senders)
  proved require slot < senders.seats.size and not senders.seats[slot].is_vacant

  if not senders.has_track(slot) { return senders.has_forgotten(slot) }

  @tracks[senders.track(slot)].has_forgotten
}

pub fn Stragglers.has(self, senders: Senders, slot: Slot, number: u64) -> Bool {
  proved require @is_valid(senders) and slot < senders.seats.size
  claim result == @holds(senders, slot, number)

  if not senders.has_track(slot) { return false }

  track = @tracks[senders.track(slot)]
  proof track_is_valid(self, senders, senders.track(slot))
  if number > track.top { return track.has_tail and number <= senders.next(slot) -% 1 }

  for age in 0..generation_count {
    invariant every other in 0..generation_count {
      other_age = if other <= @current {
        @current - other
      } else {
        @current + generation_count - other
      }

      other_age >= age or not @generations[other].share(track.owner()).holds(number)
    }

    position = (@current + generation_count - age) % generation_count
    if @generations[position].has(track.owner(), track.forms[position], number) { return true }
  }

  false
}

// Writes every tail into the current generation, and ends it.
fn Stragglers.close_tails(edit self, edit senders: Senders) {
  proved require @is_ready(senders) and @used() <= @generation_size
  claim @is_valid(senders) and @knows_the_same(senders, old self, old senders) and @has_no_tails()
  claim every slot: Slot {
    has_no_track(senders, slot) == has_no_track(old senders, slot)
  }

  for at in 0..@track_count {
    invariant @is_ready(senders) and @knows_the_same(senders, old self, old senders)

    // No track ends, and those that have been visited have no tail.
    invariant @track_count == old @track_count
      and every other in 0..Int(at) { not @tracks[other].has_tail }

    if @tracks[at].has_tail { @close_tail(edit senders, at) }
  }
}

inline fn Stragglers.close_tail(edit self, edit senders: Senders, at: TrackNumber) {
  proved require @is_ready(senders) and @used() <= @generation_size
  proved require at < @track_count and @tracks[at].has_tail
  claim @is_ready(senders) and @knows_the_same(senders, old self, old senders)
  claim @changed_only(old self, at) and not @tracks[at].has_tail
  claim every slot: Slot {
    has_no_track(senders, slot) == has_no_track(old senders, slot)
  }

  proof track_is_valid(self, senders, at)

  // A short tail behind a lone gap isn't worth a row.
  if (senders.next(@tracks[at].slot) -% 1) - @tracks[at].top > 64 { @give_row(at) }
  proof editing(old self, senders, self, senders, at)
  @settle(senders, at)
  spec settled = self
  proof track_is_valid(self, senders, at)
  @end_tail(edit senders, at)
  proof marking(settled, self, at)
  prove @ledger(senders, at).is_sound(@current)
  prove every n: u64 {
    @ledger(senders, at).standing(n) == settled.ledger(old senders, at).standing(n)
  }

  proof editing(old self, old senders, self, senders, at)
  prove @is_valid(senders)
}

// Writes any tail into the current generation, which leaves the tail empty.
fn Stragglers.settle(edit self, senders: Senders, at: TrackNumber) {
  spec before = (old self).ledger(senders, at)

  proved require @is_ready(senders) and @used() <= @generation_size and at < @track_count
  claim @has_edited(senders, old self, senders, at) and @used() == (old self).used()
  claim @is_ready(senders) and @tracks[at].blocks > 0
  claim @ledger(senders, at).tail_end() == @tracks[at].top
  claim every n: u64 { @ledger(senders, at).standing(n) == before.standing(n) }

  proof track_is_valid(self, senders, at)
  last = senders.next(@tracks[at].slot) -% 1
  if not @tracks[at].has_tail or last == @tracks[at].top { return }

  tail = Run { first: @tracks[at].top + 1, last }
  blocks = @write(at, tail)
  prove blocks == before.tail_blocks()
  proof ledgers.writing((old self).written(at), @written(at), @current, tail)
  spec written = self
  @tail_blocks -= blocks
  @tracks[at].top = last
  proof marking(written, self, at)
  prove @ledger(senders, at).is_sound(@current)
  proof editing(old self, senders, self, senders, at)
  proof track_is_consistent(self, at)
}

// The tail has the numbers above `top`, up to `last`.
fn Stragglers.start_tail(edit self, edit senders: Senders, at: TrackNumber, top: u64, last: u64) {
  proved require senders.seats.get(@track(at).slot) is some(seat) and seat.track is not none

  @tracks[at].top = top
  @tracks[at].has_tail = true
  senders.set_next(@tracks[at].slot, last +% 1)
}

fn Stragglers.end_tail(edit self, edit senders: Senders, at: TrackNumber) {
  proved require senders.seats.get(@track(at).slot) is some(seat) and seat.track is not none

  @tracks[at].has_tail = false
  senders.set_next(@tracks[at].slot, 0)
}
