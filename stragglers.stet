// The numbers that were accepted but don't touch their sender's run, kept in a ring of generations.
//
// A number is in just one generation, the one that was current when it arrived, though its block
// may have numbers in several.
//
// This file has the ring, and the questions that can be asked of it. Each job has its own part.

part tracks
part tails
part accepting
part absorbing
part rotating
part skipping
part saving
part restoring
part proofs/tracks
part proofs/standings
part proofs/rotation
part proofs/saves
part proofs/restores
part proofs/skips

import ./blocks { BlockCount, Key, entries_are_complete }
import ./generation {
  Form, Generation, Owner, Row, Share, blocks_need_numbers, highest_is_held, no_row, words_hold,
}
import ./proofs/ledgers { Ledger, Standing, any_holds, blocks_in, standing_by }
import ./runs { Run, block_has, block_of, highest_in, lowest_in, offset_of }
import ./senders {
  Seat, SenderCount, Senders, Slot, TrackNumber, is_slot_for, same_slots, slot_of,
  slots_are_counted,
}
import ./stretches { stretches_are_complete }
import ./snapshot { Record, SavedBlock, SavedRun, Writer }

pub const generation_count = 4

// A list of stretches pays when it stands for many blocks, so there's a row for this many of them.
const blocks_per_row = 16

// A generation's place in the ring, which it keeps as it ages.
type Position = Int where 0 <= it < generation_count

// How many rotations there have been since a generation was the current one.
pub type Age = Int where 0 <= it < generation_count

pub type Stragglers {
  generations: [Generation; generation_count],
  pub readonly generation_size: BlockCount,
  current: Position = 0,
  // The blocks that the current generation will gain when every tail is settled.
  tail_blocks: Int = 0,
  // The tracks in use are packed at the front, so that a rotation only visits those.
  tracks: List<Track>,
  track_count: u32 = 0,
  // The rows that no track has are at the front.
  free_rows: List<Row>,
  free_row_count: Size,
  // For proofs: each sender's track.
  track_numbers: ProofOnly<SpecMap<Slot, TrackNumber>>,
}
  claim @track_count <= @tracks.size <= 1 << 31 and @free_row_count <= @free_rows.size <= no_row

pub fn Stragglers.new(
  generation_size: BlockCount,
  max_senders: SenderCount,
  seed: u64,
) -> Stragglers {
  claim result.is_new(max_senders) and result.generation_size == generation_size

  rows = min(generation_size.ceil_div(blocks_per_row), min(max_senders, Int(no_row)))

  // A list of zeros takes no memory until it's used.
  unused = Track { ..Track(0, Run.only(0), false), row: 0 }
  Stragglers {
    // Repeating one generation would briefly take the memory of a fifth.
    generations: [
      Generation(generation_size, rows, seed),
      Generation(generation_size, rows, seed),
      Generation(generation_size, rows, seed),
      Generation(generation_size, rows, seed),
    ],
    generation_size,
    // Each track's sender takes at least one block.
    tracks: List.filled(min(max_senders, generation_count * generation_size), unused),
    free_rows: List.filled_by(rows, at => Row(rows - 1 - at)),
    free_row_count: rows,
    track_numbers: proof_only(SpecMap<Slot, TrackNumber>()),
  }
}

// The blocks in use, in all the generations.
pub fn Stragglers.block_count(self) -> Int {
  claim result == @blocks()

  @tail_blocks + @generations.sum(generation => generation.size)
}

pub fn Stragglers.is_current_full(self) -> Bool {
  @generations[@current].size + @tail_blocks == @generation_size
}

pub fn Stragglers.run_of(self, senders: Senders, slot: Slot) -> Run {
  proved require @is_valid(senders)
  proved require slot < senders.seats.size and not senders.seats[slot].is_vacant
  claim @standing(senders, slot, result.first) is :seen
  claim every n: u64 {
    @standing(senders, slot, n)
      == if @holds(senders, slot, n) {
        :seen
      } else {
        standing_by(result, @has_forgotten(senders, slot), n)
      }
  }

  proof slot_is_valid(self, senders, slot)
  if senders.has_track(slot) { @tracks[senders.track(slot)].run } else { senders.run(slot) }
}

// The highest number that was ever accepted from this sender. That one is never forgotten, since a
// run moves up to it when its generation is cleared.
pub fn Stragglers.highest(self, senders: Senders, slot: Slot) -> u64 {
  proved require @is_valid(senders)
  proved require slot < senders.seats.size and not senders.seats[slot].is_vacant
  claim @standing(senders, slot, result) is :seen
  claim every n: u64 {
    if n > result { @standing(senders, slot, n) is :unseen }
  }

  // The slot leads to a sound ledger, whose tail ends at its highest number.
  proof slot_is_valid(self, senders, slot)
  if not senders.has_track(slot) { return senders.last(slot) }

  // Without this, the prover has to search all that makes the stragglers valid.
  proof track_is_valid(self, senders, senders.track(slot))
  proof ledgers.tail_end_is_highest(@ledger(senders, senders.track(slot)), @current)
  @tracks[senders.track(slot)].tail_end(senders)
}

// Whether any number that was accepted from this sender has been forgotten.
pub fn Stragglers.has_forgotten(self, senders: Senders, slot: Slot) -> Bool {
  proved require @is_valid(senders)
  proved require slot < senders.seats.size and not senders.seats[slot].is_vacant

  if not senders.has_track(slot) { return senders.has_forgotten(slot) }

  @tracks[senders.track(slot)].has_forgotten
}

pub fn Stragglers.has(self, senders: Senders, slot: Slot, number: u64) -> Bool {
  proved require @is_valid(senders) and slot < senders.seats.size
  claim result == @holds(senders, slot, number)

  if not senders.has_track(slot) { return false }

  track = @tracks[senders.track(slot)]
  proof track_is_valid(self, senders, senders.track(slot))
  if number > track.top { return number <= track.tail_end(senders) }

  for age in 0..generation_count {
    invariant every other in 0..generation_count {
      @age_of(other) >= age or not @generations[other].share(track.owner()).holds(number)
    }

    position = @position_of(age)
    if @generations[position].has(track.owner(), track.forms[position], number) { return true }
  }

  false
}

// Where the generation of this age is in the ring.
fn Stragglers.position_of(self, age: Age) -> Position {
  (@current + generation_count - age) % generation_count
}

// Ages count backward from the current position, so the same sum leads from each to the other.
fn Stragglers.age_of(self, position: Position) -> Age { @position_of(position) }
