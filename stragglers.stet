// The numbers that were accepted but don't touch their sender's run, kept in a ring of generations.
//
// A number is in just one generation, the one that was current when it arrived, though its block
// may have an entry in several.
//
// Most stragglers just follow the one before, since a sender carries on in order behind a gap.
// Those are the sender's tail, and `receive` accepts them by counting on in the table of senders. A
// tail takes its room in the current generation as it grows, but isn't written there until it's
// settled.

import ./blocks { BlockCount, Blocks, Key }
import ./runs { Run, bit_of, block_of, highest_in, offset_of }
import ./senders { SenderCount, Senders, Slot, TrackNumber }

pub const generation_count = 4

type Position = Int where 0 <= it < generation_count

// What's known about a sender, for as long as it has stragglers.
type Track {
  run: Run,
  // Nothing above this is in the run or written in a generation. The tail begins just above it.
  top: u64,
  sender: Slot,
  // How many blocks are written for the sender, in all the generations.
  blocks: u32,
  // A bit for each generation that may have one of those.
  written: u8,
  // Whether the sender's highest number is a straggler of the current generation. Its tail then
  // ends just before `Senders.next`, and may be empty.
  has_tail: Bool,
}

pub type Stragglers {
  generations: [Blocks; generation_count],
  generation_size: BlockCount,
  current: Position = 0,
  // The blocks that the current generation will gain when every tail is settled.
  tail_blocks: Int = 0,
  // The tracks in use are packed at the front, so that a rotation only visits those.
  tracks: List<Track>,
  track_count: Size = 0,
}

pub fn Stragglers.new(
  generation_size: BlockCount,
  max_senders: SenderCount,
  seed: u64,
) -> Stragglers {
  unused = Track { run: Run.only(0), top: 0, sender: 0, blocks: 0, written: 0, has_tail: false }
  Stragglers {
    // Repeating one generation would briefly take the memory of a fifth.
    generations: [
      Blocks(generation_size, seed),
      Blocks(generation_size, seed),
      Blocks(generation_size, seed),
      Blocks(generation_size, seed),
    ],
    generation_size,
    // Each track's sender takes at least one block.
    tracks: List.filled(min(max_senders, generation_count * generation_size), unused),
  }
}

// The blocks in use, in all the generations.
pub fn Stragglers.block_count(self) -> Int {
  @tail_blocks + @generations.sum(generation => generation.size)
}

pub fn Stragglers.is_current_full(self) -> Bool {
  @generations[@current].size + @tail_blocks == @generation_size
}

// Takes the room for blocks that a tail has grown into.
pub fn Stragglers.count_tail_blocks(edit self, count: Int) { @tail_blocks += count }

pub fn Stragglers.run_of(self, senders: Senders, sender: Slot) -> Run {
  if senders.has_track(sender) { @tracks[senders.track(sender)].run } else { senders.run(sender) }
}

pub fn Stragglers.has(self, senders: Senders, sender: Slot, number: u64) -> Bool {
  if not senders.has_track(sender) { return false }

  track = @tracks[senders.track(sender)]
  if number > track.top {
    return track.has_tail and number <= senders.next(sender) -% 1
  }

  key = Key { block: block_of(number), sender }
  for position, generation in @generations {
    if track.is_written_in(position) and (generation.bits(key) & bit_of(number)) != 0 {
      return true
    }
  }

  false
}

// Accepts a new number from a known sender, into its run or else as a straggler. The current
// generation must have room.
pub fn Stragglers.accept(edit self, edit senders: Senders, sender: Slot, number: u64) {
  if not senders.has_track(sender) {
    var run = senders.run(sender)
    if run.is_just_below(number) {
      senders.set_run(sender, Run { ..run, last: number })
      return
    }

    if run.is_just_above(number) {
      senders.set_run(sender, Run { ..run, first: number })
      return
    }

    at = @start_track(edit senders, sender, run)
    if number > run.last {
      @tracks[at].top = number - 1
      @tracks[at].has_tail = true
      senders.next(sender) = number +% 1
      @tail_blocks += 1
    } else {
      @write(at, Run.only(number))
    }

    return
  }

  // A lone gap of one number, which is the usual kind, closes without its tail being written.
  at = senders.track(sender)
  if @tracks[at].blocks == 0
      and number == @tracks[at].top
      and @tracks[at].run.is_just_below(number) {
    tail = Run { first: number + 1, last: senders.next(sender) -% 1 }
    @tail_blocks -= tail.block_count()
    @tracks[at].run.last = tail.last
    @end_track(edit senders, at)
    return
  }

  @settle(senders, at)
  if @tracks[at].run.is_just_below(number) {
    @tracks[at].run.last = number
    @absorb_above(at)
    if @tracks[at].run.last >= @tracks[at].top {
      @tracks[at].top = @tracks[at].run.last
      @end_tail(edit senders, at)
    }
  } else if @tracks[at].run.is_just_above(number) {
    // The first message to arrive needn't be the first that was sent, so a run can grow downward.
    @tracks[at].run.first = number
    @absorb_below(at)
  } else {
    @write(at, Run.only(number))
    if number > @tracks[at].top {
      @tracks[at].top = number
      @tracks[at].has_tail = true
      senders.next(sender) = number +% 1
    }
  }

  if @tracks[at].blocks == 0 { @end_track(edit senders, at) }
}

// Clears the oldest generation, and makes it the current one.
//
// A sender's run moves up to the highest of its numbers that's cleared, so whatever is forgotten
// lies below the run. That's why a number above the run, if it isn't a straggler, is surely new.
pub fn Stragglers.rotate(edit self, edit senders: Senders) {
  for at in 0..@track_count {
    if @tracks[at].has_tail {
      @settle(senders, TrackNumber(at))
      @end_tail(edit senders, TrackNumber(at))
    }
  }

  @current = (@current + 1) % generation_count

  // Every run moves before any absorbs. Otherwise one could take in younger stragglers and then
  // move again, which would forget them early.
  for position in 0..@generations[@current].size {
    (key, bits) = @generations[@current].entry(position)
    highest = highest_in(key.block, bits)
    senders.mark_forgotten(key.sender)
    edit run = @tracks[senders.track(key.sender)].run
    if highest > run.last { run = Run.only(highest) }
  }

  for at in 0..@track_count {
    if @tracks[at].is_written_in(@current) {
      @absorb_above(TrackNumber(at))
      @absorb_below(TrackNumber(at))
      @tracks[at].written &= ~(u8(1) << @current)
    }
  }

  for position in 0..@generations[@current].size {
    (key, _) = @generations[@current].entry(position)
    @tracks[senders.track(key.sender)].blocks -= 1
  }

  @generations[@current].clear()
  for at in reverse 0..@track_count {
    if @tracks[at].blocks == 0 { @end_track(edit senders, TrackNumber(at)) }
  }
}

fn Track.is_written_in(self, position: Position) -> Bool { ((@written >> position) & 1) == 1 }

fn Stragglers.start_track(edit self, edit senders: Senders, sender: Slot, run: Run) -> TrackNumber {
  at = TrackNumber(@track_count)
  @track_count += 1
  @tracks[at] = Track { run, top: run.last, sender, blocks: 0, written: 0, has_tail: false }
  senders.set_track(sender, at)
  senders.next(sender) = 0
  at
}

// Gives a sender its run back, and moves the last track into the place of its own.
fn Stragglers.end_track(edit self, edit senders: Senders, at: TrackNumber) {
  senders.set_run(@tracks[at].sender, @tracks[at].run)
  @track_count -= 1
  if at != @track_count {
    @tracks[at] = @tracks[@track_count]
    senders.set_track(@tracks[at].sender, at)
  }
}

// Writes any tail into the current generation, which leaves the tail empty.
fn Stragglers.settle(edit self, senders: Senders, at: TrackNumber) {
  last = senders.next(@tracks[at].sender) -% 1
  if not @tracks[at].has_tail or last == @tracks[at].top { return }

  before = @generations[@current].size
  @write(at, Run { first: @tracks[at].top + 1, last })
  @tail_blocks -= @generations[@current].size - before
  @tracks[at].top = last
}

fn Stragglers.end_tail(edit self, edit senders: Senders, at: TrackNumber) {
  @tracks[at].has_tail = false
  senders.next(@tracks[at].sender) = 0
}

fn Stragglers.write(edit self, at: TrackNumber, numbers: Run) {
  @tracks[at].written |= u8(1) << @current
  for block in block_of(numbers.first)..=block_of(numbers.last) {
    key = Key { block, sender: @tracks[at].sender }
    if @generations[@current].add(key, numbers.bits_in(block)) { @tracks[at].blocks += 1 }
  }
}

// Moves the stragglers that continue a sender's run upward into it.
fn Stragglers.absorb_above(edit self, at: TrackNumber) {
  while @tracks[at].run.last < u64.max_value() {
    key = Key { block: block_of(@tracks[at].run.last + 1), sender: @tracks[at].sender }
    bits = @bits(at, key)
    absorbed = @tracks[at].run.absorb_above(bits)
    if absorbed == 0 { return }
    @remove(at, key, absorbed)
    if offset_of(@tracks[at].run.last) != 63 { return }
  }
}

// Moves the stragglers that continue a sender's run downward into it.
fn Stragglers.absorb_below(edit self, at: TrackNumber) {
  while @tracks[at].run.first > 0 {
    key = Key { block: block_of(@tracks[at].run.first - 1), sender: @tracks[at].sender }
    bits = @bits(at, key)
    absorbed = @tracks[at].run.absorb_below(bits)
    if absorbed == 0 { return }
    @remove(at, key, absorbed)
    if offset_of(@tracks[at].run.first) != 0 { return }
  }
}

// A block's bits from all the generations.
fn Stragglers.bits(self, at: TrackNumber, key: Key) -> u64 {
  var bits: u64 = 0
  for position, generation in @generations {
    if @tracks[at].is_written_in(position) { bits |= generation.bits(key) }
  }

  bits
}

fn Stragglers.remove(edit self, at: TrackNumber, key: Key, bits: u64) {
  for position in 0..generation_count {
    if @tracks[at].is_written_in(position) and @generations[position].remove(key, bits) {
      @tracks[at].blocks -= 1
    }
  }
}
