// Writes the runs and the stragglers as a snapshot's records.
//
// A block has one record for each generation that it's in, whether its numbers are in the table, a
// list or a tail. So the records are just what `sender_count` and `straggler_blocks` count.

part of stragglers

pub fn Stragglers.save(self, senders: Senders, edit writer: Writer) {
  proved require @is_valid(senders)

  @save_runs(senders, edit writer)
  for position in 0..generation_count {
    @save_table(senders, position, edit writer)
    for at in 0..@track_count {
      @save_list(senders, at, position, edit writer)
      if @tail_in(senders, at, position) is some(tail) {
        @save_stretch(senders, at, position, tail, edit writer)
      }
    }
  }
}

fn Stragglers.save_runs(self, senders: Senders, edit writer: Writer) {
  proved require @is_valid(senders)

  for slot in 0..senders.slot_count() {
    if senders.is_vacant(slot) { continue }

    writer.add(:run(SavedRun {
      sender: senders.sender(slot),
      run: @run_of(senders, slot),
      has_forgotten: @has_forgotten(senders, slot),
    }))
  }
}

fn Stragglers.save_table(self, senders: Senders, position: Position, edit writer: Writer) {
  proved require @is_valid(senders)

  proof unfold @is_valid(senders)
  for index in 0..@generations[position].blocks.size {
    (key, _) = @generations[position].blocks.entry(index)
    proof entry_has_track(self, senders, position, key)
    writer.add(:block(@saved_block(senders, senders.track(key.sender), position, key.block)))
  }
}

fn Stragglers.save_list(
  self,
  senders: Senders,
  at: TrackNumber,
  position: Position,
  edit writer: Writer,
) {
  proved require @is_valid(senders) and at < @track_count

  if @tracks[at].forms[position] is not :listed { return }

  list = @generations[position].list(@tracks[at].row)
  for index in 0..list.size() {
    @save_stretch(senders, at, position, list.get(index), edit writer)
  }
}

// Saves a stretch's blocks. One that it shares is left to whichever has the lowest number there.
fn Stragglers.save_stretch(
  self,
  senders: Senders,
  at: TrackNumber,
  position: Position,
  stretch: Run,
  edit writer: Writer,
) {
  proved require @is_valid(senders) and at < @track_count

  for block in block_of(stretch.first)..block_of(stretch.last) + 1 {
    saved = @saved_block(senders, at, position, block)
    if stretch.has(lowest_in(block, saved.bits)) { writer.add(:block(saved)) }
  }
}

// All of a sender's numbers in one block of one generation.
fn Stragglers.saved_block(
  self,
  senders: Senders,
  at: TrackNumber,
  position: Position,
  block: u64,
) -> SavedBlock {
  proved require @is_valid(senders) and at < @track_count

  proof track_is_valid(self, senders, at)
  proof track_is_consistent(self, at)
  track = @tracks[at]
  var bits = @generations[position].bits(track.owner(), track.forms[position], block)
  if @tail_in(senders, at, position) is some(tail) { bits |= tail.overlap(block) }

  age = (@current + generation_count - position) % generation_count
  SavedBlock { sender: senders.sender(track.sender), age, block, bits }
}

// A sender's tail, if it has any numbers and this is the generation that they belong to.
fn Stragglers.tail_in(self, senders: Senders, at: TrackNumber, position: Position) -> Run? {
  proved require @is_valid(senders) and at < @track_count

  proof track_is_valid(self, senders, at)
  track = @tracks[at]
  if position != @current or not track.has_tail { return none }

  last = senders.next(track.sender) -% 1
  if last > track.top { Run { first: track.top + 1, last } } else { none }
}
