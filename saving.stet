// Writes the runs and the stragglers as a snapshot's records.
//
// A block has one record for each generation that it's in, whether its numbers are in the table, a
// list or a tail. So the records are just what `sender_count` and `straggler_blocks` count.

part of stragglers

pub fn Stragglers.save(self, senders: Senders, edit writer: Writer) {
  proved require @is_valid(senders) and writer.records.is_empty()
  claim every sender: u64 {
    every n: u64 {
      writer.standing(sender, n) == standing_of(self, senders, sender, n)
    }
  }

  @save_runs(senders, edit writer)
  spec with_runs = writer
  for position in 0..generation_count { @save_generation(senders, position, edit writer) }

  proof saving_all(self, senders, with_runs, writer)
}

fn Stragglers.save_runs(self, senders: Senders, edit writer: Writer) {
  proved require @is_valid(senders) and writer.records.is_empty()
  claim @has_saved_runs(senders, writer, senders.seats.size)

  for slot in 0..senders.slot_count() {
    invariant @has_saved_runs(senders, writer, slot)

    if senders.is_vacant(slot) { continue }

    saved = SavedRun {
      sender: senders.sender(slot),
      run: @run_of(senders, slot),
      has_forgotten: @has_forgotten(senders, slot),
    }

    writer.add(:run(saved))
  }
}

fn Stragglers.save_generation(self, senders: Senders, position: Position, edit writer: Writer) {
  proved require @is_valid(senders)
  claim @has_saved_more(senders, writer, old writer)
    and @has_saved_generation(senders, writer, position)

  @save_table(senders, position, edit writer)
  spec with_table = writer
  for at in 0..@track_count {
    @save_list(senders, at, position, edit writer)
    if @tail_in(senders, at, position) is some(tail) {
      @save_stretch(senders, at, position, tail, edit writer)
    }

    prove @has_saved_more(senders, writer, with_table)
    prove every n: u64 { @is_saved(senders, writer, at, position, n) } by {
      first = @first_waiting(senders, at, position, n)
      if words_hold(@share(at, position).words, first) {
        prove @is_saved(senders, with_table, at, position, n)
      }
    }
  }
}

fn Stragglers.save_table(self, senders: Senders, position: Position, edit writer: Writer) {
  spec table = @generations[position].blocks

  proved require @is_valid(senders)
  claim @has_saved_more(senders, writer, old writer)
  claim every at in 0..Int(@track_count) {
    every n: u64 {
      if table.words(@tracks[at].slot).has(n / 64) { @is_saved(senders, writer, at, position, n) }
    }
  }

  for index in 0..@generations[position].blocks.size {
    invariant every at in 0..Int(@track_count) {
      every n: u64 {
        key = Key { block: n / 64, slot: @tracks[at].slot }
        if table.words(key.slot).has(key.block) and table.position_of(key) < index {
          @is_saved(senders, writer, at, position, n)
        }
      }
    }

    (key, _) = @generations[position].blocks.entry(index)
    proof entry_has_track(self, senders, position, key)
    writer.add(:block(@saved_block(senders, senders.track(key.slot), position, key.block)))
  }
}

fn Stragglers.save_list(
  self,
  senders: Senders,
  at: TrackNumber,
  position: Position,
  edit writer: Writer,
) {
  proved require @is_valid(senders) and at < @track_count
  claim @has_saved_more(senders, writer, old writer)
  claim every n: u64 {
    if @share(at, position).list is some(list)
        and list.holds(@first_waiting(senders, at, position, n)) {
      @is_saved(senders, writer, at, position, n)
    }
  }

  proof track_is_consistent(self, at)
  if @tracks[at].forms[position] is not :listed { return }

  list = @generations[position].list(@tracks[at].row)
  proof stretches_are_complete(list)
  for index in 0..list.size() {
    invariant every n: u64 {
      first = @first_waiting(senders, at, position, n)
      if list.holds(first) and first < list.end_of_first(index) {
        @is_saved(senders, writer, at, position, n)
      }
    }

    @save_stretch(senders, at, position, list.get(index), edit writer)
  }
}

// Saves a stretch's blocks. One that it shares is left to whichever has the lowest number there.
fn Stragglers.save_stretch(
  self,
  senders: Senders,
  at: TrackNumber,
  position: Position,
  stretch: Run,
  edit writer: Writer,
) {
  proved require @is_valid(senders) and at < @track_count and stretch.first <= stretch.last
  proved require every n: u64 {
    if stretch.has(n) { @is_waiting(senders, at, position, n) }
  }

  claim @has_saved_more(senders, writer, old writer)
  claim every n: u64 {
    if stretch.has(@first_waiting(senders, at, position, n)) {
      @is_saved(senders, writer, at, position, n)
    }
  }

  for block in block_of(stretch.first)..block_of(stretch.last) + 1 {
    invariant every n: u64 {
      if n / 64 < block and stretch.has(@first_waiting(senders, at, position, n)) {
        @is_saved(senders, writer, at, position, n)
      }
    }

    saved = @saved_block(senders, at, position, block)
    prove block_has(block, saved.bits, max(stretch.first, block * 64))
    lowest = lowest_in(block, saved.bits)
    if stretch.has(lowest) { writer.add(:block(saved)) }
  }
}

// All of a sender's numbers in one block of one generation.
fn Stragglers.saved_block(
  self,
  senders: Senders,
  at: TrackNumber,
  position: Position,
  block: u64,
) -> SavedBlock {
  proved require @is_valid(senders) and at < @track_count
  claim result.sender == @id_of(senders, at) and result.block == block
  claim every n: u64 {
    block_has(block, result.bits, n) == (n / 64 == block and @is_waiting(senders, at, position, n))
  }

  claim every n: u64 {
    if block_has(block, result.bits, n) { standing_of(self, senders, result.sender, n) is :seen }
  }

  proof waiting(self, senders, at, position)
  track = @tracks[at]
  var bits = @generations[position].bits(track.owner(), track.forms[position], block)
  if @tail_in(senders, at, position) is some(tail) { bits |= tail.overlap(block) }

  SavedBlock { sender: senders.sender(track.slot), age: @age_of(position), block, bits }
}
