// Puts a snapshot's records back, into stragglers and a table of senders that began empty.
//
// Every block goes into its generation's table. A sender gets a tail or a list again as its later
// messages call for one.

part of stragglers

// There must be room for the record. Returns false if it's one that no detector could have saved
// after those before it, which is what keeps a forged snapshot from breaking a later call.
pub fn Stragglers.restore(edit self, edit senders: Senders, record: Record) -> Bool {
  match record {
    :run(saved) => restore_run(edit senders, saved)
    :block(saved) => @restore_block(edit senders, saved)
  }
}

fn restore_run(edit senders: Senders, saved: SavedRun) -> Bool {
  senders.visit(saved.sender)
  slot = Slot(senders.recent_slot)
  if not senders.is_vacant(slot) or saved.run.first > saved.run.last { return false }

  senders.add(slot, saved.sender, saved.run)
  senders.set_run(slot, saved.run, saved.has_forgotten)
  true
}

fn Stragglers.restore_block(edit self, edit senders: Senders, saved: SavedBlock) -> Bool {
  slot = senders.locate(saved.sender)
  if senders.is_vacant(slot) or saved.bits == 0 or saved.block > block_of(u64.max_value()) {
    return false
  }

  if (saved.bits & @taken_bits(senders, slot, saved.block)) != 0 { return false }

  at = if senders.has_track(slot) {
    senders.track(slot)
  } else {
    @start_track(edit senders, slot, senders.run(slot))
  }

  @write_bits(at, @position_of(saved.age), saved.block, saved.bits)
  true
}

// The numbers in a block that can't become stragglers, since they're in the sender's run, touch it,
// or are stragglers already.
fn Stragglers.taken_bits(self, senders: Senders, sender: Slot, block: u64) -> u64 {
  run = @run_of(senders, sender)
  near = Run { first: run.first.saturating_sub(1), last: run.last.saturating_add(1) }
  var bits = near.overlap(block)
  if not senders.has_track(sender) { return bits }

  track = @tracks[senders.track(sender)]
  for position in 0..generation_count {
    bits |= @generations[position].bits(track.owner(), track.forms[position], block)
  }

  bits
}

fn Stragglers.write_bits(edit self, at: TrackNumber, position: Position, block: u64, bits: u64) {
  edit track = @tracks[at]
  edit generation = @generations[position]
  size = generation.size
  generation.add_bits(track.owner(), edit track.forms[position], block, bits)
  track.blocks += u32(generation.size - size)
  track.top = max(track.top, highest_in(block, bits))
}

fn Stragglers.position_of(self, age: Age) -> Position {
  (@current + generation_count - age) % generation_count
}
