// Puts a snapshot's records back, into stragglers and a table of senders that began empty.
//
// Every block goes into its generation's table. A sender gets a tail or a list again as its later
// messages call for one.

part of stragglers

// There must be room for the record. Returns false if it's one that no detector could have saved
// after those before it, which is what keeps a forged snapshot from breaking a later call.
pub fn Stragglers.restore(edit self, edit senders: Senders, record: Record) -> Bool {
  proved require @is_restoring(senders) and @has_room_for(senders, record)
  claim if result { @has_restored(senders, old self, old senders, record) }

  match record {
    :run(saved) => @restore_run(edit senders, saved)
    :block(saved) => @restore_block(edit senders, saved)
  }
}

fn Stragglers.restore_run(self, edit senders: Senders, saved: SavedRun) -> Bool {
  proved require @is_restoring(senders) and @has_room_for(senders, :run(saved))
  claim if result { @has_restored(senders, self, old senders, :run(saved)) }

  senders.visit(saved.sender)
  slot = Slot(senders.recent_slot)
  if not senders.is_vacant(slot) or saved.run.first > saved.run.last { return false }

  senders.add(slot, saved.sender, saved.run)
  senders.set_run(slot, saved.run, saved.has_forgotten)
  proof seating(self, old senders, senders, slot, saved)
  true
}

fn Stragglers.restore_block(edit self, edit senders: Senders, saved: SavedBlock) -> Bool {
  proved require @is_restoring(senders) and @has_room_for(senders, :block(saved))
  claim if result { @has_restored(senders, old self, old senders, :block(saved)) }

  slot = senders.locate(saved.sender)
  if senders.is_vacant(slot) or saved.bits == 0 or saved.block > block_of(u64.max_value()) {
    return false
  }

  taken = @taken_bits(senders, slot, saved.block)
  if (saved.bits & taken) != 0 { return false }

  at = @track_for(edit senders, slot)
  @write_bits(proof_only(senders), at, @position_of(saved.age), saved.block, saved.bits)
  proof same_slots(old senders, senders)

  prove every sender: u64 {
    every n: u64 {
      standing_of(self, senders, sender, n)
        == Record.block(saved).standing(standing_of(old self, old senders, sender, n), sender, n)
    }
  }

  true
}

// The numbers in a block that can't become stragglers, since they're in the sender's run, touch it,
// or are stragglers already.
fn Stragglers.taken_bits(self, senders: Senders, slot: Slot, block: u64) -> u64 {
  proved require @is_restoring(senders)
  proved require slot < senders.seats.size and not senders.seats[slot].is_vacant
  claim every n: u64 {
    if n / 64 == block and not block_has(block, result, n) { @can_straggle(senders, slot, n) }
  }

  run = @run_of(senders, slot)
  near = Run { first: run.first.saturating_sub(1), last: run.last.saturating_add(1) }
  var bits = near.overlap(block)
  if not senders.has_track(slot) { return bits }

  track = @tracks[senders.track(slot)]
  spec at = senders.track(slot)
  proof track_is_consistent(self, at)
  for position in 0..generation_count {
    invariant every n: u64 {
      if n / 64 == block and not block_has(block, bits, n) {
        not near.has(n) and every other in 0..position { not @shares(at)[other].holds(n) }
      }
    }

    held = @generations[position].bits(track.owner(), track.forms[position], block)
    proof runs.joining_bits(block, bits, held)
    bits |= held
  }

  bits
}

// Returns a sender's track, and starts one if it has none.
fn Stragglers.track_for(edit self, edit senders: Senders, slot: Slot) -> TrackNumber {
  proved require @is_restoring(senders)
  proved require slot < senders.seats.size and not senders.seats[slot].is_vacant
  claim @is_restoring_but(senders, result) and @tracks[result].slot == slot
  claim @knows_the_same(senders, old self, old senders) and @current == old @current
  claim identical(@generations, old @generations)
  claim every n: u64 {
    if (old self).can_straggle(old senders, slot, n) { @written(result).can_straggle(n) }
  }

  if senders.has_track(slot) { return senders.track(slot) }

  at = @start_track(edit senders, slot, senders.run(slot))
  proof track_is_valid(self, senders, at)
  proof ledgers.stragglers_take_blocks(@shares(at))
  at
}

fn Stragglers.write_bits(
  edit self,
  senders: ProofOnly<Senders>,
  at: TrackNumber,
  position: Position,
  block: u64,
  bits: u64,
) {
  spec slot = (old @tracks)[at].slot

  proved require @is_restoring_but(senders, at) and block < 1 << 58 and bits != 0
  proved require @generations[position].size + Int(position == @current) < @generation_size
  proved require every n: u64 {
    if block_has(block, bits, n) { @written(at).can_straggle(n) }
  }

  claim @is_restoring(senders) and @current == old @current and @has_same_room(old self)
  claim every other in 0..generation_count {
    @generations[other].size <= (old @generations)[other].size + Int(other == position)
  }

  claim every other_slot: Slot {
    every n: u64 {
      @standing(senders, other_slot, n)
        == if other_slot == slot and block_has(block, bits, n) {
          :seen
        } else {
          (old self).standing(senders, other_slot, n)
        }
    }
  }

  proof track_is_valid(self, senders, at)
  proof track_is_bounded(self, at)
  highest = highest_in(block, bits)
  proof runs.highest_is_in_block(block, bits, highest)

  edit track = @tracks[at]
  edit generation = @generations[position]
  size = generation.size
  generation.add_bits(track.owner(), edit track.forms[position], block, bits)
  track.blocks += u32(generation.size - size)
  track.top = max(track.top, highest)

  proof changing_share(old self, self, at, position)
  spec (before, after) = ((old self).ledger(senders, at), @ledger(senders, at))
  proof ledgers.restoring(before, after, @current, position, block, bits)
  proof editing(old self, senders, self, senders, at)
  proof track_is_valid(self, senders, at)
}
