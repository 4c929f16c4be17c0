// Moves a sender's run ahead on purpose, and drops all of its stragglers.

part of stragglers

// The number becomes the sender's whole run, and all that was below it is forgotten.
pub fn Stragglers.skip_to(edit self, edit senders: Senders, sender: Slot, number: u64) {
  proved require @is_ready(senders)
  proved require sender < senders.seats.size and not senders.seats[sender].is_vacant

  if senders.has_track(sender) {
    at = senders.track(sender)
    @tail_blocks -= @tail_block_count(senders, at)
    @drop_written(at)
    @end_track(edit senders, at)
  }

  senders.set_run(sender, Run.only(number), has_forgotten: true)
}

// The room that a sender's tail has taken. Unless nothing is written, it shares the top's block.
fn Stragglers.tail_block_count(self, senders: Senders, at: TrackNumber) -> Int {
  proved require @is_valid(senders) and at < @track_count

  tail = @tail_in(senders, at, @current) else return 0
  tail.block_count() - Int(@tracks[at].blocks > 0 and offset_of(tail.first) != 0)
}

fn Stragglers.drop_written(edit self, at: TrackNumber) {
  proved require @is_consistent() and at < @track_count

  for position in 0..generation_count {
    if @tracks[at].blocks > 0 { @drop_share(at, position) }
  }
}

fn Stragglers.drop_share(edit self, at: TrackNumber, position: Position) {
  proved require @is_consistent() and at < @track_count

  edit track = @tracks[at]
  track.blocks -= u32(@generations[position].drop_share(track.owner(), edit track.forms[position]))
}
