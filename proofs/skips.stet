// What a skip takes from its own sender, and why it leaves the others alone.

part of stragglers

// Only this track has changed, by losing blocks that were written.
spec fn Stragglers.has_dropped(self, earlier: Stragglers, at: Int) -> Bool {
  @changed_only(earlier, at)
    and @track(at).run == earlier.track(at).run
    and @tail_blocks == earlier.tail_blocks
    and every position in 0..generation_count {
      @generations[position].size <= earlier.generations[position].size
    }
}

// The sender has no track, no room has been taken, and just the same is known of the others.
pub spec fn Stragglers.has_shed(
  self,
  senders: Senders,
  earlier: Stragglers,
  earlier_senders: Senders,
  slot: Slot,
) -> Bool {
  @is_ready(senders)
    and senders.has_same_senders(earlier_senders)
    and has_no_track(senders, slot)
    and @used() <= earlier.used()
    and @blocks() <= earlier.blocks()
    and every other: Slot {
      every n: u64 {
        other == slot or @standing(senders, other, n) == earlier.standing(earlier_senders, other, n)
      }
    }
}

// The same, and the number is all that's remembered of the sender.
pub spec fn Stragglers.has_skipped(
  self,
  senders: Senders,
  earlier: Stragglers,
  earlier_senders: Senders,
  slot: Slot,
  number: u64,
) -> Bool {
  @has_shed(senders, earlier, earlier_senders, slot) and every n: u64 {
    @standing(senders, slot, n) == standing_by(Run.only(number), true, n)
  }
}
