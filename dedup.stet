// Recognizes redelivered messages, in a fixed amount of memory.
//
// Each sender has one unbroken run of accepted numbers. A number that doesn't touch the run is a
// straggler, and waits in one of four generations until the gap closes or its generation is
// cleared.

pub module

import ./blocks
import ./runs { Run, offset_of }
import ./schedule { Schedule }
import ./senders { Senders, Slot }
import ./stragglers { Stragglers }

pub type BlockCount = blocks.BlockCount

pub type Window = schedule.Window

pub type SenderCount = senders.SenderCount

pub type Verdict =
  | new        // It was never accepted before.
  | duplicate  // It was certainly accepted before.
  | too_old    // It may have been accepted, and then forgotten.

pub data Options {
  // How many different senders there can be in the detector's whole life.
  max_senders: SenderCount,
  // How long a gap is kept open for a late message. It may stay open for a third longer.
  window: Window,
  // How many blocks of stragglers each generation holds. A block is up to 64 neighboring numbers
  // from one sender.
  generation_size: BlockCount = 4096,
  // No answer depends on this. Make it random if senders could pick ids or numbers that collide on
  // purpose, to slow the detector down.
  seed: u64 = 0,
}

// The message's sender is unknown, and there's no room for another. The message wasn't accepted.
pub data TooManySenders { max_senders: Int }

TooManySenders is Shown {
  fn text(self) -> Text {
    "no room for another sender, since max_senders is {@max_senders}"
  }
}

// It's unique because a copy would accept the same message a second time.
pub unique type Detector {
  senders: Senders,
  stragglers: Stragglers,
  schedule: Schedule,
  // How often a generation filled up, so that the oldest was cleared before its time.
  pub readonly early_rotations: Int,
}

// Allocates all the memory that the detector will ever use.
pub fn Detector.new(options: Options) -> Detector {
  Detector {
    senders: Senders(options.max_senders, options.seed),
    stragglers: Stragglers(options.generation_size, options.max_senders, options.seed),
    schedule: Schedule(options.window),
    early_rotations: 0,
  }
}

pub fn Detector.sender_count(self) -> Size { @senders.size }

// How many blocks of stragglers are held, in all the generations.
pub fn Detector.straggler_blocks(self) -> Int { @stragglers.block_count() }

// Judges a message, and accepts it if it's new. `now` only decides when stragglers are forgotten,
// so a wrong time can't make a message new twice.
pub inline fn Detector.receive(edit self, sender: u64, number: u64, now: MonotonicTime) -> Verdict
    fails TooManySenders {
  claim never allocates

  if now >= @schedule.due { @pass_time(now) }
  @senders.visit(sender)

  // Nearly every message is its sender's next. Even behind a gap, that takes no more room unless it
  // begins a block.
  if offset_of(number) != 0 and @senders.count_on(number) { return :new }

  @receive_other(sender, number, now)
}

// Judges a message without accepting it, and without letting any time pass.
pub fn Detector.peek(self, sender: u64, number: u64) -> Verdict fails TooManySenders {
  claim never allocates

  slot = @senders.locate(sender)
  if @senders.is_vacant(slot) {
    @check_room()
    return :new
  }

  @judge(slot, number)
}

// A hint that a message from this sender is coming, which changes no answer. With more senders than
// fit in the processor's cache, call it about 8 messages ahead, or 32 if they come in bursts.
pub fn Detector.prefetch(self, sender: u64) { @senders.prefetch(sender) }

fn Detector.check_room(self) {
  if @senders.size == @senders.capacity { fail TooManySenders { max_senders: @senders.capacity } }
}

fn Detector.pass_time(edit self, now: MonotonicTime) {
  for _ in 0..@schedule.advance(now) { @stragglers.rotate(edit @senders) }
}

// Receives any other message from the recent sender. If it's the next after all, it begins a block.
fn Detector.receive_other(edit self, sender: u64, number: u64, now: MonotonicTime) -> Verdict {
  slot = Slot(@senders.recent_slot)
  if number % senders.checkpoint != 0 and @senders.count_on(number) {
    @stragglers.count_tail_blocks(Int(@senders.has_track(slot)))
  } else if @senders.is_vacant(slot) {
    @check_room()
    @senders.add(slot, sender, Run.only(number))
  } else {
    verdict = @judge(slot, number)
    if verdict is not :new { return verdict }
    @stragglers.accept(edit @senders, slot, number)
  }

  // Making room afterward means that no run moves between judging a number and storing it.
  if @stragglers.is_current_full() {
    @stragglers.rotate(edit @senders)
    @schedule.restart(now)
    @early_rotations += 1
  }

  :new
}

fn Detector.judge(self, slot: Slot, number: u64) -> Verdict {
  run = @stragglers.run_of(@senders, slot)
  if run.has(number) or @stragglers.has(@senders, slot, number) { return :duplicate }

  // Whatever has been forgotten lies below the run.
  if number < run.first and @stragglers.has_forgotten(@senders, slot) { :too_old } else { :new }
}
