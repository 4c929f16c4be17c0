// Says when the generations are due to rotate.

import ./stragglers { generation_count }

pub type Window = Duration where it > 0s

// `opened` is when the current generation began to take stragglers.
// The next rotation is due at `due`, which lets a caller skip `advance` with one comparison.
pub type Schedule {
  pub readonly period: Window,
  opened: MonotonicTime,
  pub readonly due: MonotonicTime,
}
  claim @due == @opened + @period

// A straggler that arrives as its generation closes has only the other generations' periods left.
// Those cover the window, and shorter ones wouldn't.
pub spec fn Schedule.is_for(self, window: Window) -> Bool {
  others = generation_count - 1
  (@period.micros() - 1) * others < window.micros() <= @period.micros() * others
}

pub fn Schedule.new(window: Window) -> Schedule {
  claim result.is_for(window)

  period = window.micros().ceil_div(generation_count - 1) * 1us
  opened = MonotonicTime.distant_past()
  Schedule { period, opened, due: opened + period }
}

// Moves on to `now`, and returns how many rotations that takes. A time in the past takes none.
pub fn Schedule.advance(edit self, now: MonotonicTime) -> Int {
  claim 0 <= result <= generation_count and @period == old @period

  // Each rotation uses up a whole period that has really passed, and none is left overdue.
  claim (@opened - old @opened).micros() >= result * @period.micros()
  claim @opened <= now or @opened == old @opened
  claim now - @opened < @period

  elapsed = now - @opened
  if elapsed < @period { return 0 }

  periods = elapsed / @period
  if periods >= generation_count {
    @open_at(now)
    return generation_count
  }

  @open_at(@opened + @period * periods)
  periods
}

// Gives a whole period to a generation that was opened early.
pub fn Schedule.restart(edit self, now: MonotonicTime) {
  claim @opened == max(old @opened, now) and @period == old @period

  if now > @opened { @open_at(now) }
}

fn Schedule.open_at(edit self, time: MonotonicTime) {
  @opened = time
  @due = time + @period
}
