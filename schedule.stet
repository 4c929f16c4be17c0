// Says when the generations are due to rotate.

import ./stragglers { generation_count }

pub type Window = Duration where it > 0s

// This is more than four of the longest periods from any time that a clock can give. So a time
// that's further off would have just the same rotations.
const horizon = 1 << 62

// Microseconds after the earliest MonotonicTime. It reaches past both ends of the clock, since a
// restore can come at a time that has less before it, or after it, than the save did.
type Instant = Int where -horizon <= it <= horizon

// `opened` is when the current generation began to take stragglers.
// The next rotation is due at `due`, which lets a caller skip `advance` with one comparison.
pub type Schedule { pub readonly period: Window, opened: Instant, pub readonly due: MonotonicTime }
  claim @due == nearest_time(@opened + @period.micros())

// A schedule with its clock stopped, in microseconds. `elapsed` is how long the current generation
// has been open, and is negative if the clock has gone back to before that.
pub data Paused { period: Int, elapsed: Int }

// A straggler that arrives as its generation closes has only the other generations' periods left.
// Those cover the window, and shorter ones wouldn't.
pub spec fn Schedule.is_for(self, window: Window) -> Bool {
  others = generation_count - 1
  (@period.micros() - 1) * others < window.micros() <= @period.micros() * others
}

pub fn Schedule.new(window: Window) -> Schedule {
  claim result.is_for(window)

  period = window.micros().ceil_div(generation_count - 1) * 1us
  Schedule { period, opened: 0, due: nearest_time(period.micros()) }
}

pub fn Schedule.pause(self, now: MonotonicTime) -> Paused {
  Paused { period: @period.micros(), elapsed: instant_of(now) - @opened }
}

// Carries on as if no time had passed since the pause. If the window needs another period, a whole
// one starts now.
pub fn Schedule.resume(paused: Paused, window: Window, now: MonotonicTime) -> Schedule {
  claim result.is_for(window)

  var schedule = Schedule(window)
  elapsed = if paused.period == schedule.period.micros() { paused.elapsed } else { 0 }
  schedule.open_at(Instant((i128(instant_of(now)) - elapsed).clamp(-horizon, horizon)))
  schedule
}

// Moves on to `now`, and returns how many rotations that takes. A time in the past takes none.
pub fn Schedule.advance(edit self, now: MonotonicTime) -> Int {
  claim 0 <= result <= generation_count and @period == old @period

  // Each rotation uses up a whole period that has really passed, and none is left overdue.
  claim @opened - old @opened >= result * @period.micros()
  claim @opened <= instant_of(now) or @opened == old @opened
  claim instant_of(now) - @opened < @period.micros()

  (elapsed, period) = (instant_of(now) - @opened, @period.micros())
  if elapsed < period { return 0 }

  periods = elapsed / period
  if periods >= generation_count {
    @open_at(instant_of(now))
    return generation_count
  }

  @open_at(@opened + period * periods)
  periods
}

// Gives a whole period to a generation that was opened early.
pub fn Schedule.open_early(edit self, now: MonotonicTime) {
  claim @opened == max(old @opened, instant_of(now)) and @period == old @period

  if instant_of(now) > @opened { @open_at(instant_of(now)) }
}

fn Schedule.open_at(edit self, time: Instant) {
  @opened = time
  @due = nearest_time(time + @period.micros())
}

fn instant_of(time: MonotonicTime) -> Instant {
  claim MonotonicTime.distant_past() + result * 1us == time

  (time - MonotonicTime.distant_past()).micros()
}

fn nearest_time(micros: Int) -> MonotonicTime {
  claim instant_of(result) == micros.clamp(0, instant_of(MonotonicTime.distant_future()))

  MonotonicTime.distant_past() + micros * 1us
}
