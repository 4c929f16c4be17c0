import ./tests/helpers { at }

fn started() -> Schedule {
  var schedule = Schedule(30s)
  _ = schedule.advance(at(0s))
  schedule
}

test "a rotation is due every third of the window, however late the calls come" {
  var schedule = started()
  times = [9s, 19s, 20s, 55s, 59s, 60s, 1h]
  expect times.map(time => schedule.advance(at(time))) == [0, 1, 1, 3, 0, 1, 4]
}

test "a time in the past doesn't bring the next rotation nearer" {
  var schedule = started()
  expect schedule.advance(at(-1h)) == 0
  schedule.open_early(at(-1h))
  expect schedule.advance(at(9s)) == 0 and schedule.advance(at(10s)) == 1
}

test "a generation that's opened early gets a whole period" {
  var schedule = started()
  schedule.open_early(at(7s))
  expect schedule.advance(at(16s)) == 0 and schedule.advance(at(17s)) == 1
}

test "the shortest and longest windows work to the end of time" {
  (past, future) = (MonotonicTime.distant_past(), MonotonicTime.distant_future())
  var shortest = Schedule(1us), longest = Schedule(future - past)
  expect shortest.advance(future) == 4 and shortest.advance(future) == 0
  expect longest.advance(future) == 2 and longest.advance(future) == 0
}

test "a rotation is due just when the schedule says" {
  var schedule = started()
  _ = schedule.advance(at(each(0s, 25s, 1h)))
  if each(false, true) { schedule.open_early(at(27s)) }
  expect schedule.advance(schedule.due - 1us) == 0 and schedule.advance(schedule.due) == 1
}

test "time stands still from a pause, even if it's resumed at either end of the clock" {
  now = each(at(1000s), MonotonicTime.distant_past(), MonotonicTime.distant_future() - 5s)
  var schedule = Schedule.resume(started().pause(at(25s)), 30s, now)
  expect schedule.due <= now and schedule.advance(now) == 2
  expect schedule.due == now + 5s and schedule.advance(now + 5s) == 1
}

test "a pause at a time in the past leaves that much longer to wait" {
  paused = started().pause(at(-1h))
  expect Schedule.resume(paused, 30s, at(0s)).due == at(1h + 10s)

  future = MonotonicTime.distant_future()
  expect Schedule.resume(paused, 30s, future).pause(future) == paused
}

test "another period starts afresh, but another window with the same period doesn't" {
  paused = started().pause(at(25s))
  expect Schedule.resume(paused, 3s, at(1000s)).due == at(1001s)
  expect Schedule.resume(paused, 30s + 1us, at(1000s)).due == at(1010s + 1us)
  expect Schedule.resume(paused, 30s - 2us, at(1000s)).due == at(985s)
}

test "a pause that's beyond the horizon is as good as forever" {
  (past, future) = (MonotonicTime.distant_past(), MonotonicTime.distant_future())
  (window, now) = (future - past, each(past, future))
  period = Schedule(window).period.micros()
  var overdue = Schedule.resume(Paused { period, elapsed: Int.max_value() }, window, now)
  var waiting = Schedule.resume(Paused { period, elapsed: Int.min_value() }, window, now)
  expect overdue.advance(past) == 4 and waiting.advance(future) == 0
}
