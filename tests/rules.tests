// Checks the package's promises against a complete history, with no knowledge of how it works.

import dedup { Detector, DoesNotFit, Options, TooFarAhead, TooManySenders, Verdict }
import ./traffic { Delivery, Restart, Scene, Step }

// The latest time that had been given, and how many early rotations there had been.
data Stamp { time: MonotonicTime, early_rotations: Int }

// When each of a sender's numbers was accepted.
type History = Map<u64, Stamp>

// A detector, with all that it has accepted.
type Audit {
  options: Options,
  detector: Detector,
  histories: Map<u64, History> = Map(),
  latest: MonotonicTime = MonotonicTime.distant_past(),
  // How far the detector's clock is ahead of the scene's.
  shift: Duration = 0s,
  // The shortest window that it has had, and when the window last changed.
  shortest_window: Duration,
  window_changed: MonotonicTime = MonotonicTime.distant_past(),
  // The number that each sender last skipped ahead to.
  skipped_to: Map<u64, u64> = Map(),
}

fn has_no_gap(history: History) -> Bool {
  numbers = history.keys()
  (numbers.max() else 0) - (numbers.min() else 0) == u64(numbers.size - 1)
}

// Only an early rotation since then counts, and only for a third of the window.
fn Audit.has_window_passed(self, since: Stamp) -> Bool {
  thirds_left = 3 - (@detector.early_rotations - since.early_rotations)
  (@latest - since.time) * 3 > @shortest_window * thirds_left
}

// A gap may outlast the window by a third, and each third is rounded up to a microsecond.
fn Audit.is_in_expired_gap(self, sender: u64, number: u64) -> Bool {
  history = @histories.get(sender) else return false
  longest = (@options.window + 2us) / 3 * 4
  @latest - @window_changed >= longest
    and history.any((other, accepted) => other < number and @latest - accepted.time >= longest)
    and history.any((other, accepted) => other > number and @latest - accepted.time >= longest)
}

// How a message has to be refused, if it's too far ahead of all that was accepted from its sender.
fn Audit.refusal(self, sender: u64, number: u64) -> TooFarAhead? {
  history = try @histories.get(sender)
  max_leap = @options.max_leap
  if history.any((other, _) => i128(number) - other <= max_leap) { return none }

  TooFarAhead { highest: try history.keys().max(), max_leap }
}

fn Audit.check_peek(self, sender: u64, number: u64) {
  if @refusal(sender, number) is some(refusal) {
    expect @detector.peek(sender, number) fails TooFarAhead(refusal)
  } else {
    @check_verdict(sender, number, @detector.peek(sender, number))
  }
}

fn Audit.check_verdict(self, sender: u64, number: u64, verdict: Verdict) {
  history = @histories.get(sender) else {
    expect verdict == :new
    return
  }

  if @skipped_to.get(sender) is some(start) and number < start {
    expect verdict == :too_old
    return
  }

  match verdict {
    :new => expect not history.has(number)
    :duplicate => expect history.has(number)
    :too_old => {
      expect history.any((other, accepted) => other > number and @has_window_passed(accepted))
      expect history.any((other, _) => @detector.peek(sender, other) is :too_old)
    }
  }
}

// The sender's numbers that it still calls duplicates.
fn Audit.remembered(self, sender: u64) -> History {
  var history = @histories.get(sender) else History()
  history.retain((number, _) => @detector.peek(sender, number) is :duplicate)
  history
}

// Returns false, with the message not yet received, if there's nothing to skip.
fn Audit.skip_ahead(edit self, delivery: Delivery) -> Bool {
  Delivery { sender, number, now, .. } = delivery
  highest = @histories.get(sender)?.keys().max() else return false
  if number <= highest { return false }

  // A retry only passes time, so any change after it is the skip's doing.
  @deliver(Delivery { sender, number: highest, now })
  if number - highest == 1 and has_no_gap(@remembered(sender)) { return false }

  others = @histories.keys().filter(other => other != sender)
  remembered = others.map(other => @remembered(other))
  (blocks, early_rotations) = (@detector.straggler_blocks(), @detector.early_rotations)
  expect delivery.send(edit @detector, @shift) == :new
  expect others.map(other => @remembered(other)) == remembered
  expect @detector.early_rotations == early_rotations and @detector.straggler_blocks() <= blocks
  expect @detector.straggler_blocks() == 0 or not remembered.all(history => has_no_gap(history))

  @histories.get_or_insert(sender, History())[number] = Stamp { time: @latest, early_rotations }
  @skipped_to[sender] = number
  expect @remembered(sender).keys() == [number]
  for other in [0, highest, number - 1, number +% 1] { @check_peek(sender, other) }
  true
}

// Peeks and then receives, as a consumer does whose handling can fail.
fn Audit.deliver(edit self, delivery: Delivery) {
  Delivery { sender, number, now, .. } = delivery
  if not @histories.has(sender) and @histories.size == @options.max_senders {
    expect @detector.peek(sender, number) fails TooManySenders { .. }
    expect delivery.send(edit @detector, @shift) fails TooManySenders { .. }
    @latest = max(@latest, now)
    return
  }

  if @refusal(sender, number) is some(refusal) {
    expect @detector.peek(sender, number) fails TooFarAhead(refusal)
    expect delivery.send(edit @detector, @shift) fails TooFarAhead(refusal)
    @latest = max(@latest, now)
    return
  }

  peeked = @detector.peek(sender, number)
  @check_verdict(sender, number, peeked)

  stamp = Stamp { time: max(@latest, now), early_rotations: @detector.early_rotations }
  verdict = delivery.send(edit @detector, @shift)
  expect verdict == peeked or (verdict is :too_old and now > @latest)
  @latest = stamp.time
  @check_verdict(sender, number, verdict)
  if verdict is :new {
    expect not @is_in_expired_gap(sender, number)
    @histories.get_or_insert(sender, History())[number] = stamp
  }

  expect @detector.peek(sender, number) == if verdict is :too_old { :too_old } else { :duplicate }
  for other in [number -% 1, number +% 1, number +% 64] { @check_peek(sender, other) }

  expect @detector.straggler_blocks() < 4 * @options.generation_size
}

// Saves and restores, with more room if it's asked for. No answer to a peek may change.
fn Audit.restart(edit self, restart: Restart) {
  now = max(@latest, restart.now)
  bytes = @detector.save(now + @shift)
  var options = restart.options
  restored = Detector.restore(bytes, options, now + restart.shift) catch DoesNotFit(offer) {
    options = traffic.retried(options, offer)
    Detector.restore(bytes, options, now + restart.shift)
  }

  for sender, history in @histories {
    for number, _ in history {
      expect restored.peek(sender, number) == @detector.peek(sender, number)
      expect number == 0 or restored.peek(sender, number - 1) == @detector.peek(sender, number - 1)
    }
  }

  if options.window != @options.window { @window_changed = now }
  @shortest_window = min(@shortest_window, options.window)
  @detector = restored
  (@options, @shift) = (options, restart.shift)
}

pub fn check_rules(scene: Scene) {
  options = scene.options
  var audit = Audit { options, detector: Detector(options), shortest_window: options.window }
  for index, delivery in scene.deliveries {
    if scene.restarts.get(index) is some(restart) { audit.restart(restart) }
    if not (delivery.is_skip and audit.skip_ahead(delivery)) { audit.deliver(delivery) }
  }

  for sender, history in audit.histories {
    expect history.all((number, _) => audit.detector.peek(sender, number) is not :new)
  }

  if audit.histories.all((_, history) => has_no_gap(history)) {
    expect audit.detector.straggler_blocks() == 0
  }
}

// The twin has no limit. In place of a refused message it gets a retry, which only passes time.
test "apart from the time that passes, a refused message changes no later answer" (seed: u64) {
  scene = traffic.with_strays(seed, 1000)
  var detector = Detector(scene.options)
  var twin = Detector(Options { ..scene.options, max_leap: u64.max_value() })
  for Delivery { sender, number, now, .. } in scene.deliveries {
    verdict = detector.receive(sender, number, now) catch e {
      match e {
        TooFarAhead(refusal) => expect twin.receive(sender, refusal.highest, now) == :duplicate
        TooManySenders(_) => expect twin.receive(sender, number, now) fails TooManySenders { .. }
      }

      continue
    }

    expect twin.receive(sender, number, now) == verdict
    expect twin.straggler_blocks() == detector.straggler_blocks()
    expect twin.early_rotations == detector.early_rotations
  }
}

test "the rules hold for every list of five numbers from six, with the smallest generations" {
  first = each(0..6)
  for choice in 0..6.pow(4) {
    numbers = [first] + List.filled_by(4, place => choice / 6.pow(place) % 6)
    steps = numbers.map(n => Step.deliver(0, :block_edge, u64(n)))
    check_rules(traffic.scripted(steps, 1, 0))
  }
}
