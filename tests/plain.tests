// A slow, plain detector, made of Maps and Sets. The real one has to give exactly its answers.

import dedup { Detector, DoesNotFit, Options, TooFarAhead, TooManySenders, Verdict }
import ./traffic { Delivery, Restart, Scene }

// The numbers are i128s so that one past either end is an ordinary number.
data Sender { first: i128, last: i128, highest: i128, has_forgotten: Bool = false }

type Message = (u64, i128)

pub type Answer = judged(Verdict) | too_many_senders | too_far_ahead(i128)

type Plain {
  options: Options,
  senders: Map<u64, Sender> = Map(),
  generations: List<Set<Message>> = [Set(), Set(), Set(), Set()],  // The oldest is first.
  opened: MonotonicTime = MonotonicTime.distant_past(),
  early_rotations: Int = 0,
}

fn block_count(messages: Set<Message>) -> Int {
  Set.of(messages.map(((id, number)) => (id, number / 64))).size
}

fn Plain.is_waiting(self, message: Message) -> Bool {
  @generations.any(generation => generation.has(message))
}

fn Plain.absorb(edit self, id: u64) {
  var sender = @senders.get(id) else panic("only a known sender has stragglers")
  while @is_waiting((id, sender.last + 1)) { sender.last += 1 }
  while @is_waiting((id, sender.first - 1)) { sender.first -= 1 }
  for edit generation in @generations {
    generation.retain(((other, number)) => other != id or not sender.first <= number <= sender.last)
  }

  @senders[id] = sender
}

fn Plain.rotate(edit self) {
  var ids = Set<u64>()
  for (id, number) in @generations[0] {
    edit sender = @senders.get(id) else panic("only a known sender has stragglers")
    if number > sender.last { (sender.first, sender.last) = (number, number) }
    sender.has_forgotten = true
    ids.add(id)
  }

  for id in ids { @absorb(id) }
  _ = @generations.remove(0)
  @generations.push(Set())
}

fn third_of(window: Duration) -> Duration { (window + 2us) / 3 }

fn Plain.pass_time(edit self, now: MonotonicTime) {
  third = third_of(@options.window)
  for _ in 0..4 {
    if now - @opened < third { return }
    @rotate()
    @opened += third
  }

  @opened = now
}

fn Plain.peek(self, id: u64, number: i128) -> Answer {
  sender = @senders.get(id) else {
    return if @senders.size == @options.max_senders { :too_many_senders } else { :judged(:new) }
  }

  if number > sender.highest + @options.max_leap { return :too_far_ahead(sender.highest) }
  if sender.first <= number <= sender.last or @is_waiting((id, number)) {
    return :judged(:duplicate)
  }

  :judged(if number < sender.first and sender.has_forgotten { :too_old } else { :new })
}

fn Plain.has_nothing_to_skip(self, id: u64, number: i128) -> Bool {
  sender = @senders.get(id) else return true
  has_stragglers = @generations.any(generation => generation.any(((other, _)) => other == id))
  number <= sender.highest or (number == sender.highest + 1 and not has_stragglers)
}

fn Plain.skip_ahead(edit self, id: u64, number: i128) {
  for edit generation in @generations { generation.retain(((other, _)) => other != id) }
  @senders[id] = Sender { first: number, last: number, highest: number, has_forgotten: true }
}

fn Plain.receive(edit self, delivery: Delivery) -> Answer {
  (id, number) = (delivery.sender, i128(delivery.number))
  @pass_time(delivery.now)
  if delivery.is_skip and not @has_nothing_to_skip(id, number) {
    @skip_ahead(id, number)
    return :judged(:new)
  }

  answer = @peek(id, number)
  if answer is not :judged(:new) { return answer }

  sender = @senders.get(id) else {
    @senders[id] = Sender { first: number, last: number, highest: number }
    return answer
  }

  @senders[id] = Sender { ..sender, highest: max(sender.highest, number) }
  @generations[3].add((id, number))
  @absorb(id)
  if block_count(@generations[3]) == @options.generation_size {
    @rotate()
    @opened = max(@opened, delivery.now)
    @early_rotations += 1
  }

  answer
}

// Each option as it's given if that's enough, and otherwise the least that would do.
fn Plain.fitted(self, given: Options) -> Options {
  var options = given
  while options.max_senders < @senders.size { options.max_senders += 1 }
  while options.generation_size <= block_count(@generations[3])
      or @generations.any(messages => options.generation_size < block_count(messages)) {
    options.generation_size += 1
  }

  options
}

// It keeps the scene's own time, which stands still over a restart.
fn Plain.restart(edit self, options: Options, now: MonotonicTime) {
  if third_of(options.window) != third_of(@options.window) { @opened = now }
  @options = options
}

fn restart_both(edit detector: Detector, edit plain: Plain, restart: Restart, old_shift: Duration) {
  bytes = detector.save(restart.now + old_shift)
  expect bytes.size <= 256 + 32 * (detector.sender_count() + detector.straggler_blocks())

  (now, options) = (restart.now + restart.shift, plain.fitted(restart.options))
  expect plain.fitted(plain.options) == plain.options
  if options != restart.options {
    (max_senders, generation_size) = (options.max_senders, options.generation_size)
    offer = DoesNotFit { max_senders, generation_size }
    expect Detector.restore(bytes, restart.options, now) fails DoesNotFit(offer)
  }

  detector = Detector.restore(bytes, options, now)
  plain.restart(options, restart.now)
  compare_counts(detector, plain)
}

fn compare_counts(detector: Detector, plain: Plain) {
  expect detector.sender_count() == plain.senders.size
  expect detector.straggler_blocks() == plain.generations.sum(messages => block_count(messages))
  expect detector.early_rotations == plain.early_rotations
}

fn answer_of(call: fn() -> Verdict fails TooManySenders | TooFarAhead) -> Answer {
  verdict = call() catch e {
    return match e {
      TooManySenders(_) => :too_many_senders
      TooFarAhead(refusal) => :too_far_ahead(refusal.highest)
    }
  }

  :judged(verdict)
}

// Returns the answers that came up.
pub fn compare(scene: Scene) -> Set<Answer> {
  var detector = Detector(scene.options), plain = Plain { options: scene.options }
  var answers = Set<Answer>(), shift = 0s
  for index, delivery in scene.deliveries {
    if scene.restarts.get(index) is some(restart) {
      restart_both(edit detector, edit plain, restart, shift)
      shift = restart.shift
    }

    for number in [delivery.number -% 1, delivery.number, delivery.number +% 1] {
      expect answer_of(() => detector.peek(delivery.sender, number))
        == plain.peek(delivery.sender, number)
    }

    answer = plain.receive(delivery)
    expect answer_of(() => delivery.send(edit detector, shift)) == answer
    answers.add(answer)
    compare_counts(detector, plain)
  }

  answers
}

test "lifelike traffic brings out all three verdicts" {
  var answers = Set<Answer>()
  for seed in 0..10 { answers.add_all(compare(traffic.lifelike(u64(seed), 500))) }
  expect Verdict.all.all(verdict => answers.has(:judged(verdict)))
}

test "traffic with strays brings out all three verdicts, and both refusals" {
  var answers = Set<Answer>()
  for seed in 0..10 {
    answers.add_all(compare(traffic.with_strays(u64(seed), 500)))
  }

  expect Verdict.all.all(verdict => answers.has(:judged(verdict)))
  expect answers.has(:too_many_senders) and answers.any(answer => answer is :too_far_ahead(_))
}
