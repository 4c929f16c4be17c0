// Checks the package's promises against a complete history, with no knowledge of how it works.

import dedup { Detector, TooManySenders }
import ./traffic { GenerationSize, Scene, Step }

// When each of a sender's numbers was accepted.
type History = Map<u64, MonotonicTime>

fn is_unbroken(history: History) -> Bool {
  numbers = history.keys()
  (numbers.max() else 0) - (numbers.min() else 0) == u64(numbers.size - 1)
}

fn check_rules(scene: Scene) {
  var detector = Detector(scene.options), histories = Map<u64, History>()
  var latest = MonotonicTime.distant_past()
  for delivery in scene.deliveries {
    (sender, number) = (delivery.sender, delivery.number)
    latest = max(latest, delivery.now)
    if not histories.has(sender) and histories.size == scene.options.max_senders {
      expect detector.receive(sender, number, delivery.now) fails TooManySenders { .. }
      continue
    }

    edit history = histories.get_or_insert(sender, History())
    verdict = detector.receive(sender, number, delivery.now)
    match verdict {
      :new => {
        expect not history.has(number)
        history[number] = latest
      }
      :duplicate => expect history.has(number)
      :too_old => expect history.any((other, accepted) => {
        other > number
          and (latest - accepted > scene.options.window or detector.early_rotations > 0)
      })
    }

    expect detector.peek(sender, number) == if verdict is :too_old { :too_old } else { :duplicate }
  }

  for sender, history in histories {
    expect history.all((number, _) => detector.peek(sender, number) is not :new)
  }

  if histories.all((_, history) => is_unbroken(history)) { expect detector.straggler_blocks() == 0 }
}

test "the rules hold for any steps" (steps: List<Step>, size: GenerationSize, seed: u64) {
  check_rules(traffic.scripted(steps, size, seed))
}

test "the rules hold for long lifelike traffic" (seed: u64) {
  check_rules(traffic.lifelike(seed, 1000))
}

test "the rules hold for long bursts" (seed: u64) { check_rules(traffic.bursty(seed, 1000)) }

test "the rules hold for every list of five numbers from six, with the smallest generations" {
  first = each(0..6)
  for choice in 0..6.pow(4) {
    numbers = [first] + List.filled_by(4, place => choice / 6.pow(place) % 6)
    steps = numbers.map(n => Step.deliver(0, :block_edge, u64(n)))
    check_rules(traffic.scripted(steps, 1, 0))
  }
}
