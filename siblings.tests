type Position = Int where 0 <= it < 8

// There are more senders than buckets, so some always share one.
type Sender = u32 where it < 10

type Step =
  | toggle(Position, Sender)  // A free position goes to the sender, and any other is freed.
  | drain(Sender)
  | clear

test "a sender's positions are all found, and no other's" (steps: List<Step>, seed: u64) {
  var siblings = Siblings(8, seed), model = Map<Int, Slot>()
  for step in steps {
    match step {
      :toggle(position, sender) => if model.swap_remove(position) is none {
        siblings.add(position, sender)
        model[position] = sender
      } else {
        siblings.remove(position)
      }
      :drain(sender) => while siblings.find(sender) is some(position) {
        expect model.swap_remove(position) == sender
        siblings.remove(position)
      }
      :clear => {
        siblings.clear(Size((model.keys().max() else -1) + 1))
        model.clear()
      }
    }

    for sender in 0..Slot(10) {
      if siblings.find(sender) is some(position) {
        expect model.get(position) == sender
      } else {
        expect not model.values().has(sender)
      }
    }
  }
}
