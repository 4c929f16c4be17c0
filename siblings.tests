type Position = Int where 0 <= it < 8

// There are more senders than buckets, so some always share one.
type SmallSlot = u32 where it < 10

type Step =
  | toggle(Position, SmallSlot)  // A free position goes to the sender, and any other is freed.
  | drain(SmallSlot)
  | clear

test "a sender's positions are all found, and no other's" (steps: List<Step>, seed: u64) {
  var siblings = Siblings(8, seed), model = Map<Int, Slot>()
  for step in steps {
    match step {
      :toggle(position, slot) => if model.swap_remove(position) is none {
        siblings.add(position, slot)
        model[position] = slot
      } else {
        siblings.remove(position)
      }
      :drain(slot) => while siblings.find(slot) is some(position) {
        expect model.swap_remove(position) == slot
        siblings.remove(position)
      }
      :clear => {
        siblings.clear(Size((model.keys().max() else -1) + 1))
        model.clear()
      }
    }

    for slot in 0..Slot(10) {
      if siblings.find(slot) is some(position) {
        expect model.get(position) == slot
      } else {
        expect not model.values().has(slot)
      }
    }
  }
}
