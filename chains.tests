type Position = Int where 0 <= it < 8
type Chain = Int where 0 <= it < 3

// A position is added to the chain if it's in none, and otherwise taken out of its own.
data Step { position: Position, chain: Chain }

test "each chain leads to just the positions that were added to it" (steps: List<Step>) {
  var chains = Chains(8), firsts = [Link(0); 3], model = Map<Int, Chain>()
  for step in steps {
    position = step.position
    if model.swap_remove(position) is some(chain) {
      was_first = firsts[chain] == position + 1
      new_first = chains.remove(position)
      expect (new_first is not none) == was_first
      if new_first is some(link) { firsts[chain] = link }
    } else {
      chains.add(proof_only(step.chain), firsts[step.chain], position, label_for(position))
      if firsts[step.chain] == 0 { firsts[step.chain] = Link(position + 1) }
      model[position] = step.chain
    }

    for chain, first in firsts {
      for at in 0..8 {
        expect chains.find(proof_only(chain), first, label_for(at))
          == if model.get(at) is some(own) and own == chain { at + 1 } else { 0 }
      }
    }
  }
}

fn label_for(position: Int) -> Slot { Slot(100 + position) }
