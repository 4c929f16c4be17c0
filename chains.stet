// Links positions into chains, in both directions, so that any one can be taken out at once.
//
// Each position is labeled with a sender's slot. The caller keeps the link to each chain's first
// position.
//
// blocks.stet links its buckets in one direction, which is smaller, but has to walk a chain to take
// an entry out. That wouldn't do here, since one sender's chain can fill a whole table.

part proofs/chains

import ./senders { Slot }

// One more than a position, or 0 at the end of a chain. So new links are all zeros, and the system
// needn't provide their memory until it's used.
pub type Link = u32

type Node { slot: Slot, previous: Link, next: Link }

pub type Chains {
  nodes: List<Node>,
  // For proofs: each position's chain and its order there, and where each chain begins.
  places: ProofOnly<List<Place>>,
  firsts: ProofOnly<Firsts>,
}
  claim @places.size == @nodes.size <= 1 << 29
  claim is_linked(@nodes, @places, @firsts)

// Proofs name each chain by a number, and a position that's in none has this.
pub const no_chain = -1

pub spec fn Chains.capacity(self) -> Int { @nodes.size }

pub spec fn Chains.chain_of(self, position: Int) -> Int { place_of(@places, position + 1).chain }

pub spec fn Chains.first_of(self, chain: Int) -> Link { first_in(@firsts, chain) }

pub spec fn Chains.label_of(self, position: Int) -> Slot {
  if 0 <= position < @nodes.size { @nodes[position].slot } else { 0 }
}

// Only this position has joined or left a chain, and only that chain may begin somewhere else.
pub spec fn Chains.changed_only(self, earlier: Chains, position: Int, chain: Int) -> Bool {
  @capacity() == earlier.capacity()
    and (every other: Int {
      other == chain or @first_of(other) == earlier.first_of(other)
    })
    and every other: Int {
      other == position
        or (@chain_of(other) == earlier.chain_of(other)
          and @label_of(other) == earlier.label_of(other))
    }
}

pub spec fn Chains.is_empty(self) -> Bool {
  (every position: Int { @chain_of(position) == no_chain })
    and every chain: Int { @first_of(chain) == 0 }
}

pub fn Chains.new(capacity: Size) -> Chains {
  proved require capacity <= 1 << 29
  claim result.capacity() == capacity and result.is_empty()

  Chains {
    nodes: List.filled(capacity, Node { slot: 0, previous: 0, next: 0 }),
    places: proof_only(range_list(0, capacity).map(_ => Place {})),
    firsts: proof_only(Firsts()),
  }
}

pub fn Chains.label(self, position: Size) -> Slot {
  proved require position < @capacity()
  claim result == @label_of(position)

  @nodes[position].slot
}

// Returns the link to a position in the chain that has this label, or 0 if there's none.
pub fn Chains.find(self, chain: ProofOnly<Int>, first: Link, slot: Slot) -> Link {
  proved require chain != no_chain and first == @first_of(chain)
  claim result == 0 or (@chain_of(result - 1) == chain and @label_of(result - 1) == slot)
  claim every position: Int {
    if @chain_of(position) == chain and @label_of(position) == slot { result != 0 }
  }

  var link = first
  while link != 0 {
    decreases place_of(@places, link).height
    invariant link == 0 or @chain_of(link - 1) == chain
    invariant every position: Int {
      if @chain_of(position) == chain and @label_of(position) == slot {
        link != 0 and place_of(@places, link).height >= place_of(@places, position + 1).height
      }
    }

    if @nodes[link - 1].slot == slot { return link }
    link = @nodes[link - 1].next
  }

  0
}

// Adds a position to a chain. It goes second, so it only becomes the first of an empty one.
pub fn Chains.add(edit self, chain: ProofOnly<Int>, first: Link, position: Size, slot: Slot) {
  proved require chain != no_chain and first == @first_of(chain)
  proved require position < @capacity() and @chain_of(position) == no_chain
  claim @changed_only(old self, position, chain)
  claim @chain_of(position) == chain and @label_of(position) == slot
  claim @first_of(chain) == if first == 0 { position + 1 } else { first }

  link = Link(position + 1)
  next = if first == 0 { 0 } else { replace(edit @nodes[first - 1].next, link) }
  if next != 0 { @nodes[next - 1].previous = link }
  @nodes[position] = Node { slot, previous: first, next }

  @places = proof_only(with_second(@places, chain, first, position))
  @firsts = proof_only(if first == 0 { @firsts.with_entry(chain, link) } else { @firsts })
  proof adding(old @nodes, old @places, old @firsts, @nodes, @places, @firsts, chain, link)
}

// Takes a position out of its chain. If it was the first, returns the link to the new first.
pub fn Chains.remove(edit self, position: Size) -> Link? {
  spec chain = (old self).chain_of(position)
  spec first = (old self).first_of(chain)

  proved require chain != no_chain
  claim @changed_only(old self, position, chain) and @chain_of(position) == no_chain
  claim (result is not none) == (first == position + 1) and @first_of(chain) == (result else first)

  (previous, next) = (@nodes[position].previous, @nodes[position].next)
  if previous != 0 { @nodes[previous - 1].next = next }
  if next != 0 { @nodes[next - 1].previous = previous }

  @places = proof_only(@places.with_item_at(position, Place {}))
  @firsts = proof_only(if previous == 0 { @firsts.with_entry(chain, next) } else { @firsts })
  proof removing(old @nodes, old @places, old @firsts, @nodes, @places, @firsts, position + 1)
  if previous == 0 { next } else { none }
}

// This takes no time, since it's the caller's links that lead to the chains.
pub fn Chains.clear(edit self) {
  claim @capacity() == (old self).capacity() and @is_empty()

  @places = proof_only(@places.map(_ => Place {}))
  @firsts = proof_only(Firsts())
}
