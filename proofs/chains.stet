// Why a chain's links lead to all of its positions, and no others.
//
// proofs/blocks.stet makes a like argument about heights, but of another shape. Here the links go
// both ways, the caller says which chain a position is in, and none moves. chains.stet says why.

part of chains

// The positions of a chain get lower along it. That says which follow which, with no need to follow
// the links.
spec data Place { chain: Int = no_chain, height: Int = 0 }

type Firsts = SpecMap<Int, Link>

spec fn place_of(places: [Place], link: Int) -> Place {
  if 0 < link <= places.size { places[link - 1] } else { Place {} }
}

spec fn node_of(nodes: [Node], link: Int) -> Node {
  if 0 < link <= nodes.size { nodes[link - 1] } else { Node { slot: 0, previous: 0, next: 0 } }
}

spec fn first_in(firsts: Firsts, chain: Int) -> Link {
  if chain == no_chain { 0 } else { firsts.get(chain) else 0 }
}

spec fn is_linked(nodes: [Node], places: [Place], firsts: Firsts) -> Bool {
  nodes.size == places.size
    and firsts_belong(nodes, places, firsts)
    and firsts_are_highest(nodes, places, firsts)
    and links_descend(nodes, places)
    and links_return(nodes, places)
    and links_skip_nothing(nodes, places)
}

spec fn firsts_belong(nodes: [Node], places: [Place], firsts: Firsts) -> Bool {
  opaque

  every chain: Int {
    first = first_in(firsts, chain)
    first == 0 or (place_of(places, first).chain == chain and node_of(nodes, first).previous == 0)
  }
}

spec fn firsts_are_highest(nodes: [Node], places: [Place], firsts: Firsts) -> Bool {
  opaque

  every at, place in places {
    first = first_in(firsts, place.chain)
    if place.chain != no_chain {
      first != 0
        and 0 < place.height <= place_of(places, first).height
        and (node_of(nodes, at + 1).previous != 0 or first == at + 1)
    }
  }
}

spec fn links_descend(nodes: [Node], places: [Place]) -> Bool {
  opaque

  every at, place in places {
    next = node_of(nodes, at + 1).next
    if place.chain != no_chain and next != 0 {
      place_of(places, next).chain == place.chain
        and place_of(places, next).height < place.height
        and node_of(nodes, next).previous == at + 1
    }
  }
}

spec fn links_return(nodes: [Node], places: [Place]) -> Bool {
  opaque

  every at, place in places {
    previous = node_of(nodes, at + 1).previous
    if place.chain != no_chain and previous != 0 {
      place_of(places, previous).chain == place.chain and node_of(nodes, previous).next == at + 1
    }
  }
}

spec fn links_skip_nothing(nodes: [Node], places: [Place]) -> Bool {
  opaque

  every at, place in places {
    every other_at, other in places {
      if at != other_at
          and place.chain != no_chain
          and place.chain == other.chain
          and place.height >= other.height {
        next = node_of(nodes, at + 1).next
        next != 0 and place_of(places, next).height >= other.height
      }
    }
  }
}

// The new position takes the first's height, and the first rises above it.
spec fn with_second(places: [Place], chain: Int, first: Int, position: Int) -> List<Place> {
  height = if first == 0 { 1 } else { place_of(places, first).height }
  range_list(0, places.size).map(at => if at == position {
    Place { chain, height }
  } else if at + 1 == first {
    Place { chain, height: height + 1 }
  } else {
    places[at]
  })
}

proof fn adding(
  nodes: [Node],
  places: [Place],
  firsts: Firsts,
  new_nodes: [Node],
  new_places: [Place],
  new_firsts: Firsts,
  chain: Int,
  link: Link,
) {
  spec first = first_in(firsts, chain)
  spec next = node_of(nodes, first).next
  spec height = if first == 0 { 1 } else { place_of(places, first).height }

  require is_linked(nodes, places, firsts), new_nodes.size == new_places.size == nodes.size
  require chain != no_chain, 0 < link <= nodes.size, place_of(places, link).chain == no_chain
  require every at in 0..nodes.size {
    (was, now) = (nodes[at], new_nodes[at])
    if at + 1 == link {
      now.previous == first and now.next == next and new_places[at] == Place { chain, height }
    } else {
      now.previous == (if at + 1 == next { link } else { was.previous })
        and now.next == (if at + 1 == first { link } else { was.next })
        and new_places[at].chain == places[at].chain
        and new_places[at].height == places[at].height + Int(at + 1 == first)
    }
  }

  require identical(new_firsts, if first == 0 { firsts.with_entry(chain, link) } else { firsts })

  claim is_linked(new_nodes, new_places, new_firsts)

  // The five parts are quicker to prove one at a time.
  prove firsts_belong(new_nodes, new_places, new_firsts)
  prove firsts_are_highest(new_nodes, new_places, new_firsts)
  prove links_descend(new_nodes, new_places)
  prove links_return(new_nodes, new_places)
  prove links_skip_nothing(new_nodes, new_places)
}

proof fn removing(
  nodes: [Node],
  places: [Place],
  firsts: Firsts,
  new_nodes: [Node],
  new_places: [Place],
  new_firsts: Firsts,
  link: Int,
) {
  spec (gone, chain) = (node_of(nodes, link), place_of(places, link).chain)

  require is_linked(nodes, places, firsts), new_nodes.size == nodes.size
  require 0 < link <= places.size, chain != no_chain
  require new_places == places.with_item_at(link - 1, Place {})
  require every at in 0..nodes.size {
    (was, now) = (nodes[at], new_nodes[at])
    now.previous == (if at + 1 == gone.next { gone.previous } else { was.previous })
      and now.next == (if at + 1 == gone.previous { gone.next } else { was.next })
  }

  require identical(
    new_firsts,
    if gone.previous == 0 { firsts.with_entry(chain, gone.next) } else { firsts },
  )

  claim is_linked(new_nodes, new_places, new_firsts)

  // The five parts are quicker to prove one at a time.
  prove firsts_belong(new_nodes, new_places, new_firsts)
  prove firsts_are_highest(new_nodes, new_places, new_firsts)
  prove links_descend(new_nodes, new_places)
  prove links_return(new_nodes, new_places)
  prove links_skip_nothing(new_nodes, new_places)
}

// A chain has a first position just when it has any.
pub proof fn firsts_are_members(chains: Chains) {
  claim every chain: Int {
    first = chains.first_of(chain)
    first == 0 or (chain != no_chain and chains.chain_of(first - 1) == chain)
  }

  claim every position: Int {
    if chains.chain_of(position) != no_chain {
      0 <= position < chains.capacity() and chains.first_of(chains.chain_of(position)) != 0
    }
  }
}
