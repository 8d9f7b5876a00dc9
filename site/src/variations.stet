// Finding many impossible loops through one link at once, when one such loop is known.
//
// A link may be in hundreds of loops with links that are aside, and a search for each would take
// seconds. This searches once from each end of the link, and tries every set-aside link as a bridge
// between the two. It may miss some loops, which `rebuttal` then finds.
import ./budget { Budget }
import ./chain { Chain, follow }
import ./inquiry { Inquiry, Place, rebuts }
import ./link { Hop, LinkId, MeaningId, hop_from }
import ./relation { Possible }
import ./routes { Network }

// For each meaning that a search has reached, one way there for each conclusion.
type Ways = Map<MeaningId, List<Chain>>

pub fn variations(
  network: Network,
  doubted: Hop,
  known: Chain,
  aside: [LinkId],
  edit budget: Budget,
) -> List<Chain> {
  claim if succeeds {
    every chain in result { rebuts(chain, doubted, network.links) }
  }

  // Each search leaves the other's end of the known loop free, or their ways would often meet.
  stops = known.stops()
  first = known.hops.find_where(hop => aside.has(hop.link)) else return []
  last = known.hops.find_last_where(hop => aside.has(hop.link)) else return []
  outward = ways_round(network, doubted, Set.of(stops[last + 1..]), edit budget)
  homeward = ways_round(network, doubted.reversed(), Set.of(stops[..first + 1]), edit budget)

  var found = List<Chain>(), used = Set<LinkId>()
  for id in aside {
    link = network.links.get(id) else continue
    for end in [link.from, link.to] {
      if used.has(id) { break }
      bridge = hop_from(network.links, end, id) else continue
      chain = across(network, doubted, outward, bridge, homeward) else continue
      for hop in chain.hops { used.add(hop.link) }
      found.push(chain)
    }
  }

  found
}

fn across(network: Network, doubted: Hop, outward: Ways, bridge: Hop, homeward: Ways) -> Chain? {
  claim if result is some(chain) { rebuts(chain, doubted, network.links) }

  for out in try outward.get(bridge.from) {
    for home in try homeward.get(bridge.to) {
      var possible = out.possible.then(bridge.relation)
      for hop in reverse home.hops { possible = possible.then(hop.relation.reversed()) }
      if possible.has(doubted.relation) or meet(out, home) { continue }

      // Nothing above is proved, so the chain is built afresh from its links, and checked.
      ids = out.link_ids() + [bridge.link] + home.link_ids().reversed()
      chain = follow(network.links, doubted.from, ids)
      if chain.end != doubted.to or chain.link_ids().has(doubted.link) { continue }
      if not chain.possible.has(doubted.relation) { return chain }
    }
  }

  none
}

fn meet(one: Chain, other: Chain) -> Bool {
  stops = Set.of(one.stops())
  other.stops().any(stop => stops.has(stop))
}

// The ways from the doubted hop's first meaning that might lead on to rule it out. Those by links
// in force come first, so that a loop gives up few links.
fn ways_round(
  network: Network,
  doubted: Hop,
  avoided: Set<MeaningId>,
  edit budget: Budget,
) -> Ways {
  inquiry = Inquiry(network, doubted, edit budget)
  var ways: Ways = Map(), sooner = Deque<Chain>(), later = Deque<Chain>()
  sooner.push_back(Chain(doubted.from))
  while (sooner.pop_front() else later.pop_front()) is some(chain) {
    if has_way(ways, chain.end, chain.possible) { continue }
    hops = network.hops_from(chain.end)
    budget.spend(hops.size)
    for hop in hops {
      possible = chain.possible.then(hop.relation)
      if not inquiry.is_worth_following(Place { meaning: hop.to, possible }) { continue }
      if avoided.has(hop.to) or has_way(ways, hop.to, possible) or chain.visits(hop.to) { continue }
      edit queue = if network.links[hop.link].is_aside() { later } else { sooner }
      queue.push_back(chain.then(hop))
    }

    ways.get_or_insert(chain.end, []).push(chain)
  }

  ways
}

fn has_way(ways: Ways, meaning: MeaningId, possible: Possible) -> Bool {
  ways.get(meaning) is some(known) and known.any(way => way.possible == possible)
}
