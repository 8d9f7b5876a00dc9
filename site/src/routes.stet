// Searching the whole web for what can be said about two meanings.
import ./chain { Chain, conclusion, doubt_remains, leads }
import ./link { Hop, LinkId, Links, MeaningId }
import ./relation { Possible, Relation }

part proofs/routes

// The links, with an index of the hops that leave each meaning.
pub type Network { pub readonly links: Links, exits: Map<MeaningId, List<Hop>> }
  claim every meaning: MeaningId {
    every hop: Hop {
      lists(@exits, meaning, hop) == (hop.from == meaning and hop.is_recorded_in(@links))
    }
  }

spec fn lists(exits: Map<MeaningId, List<Hop>>, meaning: MeaningId, hop: Hop) -> Bool {
  exits.get(meaning) is some(hops) and hops.has(hop)
}

pub fn Network.new(links: Links) -> Network {
  claim identical(result.links, links)

  var exits = Map<MeaningId, List<Hop>>()
  for id, link in links {
    invariant every meaning: MeaningId {
      every hop: Hop {
        lists(exits, meaning, hop)
          == (hop.from == meaning and hop.is_recorded_in(links) and not _rest.has(hop.link))
      }
    }

    exits.get_or_insert(link.from, []).push(link.as_hop(id))
    exits.get_or_insert(link.to, []).push(link.as_hop(id).reversed())
  }

  Network { links, exits }
}

// The links that are left may change their order.
pub fn Network.remove(edit self, id: LinkId) {
  claim every other: LinkId {
    @links.get(other) == if other == id { none } else { (old @links).get(other) }
  }

  link = @links.swap_remove(id) else return
  if edit @exits.get(link.from) is some(hops) { hops.retain(hop => hop.link != id) }
  if edit @exits.get(link.to) is some(hops) { hops.retain(hop => hop.link != id) }
}

pub fn Network.hops_from(self, meaning: MeaningId) -> [Hop] {
  claim every hop: Hop {
    result.has(hop) == (hop.from == meaning and hop.is_recorded_in(@links))
  }

  @exits.get(meaning) else return []
}

// A shortest chain from start to end for each conclusion that can be reached, shortest first. A
// chain that has come to allow every relation can never rule one out again, so it's dropped.
pub fn Network.routes(self, start: MeaningId, end: MeaningId, avoided: Set<LinkId>) -> List<Chain> {
  claim every route in result { route.end == end and is_fair(route, start, @links, avoided) }

  claim if has_support(start, end, @links, avoided) {
    result.any(route => is_match(route.possible))
  }

  var chains: List<Chain> = [Chain(start)], seen = Set<(MeaningId, Possible)>(), next = 0
  while next < chains.size {
    invariant chains.all(found => is_fair(found, start, @links, avoided))
    invariant is_orderly(chains, seen, start)
    invariant every at in 0..next { is_extended(chains, chains[at], end, @links, avoided) }

    chain = copy chains[next]
    next += 1
    if chain.end == end { continue }

    hops = @hops_from(chain.end)
    spec earlier = chains
    for at, hop in hops {
      invariant chains.all(found => is_fair(found, start, @links, avoided))
      invariant chains.size >= earlier.size and chains[..earlier.size] == earlier
      invariant is_orderly(chains, seen, start)
      invariant every done in hops[..at] { is_tried(chains, chain, done, avoided) }

      proof a_match_grows_from_a_match(chain.hops, hop.relation)
      possible = chain.possible.then(hop.relation)
      if possible == Possible.anything() or seen.has((hop.to, possible)) { continue }
      if avoided.has(hop.link) or chain.visits(hop.to) { continue }
      seen.add((hop.to, possible))
      chains.push(chain.then(hop))
    }
  }

  prove if has_support(start, end, @links, avoided) { has_match_at(chains, end) } by {
    a_finished_search_finds_support(chains, start, end, @links, avoided)
  }

  chains.filter(chain => chain.end == end)
}

spec fn is_fair(route: Chain, start: MeaningId, links: Links, avoided: Set<LinkId>) -> Bool {
  leaves(route, start, links) and route.hops.all(hop => not avoided.has(hop.link))
}

spec fn leaves(route: Chain, start: MeaningId, links: Links) -> Bool {
  route.start == start and route.rests_on(links) and route.never_doubles_back()
}

spec fn reaches(chains: [Chain], end: MeaningId) -> Bool {
  any chain in chains { chain.end == end }
}

// Whether just one relation is left, and it isn't distinct.
spec fn is_match(possible: Possible) -> Bool {
  any relation: Relation {
    relation != :distinct and possible == Possible.only(relation)
  }
}

// Whether some chain between the two meanings supports a translation, without the avoided links.
spec fn has_support(start: MeaningId, end: MeaningId, links: Links, avoided: Set<LinkId>) -> Bool {
  any chain: Chain {
    is_fair(chain, start, links, avoided) and chain.end == end and is_match(chain.possible)
  }
}

// What's left if all of the routes are believed.
pub fn allowed_by(routes: [Chain]) -> Possible {
  claim every relation: Relation {
    result.has(relation) == routes.all(route => route.possible.has(relation))
  }

  Possible.those(relation => routes.all(route => route.possible.has(relation)))
}

// The other routes between the trail's ends that rule out something more than the trail does.
pub fn Network.better_routes(self, trail: Chain, avoided: Set<LinkId>) -> List<Chain> {
  claim every route in result {
    route.end == trail.end and is_fair(route, trail.start, @links, avoided)
  }

  claim every route in result { trail.possible.intersect(route.possible) != trail.possible }

  var candidates = @routes(trail.start, trail.end, avoided)
  candidates.sort_by(route => route.possible.list().size)

  var better = List<Chain>(), possible = trail.possible
  for route in candidates {
    invariant trail.possible.intersect(possible) == possible

    narrowed = possible.intersect(route.possible)
    if narrowed != possible { better.push(route) }
    possible = narrowed
  }

  better
}

// A shortest chain to each meaning that's connected to this one, nearest first.
pub fn Network.reach(self, start: MeaningId) -> List<Chain> {
  claim every found in result { leaves(found, start, @links) }
  claim every chain: Chain {
    if chain.start == start and chain.rests_on(@links) { reaches(result, chain.end) }
  }

  var chains: List<Chain> = [Chain(start)], seen = Set.of([start]), next = 0
  while next < chains.size {
    invariant is_spread_from(chains, seen, start, @links)
    invariant every at in 0..next { has_neighbors_in(seen, chains[at].end, @links) }

    hops = @hops_from(chains[next].end)
    spec (earlier, seen_earlier) = (chains, seen)
    for at, hop in hops {
      invariant is_spread_from(chains, seen, start, @links)
      invariant chains.size >= earlier.size and chains[..earlier.size] == earlier
      invariant every meaning in seen_earlier { seen.has(meaning) }
      invariant every done in hops[..at] { seen.has(done.to) }

      if not seen.has(hop.to) { chains.push(chains[next].then(hop)) }
      seen.add(hop.to)
    }

    next += 1
  }

  prove every chain: Chain {
    if chain.start == start and chain.rests_on(@links) { seen.has(chain.end) }
  } by {
    no_hop_leads_out(seen, chain.hops, start, chain.end, @links)
  }

  chains
}

// The route that rules out the most, keeping off the avoided links if one that says anything can.
// It's none if no links connect the two meanings.
pub fn Network.best_route(self, start: MeaningId, end: MeaningId, avoided: Set<LinkId>) -> Chain? {
  claim if result is some(route) { leaves(route, start, @links) and route.end == end }
  claim every chain: Chain {
    if chain.start == start and chain.end == end and chain.rests_on(@links) { result is not none }
  }

  claim if has_support(start, end, @links, avoided) {
    result is some(route)
      and is_fair(route, start, @links, avoided)
      and route.possible.settled() is not none
  }

  most_telling(@routes(start, end, avoided))
    else most_telling(@routes(start, end, Set()))
    else @reach(start).first_where(chain => chain.end == end)
}

fn most_telling(routes: [Chain]) -> Chain? {
  claim if result is some(best) { routes.has(best) } else { routes.is_empty() }
  claim if routes.any(route => is_match(route.possible)) {
    result is some(best) and best.possible.settled() is not none
  }

  prove every route in routes { route.possible.list().size >= 1 } by { doubt_remains(route.hops) }
  routes.min_by(route => route.possible.list().size)
}
