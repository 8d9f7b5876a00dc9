// Why the searches for a route miss none that matters.
part of routes

// Whether the chains lead from start to each of the meanings seen, and to no others.
spec fn is_spread_from(
  chains: [Chain],
  seen: Set<MeaningId>,
  start: MeaningId,
  links: Links,
) -> Bool {
  seen.has(start)
    and (every chain in chains {
      leaves(chain, start, links) and chain.hops.all(hop => seen.has(hop.to))
    })
    and every meaning in seen { reaches(chains, meaning) }
}

spec fn has_neighbors_in(seen: Set<MeaningId>, meaning: MeaningId, links: Links) -> Bool {
  every hop: Hop {
    if hop.from == meaning and hop.is_recorded_in(links) { seen.has(hop.to) }
  }
}

proof fn no_hop_leads_out(
  seen: Set<MeaningId>,
  hops: [Hop],
  start: MeaningId,
  end: MeaningId,
  links: Links,
) {
  require seen.has(start) and every meaning in seen { has_neighbors_in(seen, meaning, links) }
  require leads(hops, start, end) and hops.all(hop => hop.is_recorded_in(links))
  claim seen.has(end)

  if hops.last() is some(last) {
    no_hop_leads_out(seen, hops[..hops.size - 1], start, last.from, links)
  }
}

// Whether some chain gets to this meaning with this conclusion, or with equal, which is as good.
spec fn has_as_good(chains: [Chain], meaning: MeaningId, possible: Possible) -> Bool {
  any chain in chains {
    chain.end == meaning and (chain.possible == possible or chain.possible == Possible.only(:equal))
  }
}

// Whether the search loses no match by skipping what it has seen, or what a chain has visited.
spec fn is_orderly(chains: [Chain], seen: Set<(MeaningId, Possible)>, start: MeaningId) -> Bool {
  has_as_good(chains, start, Possible.only(:equal))
    and (every place in seen { has_as_good(chains, place.0, place.1) })
    and every chain in chains {
      if is_match(chain.possible) {
        every hop in chain.hops { has_as_good(chains, hop.to, chain.possible) }
      }
    }
}

spec fn is_tried(chains: [Chain], chain: Chain, hop: Hop, avoided: Set<LinkId>) -> Bool {
  possible = chain.possible.then(hop.relation)
  avoided.has(hop.link) or not is_match(possible) or has_as_good(chains, hop.to, possible)
}

spec fn is_extended(
  chains: [Chain],
  chain: Chain,
  end: MeaningId,
  links: Links,
  avoided: Set<LinkId>,
) -> Bool {
  chain.end == end or every hop: Hop {
    if hop.from == chain.end and hop.is_recorded_in(links) { is_tried(chains, chain, hop, avoided) }
  }
}

spec fn has_match_at(chains: [Chain], end: MeaningId) -> Bool {
  any chain in chains { chain.end == end and is_match(chain.possible) }
}

proof fn a_match_grows_from_a_match(hops: [Hop], step: Relation) {
  spec (before, after) = (conclusion(hops), conclusion(hops).then(step))
  claim if is_match(after) { before == after or before == Possible.only(:equal) }
  claim if is_match(after) { step == :equal or after == Possible.only(step) }

  // No chain allows just equal and narrower, which one more step could settle.
  doubt_remains(hops)
}

proof fn a_finished_search_finds_support(
  chains: [Chain],
  start: MeaningId,
  end: MeaningId,
  links: Links,
  avoided: Set<LinkId>,
) {
  require has_as_good(chains, start, Possible.only(:equal))
  require every chain in chains { is_extended(chains, chain, end, links, avoided) }
  require has_support(start, end, links, avoided)
  claim has_match_at(chains, end)

  prove every chain: Chain {
    if is_fair(chain, start, links, avoided) and chain.end == end and is_match(chain.possible) {
      has_match_at(chains, end)
    }
  } by {
    the_search_keeps_up(chains, start, end, links, avoided, chain.hops, end)
  }
}

proof fn the_search_keeps_up(
  chains: [Chain],
  start: MeaningId,
  end: MeaningId,
  links: Links,
  avoided: Set<LinkId>,
  hops: [Hop],
  stop: MeaningId,
) {
  require has_as_good(chains, start, Possible.only(:equal))
  require every chain in chains { is_extended(chains, chain, end, links, avoided) }
  require leads(hops, start, stop) and is_match(conclusion(hops))
  require every hop in hops { hop.is_recorded_in(links) and not avoided.has(hop.link) }
  claim has_match_at(chains, end) or has_as_good(chains, stop, conclusion(hops))

  if hops.last() is some(last) {
    a_match_grows_from_a_match(hops[..hops.size - 1], last.relation)
    the_search_keeps_up(chains, start, end, links, avoided, hops[..hops.size - 1], last.from)
    prove Possible.only(:equal).then(last.relation) == Possible.only(last.relation)
  }
}
