// Why the searches for a route miss none that matters.
part of routes

// Whether the chains lead from start to each of the meanings seen, and to no others.
spec fn is_spread_from(
  chains: [Chain],
  seen: Set<MeaningId>,
  start: MeaningId,
  links: Links,
) -> Bool {
  seen.has(start)
    and (every chain in chains {
      leaves(chain, start, links) and chain.hops.all(hop => seen.has(hop.to))
    })
    and every meaning in seen { reaches(chains, meaning) }
}

spec fn has_neighbors_in(seen: Set<MeaningId>, meaning: MeaningId, links: Links) -> Bool {
  every hop: Hop {
    if hop.from == meaning and hop.is_recorded_in(links) { seen.has(hop.to) }
  }
}

proof fn no_hop_leads_out(
  seen: Set<MeaningId>,
  hops: [Hop],
  start: MeaningId,
  end: MeaningId,
  links: Links,
) {
  require seen.has(start) and every meaning in seen { has_neighbors_in(seen, meaning, links) }
  require leads(hops, start, end) and hops.all(hop => hop.is_recorded_in(links))
  claim seen.has(end)

  if hops.last() is some(last) {
    no_hop_leads_out(seen, hops[..hops.size - 1], start, last.from, links)
  }
}
