// Why the full search for a rebuttal misses none.
part of rebuttal

// Whether no rebuttal goes on from `so_far` by this hop.
spec fn is_dead_end(so_far: Chain, hop: Hop, doubted: Hop, links: Links) -> Bool {
  every chain: Chain {
    if chain.begins_with(so_far) and rebuts(chain, doubted, links) {
      chain.hops.get(so_far.hops.size) != hop
    }
  }
}

proof fn only_dead_ends_are_left(so_far: Chain, doubted: Hop, links: Links) {
  require so_far.end != doubted.to or so_far.possible.has(doubted.relation)
  require every hop: Hop {
    if hop.from == so_far.end and hop.is_recorded_in(links) {
      is_dead_end(so_far, hop, doubted, links)
    }
  }

  claim is_hopeless(so_far, doubted, links)

  hops_join(so_far.hops, so_far.start, so_far.end)
  prove every chain: Chain {
    if chain.begins_with(so_far) { not rebuts(chain, doubted, links) }
  } by {
    hops_join(chain.hops, chain.start, chain.end)
  }
}
