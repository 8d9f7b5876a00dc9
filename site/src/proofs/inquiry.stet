// Why a chain that allows distinct can be dropped once it leaves the meanings that share a case.
part of inquiry

// Whether the hop leads to a place that has been seen, or to one that shows no case in common.
spec fn is_covered(seen: Set<Place>, from: Place, hop: Hop) -> Bool {
  from.after(hop).possible.has(:distinct) or seen.has(from.after(hop))
}

spec fn is_spread(seen: Set<Place>, place: Place, links: Links) -> Bool {
  every hop: Hop {
    if hop.from == place.meaning and hop.is_recorded_in(links) { is_covered(seen, place, hop) }
  }
}

// This goes round the loop backward. `from_behind` is what its other side allows after `count`
// hops, and the two sides disagree there just as they do at every earlier stop.
proof fn one_side_shares_a_case(
  seen: Set<Place>,
  links: Links,
  chain: Chain,
  count: Int,
  from_behind: Possible,
  earlier: Int,
) {
  require every place in seen { is_spread(seen, place, links) }
  require chain.rests_on(links) and 0 <= earlier <= count <= chain.hops.size
  require every relation: Relation {
    not (from_behind.has(relation) and place_after(chain, count).possible.has(relation))
  }

  require from_behind.has(:distinct)
    or seen.has(Place { meaning: place_after(chain, count).meaning, possible: from_behind })
  claim stays_among(seen, place_after(chain, earlier))

  if count > earlier {
    hops_join(chain.hops, chain.start, chain.end)
    hop = chain.hops[count - 1]
    back = Hop { link: hop.link, from: hop.to, relation: hop.relation.reversed(), to: hop.from }
    prove place_after(chain, count) == place_after(chain, count - 1).after(hop)
    prove back.is_recorded_in(links)
    prove from_behind.has(:distinct)
      or is_covered(seen, Place { meaning: hop.to, possible: from_behind }, back)
    one_side_shares_a_case(seen, links, chain, count - 1, from_behind.then(back.relation), earlier)
  }
}

proof fn the_rest_are_astray(seen: Set<Place>, doubted: Hop, links: Links) {
  require every place in seen { is_spread(seen, place, links) }
  require seen.has(Place { meaning: doubted.to, possible: Possible.only(doubted.relation) })
  claim every place: Place { stays_among(seen, place) or is_astray(place, doubted, links) }

  prove every chain: Chain {
    if ends_at_odds(chain, doubted, links) {
      every count in 0..=chain.hops.size { stays_among(seen, place_after(chain, count)) }
    }
  } by {
    if ends_at_odds(chain, doubted, links) {
      prove every count in 0..=chain.hops.size { stays_among(seen, place_after(chain, count)) } by {
        one_side_shares_a_case(
          seen,
          links,
          chain,
          chain.hops.size,
          Possible.only(doubted.relation),
          count,
        )
      }
    }
  }
}

spec fn stays_among(seen: Set<Place>, place: Place) -> Bool {
  not place.possible.has(:distinct) or any other in seen { other.meaning == place.meaning }
}
