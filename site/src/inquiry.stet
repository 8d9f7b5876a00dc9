// What every search for an impossible loop starts from: the link that's doubted, what would rebut
// it, and the neighborhood in which that's worth looking for.
//
// A loop is only impossible if, at each of its meanings, at least one of its two sides shows a case
// in common with where it began. So a chain that allows distinct need only be followed through the
// meanings for which the doubted link's side shows that, and those are usually few.
import ./budget { Budget }
import ./chain { Chain, conclusion, hops_join, stop_after }
import ./link { Hop, Links, MeaningId }
import ./relation { Possible, Relation }
import ./routes { Network }

part proofs/inquiry

// Whether the chain leaves from where the doubted hop does, by other recorded links.
pub spec fn sets_out(chain: Chain, doubted: Hop, links: Links) -> Bool {
  chain.start == doubted.from
    and chain.rests_on(links)
    and chain.never_doubles_back()
    and not chain.goes_by(doubted.link)
}

// Whether the chain and the doubted hop make an impossible loop.
pub spec fn rebuts(chain: Chain, doubted: Hop, links: Links) -> Bool {
  sets_out(chain, doubted, links)
    and chain.end == doubted.to
    and not chain.possible.has(doubted.relation)
}

pub spec fn is_unrebutted(doubted: Hop, links: Links) -> Bool {
  every chain: Chain { not rebuts(chain, doubted, links) }
}

// Whether no rebuttal begins with `so_far`.
pub spec fn is_hopeless(so_far: Chain, doubted: Hop, links: Links) -> Bool {
  every chain: Chain {
    not (chain.begins_with(so_far) and rebuts(chain, doubted, links))
  }
}

// Where a chain has got to, and what it allows there.
pub data Place { meaning: MeaningId, possible: Possible }

pub fn Place.after(self, hop: Hop) -> Place {
  Place { meaning: hop.to, possible: @possible.then(hop.relation) }
}

pub spec fn place_after(chain: Chain, count: Int) -> Place {
  Place {
    meaning: stop_after(chain.hops, chain.start, count),
    possible: conclusion(chain.hops[..count]),
  }
}

// This asks less than `rebuts`. The chain may start anywhere, double back or use the doubted link.
spec fn ends_at_odds(chain: Chain, doubted: Hop, links: Links) -> Bool {
  chain.rests_on(links) and chain.end == doubted.to and not chain.possible.has(doubted.relation)
}

// Whether no chain that ends at odds with the doubted hop passes through this place.
pub spec fn is_astray(place: Place, doubted: Hop, links: Links) -> Bool {
  every chain: Chain {
    if ends_at_odds(chain, doubted, links) {
      every count in 0..=chain.hops.size { place_after(chain, count) != place }
    }
  }
}

// A link that's doubted, with the meanings that share a case with its first if it's believed.
pub type Inquiry { pub readonly doubted: Hop, sharing: Set<MeaningId> }

// Whether a chain that has got to this place might still go on to rule the link out.
pub fn Inquiry.is_worth_following(self, place: Place) -> Bool {
  place.possible != Possible.anything()
    and (not place.possible.has(:distinct) or @sharing.has(place.meaning))
}

pub spec fn Inquiry.misses_nothing(self, links: Links) -> Bool {
  every place: Place {
    @is_worth_following(place)
      or place.possible == Possible.anything()
      or is_astray(place, @doubted, links)
  }
}

pub fn Inquiry.new(network: Network, doubted: Hop, edit budget: Budget) -> Inquiry {
  claim if succeeds {
    result.doubted == doubted and result.misses_nothing(network.links)
  }

  first = Place { meaning: doubted.to, possible: Possible.only(doubted.relation) }
  var places: List<Place> = [first], seen = Set.of([first]), next = 0
  while next < places.size {
    invariant seen.has(first) and every other: Place { seen.has(other) == places.has(other) }
    invariant every at in 0..next { is_spread(seen, places[at], network.links) }

    place = copy places[next]
    hops = network.hops_from(place.meaning)
    budget.spend(hops.size)
    spec (earlier, seen_earlier) = (places, seen)
    for at, hop in hops {
      invariant every other: Place { seen.has(other) == places.has(other) }
      invariant places.size >= earlier.size and places[..earlier.size] == earlier
      invariant every other in seen_earlier { seen.has(other) }
      invariant every done in hops[..at] { is_covered(seen, place, done) }

      onward = place.after(hop)
      if onward.possible.has(:distinct) or seen.has(onward) { continue }
      seen.add(onward)
      places.push(onward)
    }

    next += 1
  }

  proof the_rest_are_astray(seen, doubted, network.links)
  Inquiry { doubted, sharing: Set.of(places.map(place => place.meaning)) }
}
