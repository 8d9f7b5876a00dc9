// Finding the links that can't all be true.
import ./chain { Chain }
import ./link { Hop, LinkId, Links }
import ./rebuttal { might_rebut, quick_rebuttal, rebuts, rebuttal }
import ./routes { Network }
import ./sharing { Inquiry }

// A link, and a chain of other links between the same two meanings that rules out what it says.
pub type Contradiction { pub readonly link: LinkId, pub readonly against: Chain }

// Whether the link is on either side.
pub spec fn Contradiction.involves(self, id: LinkId) -> Bool { @link == id or @against.goes_by(id) }

pub spec fn is_disputed(id: LinkId, contradictions: [Contradiction]) -> Bool {
  any found in contradictions { found.involves(id) }
}

pub spec fn is_undisputed(route: Chain, contradictions: [Contradiction]) -> Bool {
  every hop in route.hops { not is_disputed(hop.link, contradictions) }
}

pub fn Contradiction.link_ids(self) -> List<LinkId> {
  claim every id: LinkId { result.has(id) == @involves(id) }

  [@link] + @against.link_ids()
}

spec fn is_real(found: Contradiction, links: Links) -> Bool {
  link = links.get(found.link) else return false
  found.against.rests_on(links)
    and found.against.never_doubles_back()
    and not found.against.goes_by(found.link)
    and found.against.start == link.from
    and found.against.end == link.to
    and not found.against.possible.has(link.relation)
}

// Every link in an impossible loop is contradicted by the rest of it. A loop is reported once, from
// the side of the newest link that finds it.
pub fn find_contradictions(network: Network) -> List<Contradiction> {
  claim every found in result { is_real(found, network.links) }
  claim every hop: Hop {
    if is_as_recorded(hop, network.links) {
      is_disputed(hop.link, result) or is_unrebutted(hop, network.links)
    }
  }

  suspects = suspects_in(network)
  var contradictions = shortest_loops(network, suspects)

  // One loop can hide another from the quick search, so the suspects that are left get a full one.
  var disputed = disputed_links(contradictions)
  for at, suspect in suspects {
    invariant every id: LinkId { disputed.has(id) == is_disputed(id, contradictions) }
    invariant every hop in suspects[..at] {
      disputed.has(hop.link) or is_unrebutted(hop, network.links)
    }

    if disputed.has(suspect.link) { continue }
    against = rebuttal(network, Chain(suspect.from), Inquiry(network, suspect)) else continue
    contradictions.push(Contradiction { link: suspect.link, against })
    disputed = disputed_links(contradictions)
  }

  contradictions
}

// Whether the hop follows its link in the direction that she recorded it.
spec fn is_as_recorded(hop: Hop, links: Links) -> Bool {
  link = links.get(hop.link) else return false
  link.from == hop.from and link.relation == hop.relation and link.to == hop.to
}

spec fn is_unrebutted(hop: Hop, links: Links) -> Bool {
  every chain: Chain { not rebuts(chain, hop, links) }
}

// The links that might be in an impossible loop, newest first.
fn suspects_in(network: Network) -> List<Hop> {
  claim every hop in result { is_as_recorded(hop, network.links) }
  claim every hop: Hop {
    if is_as_recorded(hop, network.links) { result.has(hop) or is_unrebutted(hop, network.links) }
  }

  hops = network.links.map((id, link) => Hop {
    link: id,
    from: link.from,
    relation: link.relation,
    to: link.to,
  })

  hops.reversed().filter(hop => might_rebut(network, Chain(hop.from), Inquiry(network, hop), [], 0))
}

fn shortest_loops(network: Network, suspects: [Hop]) -> List<Contradiction> {
  proved require every hop in suspects { is_as_recorded(hop, network.links) }
  claim every found in result { is_real(found, network.links) }

  var contradictions = List<Contradiction>(), loops = Set<List<Int>>()
  for suspect in suspects {
    against = quick_rebuttal(network, Chain(suspect.from), Inquiry(network, suspect)) else continue
    contradiction = Contradiction { link: suspect.link, against }
    members = contradiction.link_ids().map(member => Int(member)).sorted()
    if not loops.has(members) { contradictions.push(contradiction) }
    loops.add(members)
  }

  contradictions
}

pub fn disputed_links(contradictions: [Contradiction]) -> Set<LinkId> {
  claim every id: LinkId { result.has(id) == is_disputed(id, contradictions) }

  Set.of(contradictions.flat_map(contradiction => contradiction.link_ids()))
}
