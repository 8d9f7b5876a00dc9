// Finding the links that can't all be true.
import ./chain { Chain }
import ./link { LinkId, Links }
import ./routes { Network }

// A link, and a chain of other links between the same two meanings that rules out what it says.
pub type Contradiction { pub readonly link: LinkId, pub readonly against: Chain }

// Whether the link is on either side.
pub spec fn Contradiction.involves(self, id: LinkId) -> Bool { @link == id or @against.goes_by(id) }

pub spec fn is_disputed(id: LinkId, contradictions: [Contradiction]) -> Bool {
  any found in contradictions { found.involves(id) }
}

pub spec fn is_undisputed(route: Chain, contradictions: [Contradiction]) -> Bool {
  every hop in route.hops { not is_disputed(hop.link, contradictions) }
}

pub fn Contradiction.link_ids(self) -> List<LinkId> {
  claim every id: LinkId { result.has(id) == @involves(id) }

  [@link] + @against.link_ids()
}

spec fn is_real(found: Contradiction, links: Links) -> Bool {
  link = links.get(found.link) else return false
  found.against.rests_on(links)
    and found.against.start == link.from
    and found.against.end == link.to
    and not found.against.possible.has(link.relation)
}

// One impossible loop can hide another from the search, so the links that aren't yet disputed are
// searched again until they agree.
pub fn find_contradictions(network: Network) -> List<Contradiction> {
  claim every found in result { is_real(found, network.links) }

  var contradictions = List<Contradiction>()
  loop {
    more = shortest_loops(network, disputed_links(contradictions))
    if more.is_empty() { return contradictions }
    contradictions.append(more)
  }
}

// Every link in an impossible loop is contradicted by the rest of it. The loop is reported once,
// from the side of the newest link that finds it.
fn shortest_loops(network: Network, take avoided: Set<LinkId>) -> List<Contradiction> {
  claim every found in result { is_real(found, network.links) }

  var contradictions = List<Contradiction>(), loops = Set<List<Int>>()
  for id in reverse network.links.keys() {
    if avoided.has(id) { continue }
    link = network.links[id]
    avoided.add(id)
    routes = network.routes(link.from, link.to, avoided)
    avoided.swap_remove(id)

    against = routes.first_where(route => not route.possible.has(link.relation)) else continue
    contradiction = Contradiction { link: id, against }
    members = contradiction.link_ids().map(member => Int(member)).sorted()
    if not loops.has(members) { contradictions.push(contradiction) }
    loops.add(members)
  }

  contradictions
}

pub fn disputed_links(contradictions: [Contradiction]) -> Set<LinkId> {
  claim every id: LinkId { result.has(id) == is_disputed(id, contradictions) }

  Set.of(contradictions.flat_map(contradiction => contradiction.link_ids()))
}
