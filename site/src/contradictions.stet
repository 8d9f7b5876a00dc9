// Finding the links that can't all be true.
import ./budget { Budget, Limits, OutOfSteps }
import ./chain { Chain }
import ./inquiry { is_unrebutted }
import ./link { Hop, LinkId, Links }
import ./rebuttal { quick_rebuttal, rebuttal }
import ./routes { Network }
import ./survey { one_survey_finds_a_way }

// A link, and a chain of other links between the same two meanings that rules out what it says.
pub type Contradiction { pub readonly link: LinkId, pub readonly against: Chain }

// Whether the link is on either side.
pub spec fn Contradiction.involves(self, id: LinkId) -> Bool { @link == id or @against.goes_by(id) }

pub spec fn is_disputed(id: LinkId, contradictions: [Contradiction]) -> Bool {
  any found in contradictions { found.involves(id) }
}

pub spec fn is_undisputed(route: Chain, contradictions: [Contradiction]) -> Bool {
  every hop in route.hops { not is_disputed(hop.link, contradictions) }
}

pub fn Contradiction.link_ids(self) -> List<LinkId> {
  claim every id: LinkId { result.has(id) == @involves(id) }

  [@link] + @against.link_ids()
}

spec fn is_real(found: Contradiction, links: Links) -> Bool {
  link = links.get(found.link) else return false
  found.against.rests_on(links)
    and found.against.never_doubles_back()
    and not found.against.goes_by(found.link)
    and found.against.start == link.from
    and found.against.end == link.to
    and not found.against.possible.has(link.relation)
}

// Whether anything may be vouched for through a link, or through a chain. An unchecked link is one
// that the search stopped short of, which may be in an impossible loop for all that's known.
pub table Standing | tone: Literal {
  cleared          | "success"
  disputed         | "danger"
  unchecked        | "warning"
}

// What the search has made of a web's links.
pub type Audit {
  pub readonly contradictions: List<Contradiction>,
  disputed: Set<LinkId>,
  pub readonly unchecked: Set<LinkId>,
}
  claim every id: LinkId { @disputed.has(id) == is_disputed(id, @contradictions) }

// Whether the search has passed every link of the route.
pub spec fn Audit.clears(self, route: Chain) -> Bool {
  is_undisputed(route, @contradictions) and every hop in route.hops { not @unchecked.has(hop.link) }
}

pub fn Audit.standing_of(self, id: LinkId) -> Standing {
  claim (result == :disputed) == is_disputed(id, @contradictions)
  claim (result == :cleared) == not (is_disputed(id, @contradictions) or @unchecked.has(id))

  if @disputed.has(id) { :disputed } else if @unchecked.has(id) { :unchecked } else { :cleared }
}

// A chain stands as its worst link does, and a dispute is worse than an unchecked link.
pub fn Audit.standing_along(self, chain: Chain) -> Standing {
  claim (result == :disputed) == not is_undisputed(chain, @contradictions)
  claim (result == :cleared) == @clears(chain)

  if chain.hops.any(hop => @disputed.has(hop.link)) { return :disputed }
  if chain.hops.any(hop => @unchecked.has(hop.link)) { :unchecked } else { :cleared }
}

// The links that nothing may be vouched for through.
pub fn Audit.uncleared(self) -> Set<LinkId> {
  claim every id: LinkId {
    result.has(id) == (is_disputed(id, @contradictions) or @unchecked.has(id))
  }

  Set.of(@disputed.keys() + @unchecked.keys())
}

// Every link in an impossible loop is contradicted by the rest of it. A loop is reported once, from
// the side of the newest link that finds it.
pub fn find_contradictions(network: Network, limits: Limits = Limits {}) -> Audit {
  claim every found in result.contradictions { is_real(found, network.links) }
  claim every hop: Hop {
    if is_as_recorded(hop, network.links) {
      is_disputed(hop.link, result.contradictions)
        or result.unchecked.has(hop.link)
        or is_unrebutted(hop, network.links)
    }
  }

  var quick = Budget(limits.quick), full = Budget(limits.full)
  suspects = suspects_in(network, edit quick)
  var contradictions = shortest_loops(network, suspects, edit quick)

  // One loop can hide another from the quick search, so the suspects that are left get a full one.
  var disputed = disputed_links(contradictions), unchecked = Set<LinkId>()
  for at, suspect in suspects {
    invariant every id: LinkId { disputed.has(id) == is_disputed(id, contradictions) }
    invariant every hop in suspects[..at] {
      disputed.has(hop.link) or unchecked.has(hop.link) or is_unrebutted(hop, network.links)
    }

    if disputed.has(suspect.link) { continue }
    found = rebuttal(network, suspect, edit full) catch OutOfSteps(_) {
      unchecked.add(suspect.link)
      continue
    }

    against = found else continue
    contradictions.push(Contradiction { link: suspect.link, against })
    disputed = disputed_links(contradictions)
  }

  Audit { contradictions, disputed, unchecked }
}

// Whether the hop follows its link in the direction that she recorded it.
pub spec fn is_as_recorded(hop: Hop, links: Links) -> Bool {
  link = links.get(hop.link) else return false
  link.from == hop.from and link.relation == hop.relation and link.to == hop.to
}

// The links that might be in an impossible loop, newest first.
fn suspects_in(network: Network, edit budget: Budget) -> List<Hop> {
  claim every hop in result { is_as_recorded(hop, network.links) }
  claim every hop: Hop {
    if is_as_recorded(hop, network.links) { result.has(hop) or is_unrebutted(hop, network.links) }
  }

  newest_first = network.links.map((id, link) => link.as_hop(id)).reversed()
  var suspects = List<Hop>()
  for at, hop in newest_first {
    invariant every done in newest_first[..at] {
      suspects.has(done) or is_unrebutted(done, network.links)
    }

    is_suspect = one_survey_finds_a_way(network, hop, edit budget) catch OutOfSteps(_) { true }
    if is_suspect { suspects.push(hop) }
  }

  suspects
}

fn shortest_loops(network: Network, suspects: [Hop], edit budget: Budget) -> List<Contradiction> {
  proved require every hop in suspects { is_as_recorded(hop, network.links) }
  claim every found in result { is_real(found, network.links) }

  var contradictions = List<Contradiction>(), loops = Set<List<Int>>()
  for suspect in suspects {
    found = quick_rebuttal(network, suspect, edit budget) catch OutOfSteps(_) { break }
    against = found else continue
    contradiction = Contradiction { link: suspect.link, against }
    members = contradiction.link_ids().map(member => Int(member)).sorted()
    if not loops.has(members) { contradictions.push(contradiction) }
    loops.add(members)
  }

  contradictions
}

pub fn disputed_links(contradictions: [Contradiction]) -> Set<LinkId> {
  claim every id: LinkId { result.has(id) == is_disputed(id, contradictions) }

  Set.of(contradictions.flat_map(contradiction => contradiction.link_ids()))
}
