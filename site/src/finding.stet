// All that the web has to say about a trail's first and last meanings.
import ./chain { Chain, doubt_remains, either_direction_allows_equal }
import ./contradictions { Contradiction, disputed_links, is_undisputed }
import ./relation { Possible }
import ./routes { Network, allowed_by }

pub type Finding {
  pub readonly trail: Chain,
  // The contradictions that the trail's links are part of.
  pub readonly disputes: List<Contradiction>,
  // Undisputed routes that rule out more than the trail does.
  pub readonly other_routes: List<Chain>,
}
  claim every route in @other_routes { route.start == @trail.start and route.end == @trail.end }
  claim every route in @other_routes {
    @trail.possible.intersect(route.possible) != @trail.possible
  }
  claim @disputes.is_empty() or @other_routes.is_empty()

pub fn Finding.new(trail: Chain, network: Network, contradictions: [Contradiction]) -> Finding {
  claim result.trail == trail
  claim every route in result.other_routes {
    route.rests_on(network.links) and is_undisputed(route, contradictions)
  }

  claim every found: Contradiction {
    result.disputes.has(found)
      == (contradictions.has(found) and any hop in trail.hops { found.involves(hop.link) })
  }

  claim result.disputes.is_empty() == is_undisputed(trail, contradictions)

  walked = trail.link_ids()
  disputes = contradictions.filter(found => found.link_ids().any(id => walked.has(id)))

  // Anything at all would follow from a contradiction, so nothing is built on a disputed trail.
  if not disputes.is_empty() { return Finding { trail, disputes, other_routes: [] } }
  Finding {
    trail,
    disputes,
    other_routes: network.better_routes(trail, disputed_links(contradictions)),
  }
}

pub fn Finding.possible(self) -> Possible {
  // So once equal is ruled out, at least one term is known to cover cases that the other doesn't.
  claim if result.has(:broader) and result.has(:narrower) { result.has(:equal) }

  proof either_direction_allows_equal(@trail.hops)
  prove every route in @other_routes {
    if route.possible.has(:broader) and route.possible.has(:narrower) { route.possible.has(:equal) }
  } by {
    either_direction_allows_equal(route.hops)
  }

  @trail.possible.intersect(allowed_by(@other_routes))
}

// The routes to cite for what's possible. The trail is left out if it adds nothing to the others.
pub fn Finding.grounds(self) -> List<Chain> {
  claim allowed_by(result) == @possible()
  claim if @other_routes.is_empty() or allowed_by(@other_routes) != @possible() {
    result == [@trail] + @other_routes
  } else {
    result == @other_routes
  }

  if not @other_routes.is_empty() and allowed_by(@other_routes) == @possible() {
    return @other_routes
  }

  [@trail] + @other_routes
}

// Several routes can't add up to equivalence either, unless one of them is equal all the way.
pub proof fn routes_never_add_up_to_equivalence(finding: Finding) {
  require finding.possible() == Possible.only(:equal)
  claim is_equal_throughout(finding.trail)
    or finding.other_routes.any(route => is_equal_throughout(route))

  doubt_remains(finding.trail.hops)
  prove every route in finding.other_routes {
    route.possible.has(:overlapping) or is_equal_throughout(route)
  } by {
    doubt_remains(route.hops)
  }
}

spec fn is_equal_throughout(route: Chain) -> Bool { route.hops.all(hop => hop.relation == :equal) }
