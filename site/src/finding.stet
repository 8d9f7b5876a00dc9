// All that the web has to say about a trail's first and last meanings.
import ./chain { Chain, doubt_remains, either_direction_allows_equal }
import ./contradictions { Audit, Contradiction, Standing, is_undisputed }
import ./relation { Possible }
import ./routes { Network, allowed_by }

pub type Finding {
  pub readonly trail: Chain,
  pub readonly standing: Standing,
  // The contradictions that the trail's links are part of.
  pub readonly disputes: List<Contradiction>,
  // Checked and undisputed routes that rule out more than the trail does.
  pub readonly other_routes: List<Chain>,
}
  claim every route in @other_routes { route.start == @trail.start and route.end == @trail.end }
  claim every route in @other_routes {
    @trail.possible.intersect(route.possible) != @trail.possible
  }
  claim (@standing == :disputed) == not @disputes.is_empty()
  claim @standing == :cleared or @other_routes.is_empty()

pub fn Finding.new(trail: Chain, network: Network, audit: Audit) -> Finding {
  claim result.trail == trail
  claim every route in result.other_routes { route.rests_on(network.links) and audit.clears(route) }

  claim every found: Contradiction {
    result.disputes.has(found)
      == (audit.contradictions.has(found) and any hop in trail.hops { found.involves(hop.link) })
  }

  claim result.disputes.is_empty() == is_undisputed(trail, audit.contradictions)
  claim (result.standing == :cleared) == audit.clears(trail)

  walked = trail.link_ids()
  disputes = audit.contradictions.filter(found => found.link_ids().any(id => walked.has(id)))

  // Anything at all would follow from a contradiction, so nothing is built on a trail that may be
  // in one.
  alone = Finding { trail, standing: audit.standing_along(trail), disputes, other_routes: [] }
  if not alone.is_cleared() { return alone }
  Finding { ..alone, other_routes: network.better_routes(trail, audit.uncleared()) }
}

pub fn Finding.is_cleared(self) -> Bool { @standing == :cleared }

pub fn Finding.possible(self) -> Possible {
  // So once equal is ruled out, at least one term is known to cover cases that the other doesn't.
  claim if result.has(:broader) and result.has(:narrower) { result.has(:equal) }

  proof either_direction_allows_equal(@trail.hops)
  prove every route in @other_routes {
    if route.possible.has(:broader) and route.possible.has(:narrower) { route.possible.has(:equal) }
  } by {
    either_direction_allows_equal(route.hops)
  }

  @trail.possible.intersect(allowed_by(@other_routes))
}

// The routes to cite for what's possible. The trail is left out if it adds nothing to the others.
pub fn Finding.grounds(self) -> List<Chain> {
  claim allowed_by(result) == @possible()
  claim if @other_routes.is_empty() or allowed_by(@other_routes) != @possible() {
    result == [@trail] + @other_routes
  } else {
    result == @other_routes
  }

  if not @other_routes.is_empty() and allowed_by(@other_routes) == @possible() {
    return @other_routes
  }

  [@trail] + @other_routes
}

// Several routes can't add up to equivalence either, unless one of them is equal all the way.
pub proof fn routes_never_add_up_to_equivalence(finding: Finding) {
  require finding.possible() == Possible.only(:equal)
  claim is_equal_throughout(finding.trail)
    or finding.other_routes.any(route => is_equal_throughout(route))

  doubt_remains(finding.trail.hops)
  prove every route in finding.other_routes {
    route.possible.has(:overlapping) or is_equal_throughout(route)
  } by {
    doubt_remains(route.hops)
  }
}

spec fn is_equal_throughout(route: Chain) -> Bool { route.hops.all(hop => hop.relation == :equal) }
