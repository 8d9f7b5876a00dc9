// All that the web has to say about a trail's first and last meanings.
import ./chain { Chain }
import ./contradictions { Contradiction, disputed_links }
import ./relation { Possible }
import ./routes { Network, allowed_by }

pub type Finding {
  pub readonly trail: Chain,
  // The contradictions that the trail's links are part of.
  pub readonly disputes: List<Contradiction>,
  // Undisputed routes that rule out more than the trail does.
  pub readonly other_routes: List<Chain>,
}
  claim every route in @other_routes { route.start == @trail.start and route.end == @trail.end }

pub fn Finding.new(trail: Chain, network: Network, contradictions: [Contradiction]) -> Finding {
  claim every route in result.other_routes { route.rests_on(network.links) }

  walked = trail.link_ids()
  disputes = contradictions.filter(found => found.link_ids().any(id => walked.has(id)))

  // Anything at all would follow from a contradiction, so nothing is built on a disputed trail.
  if not disputes.is_empty() { return Finding { trail, disputes, other_routes: [] } }
  Finding {
    trail,
    disputes,
    other_routes: network.better_routes(trail, disputed_links(contradictions)),
  }
}

pub fn Finding.possible(self) -> Possible { @trail.possible.intersect(allowed_by(@other_routes)) }

// The routes to cite for what's possible. The trail is left out if it adds nothing to the others.
pub fn Finding.grounds(self) -> List<Chain> {
  claim allowed_by(result) == @possible()

  if not @other_routes.is_empty() and allowed_by(@other_routes) == @possible() {
    return @other_routes
  }

  [@trail] + @other_routes
}
