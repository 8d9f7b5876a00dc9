// What she can rely on when she signs a note.
part of note

// Whenever a note asserts anything, even just some shared cases, that follows from routes between
// its two terms whose every hop is recorded and checked, and is on neither side of any
// contradiction.
pub proof fn a_note_never_vouches_through_a_disputed_link(
  trail: Chain,
  network: Network,
  audit: Audit,
) {
  require trail.rests_on(network.links)
  claim if Finding(trail, network, audit) returns finding {
    if stance_on(finding) is not (:disputed | :unchecked) and finding.grounds() returns grounds {
      follows_from(stance_on(finding), grounds) and every route in grounds {
        route.start == trail.start
          and route.end == trail.end
          and route.rests_on(network.links)
          and audit.clears(route)
      }
    }
  }
}

// So wherever the search stopped, no chain rules out a link that such a note relies on.
pub proof fn a_note_never_vouches_through_an_impossible_loop(
  trail: Chain,
  network: Network,
  limits: Limits,
  finding: Finding,
) {
  require find_contradictions(network, limits: limits) returns _
  require Finding(trail, network, find_contradictions(network, limits: limits)) returns _
  require finding == Finding(trail, network, find_contradictions(network, limits: limits))
  require finding.grounds() returns _ and stance_on(finding) is not (:disputed | :unchecked)
  claim every route in finding.grounds() {
    every hop: Hop {
      if is_as_recorded(hop, network.links) and route.goes_by(hop.link) {
        is_unrebutted(hop, network.links)
      }
    }
  }
}

// Whether a note that takes this stance would be true of two meanings that are really so related.
spec fn is_true_of(stance: Stance, truth: Relation) -> Bool {
  match stance {
    :established(relation) => truth == relation
    :different(excess, shares_cases) => truth != :equal
      and (excess == :last or truth != :narrower)
      and (excess == :first or truth != :broader)
      and (not shares_cases or truth != :distinct)
    :related => truth != :distinct
    :unknown | :disputed | :unchecked => true
  }
}

// Being true in that sense bears out each thing that "are not equivalent" goes on to say of cases.
pub proof fn a_stated_difference_is_real(
  excess: Excess,
  shares_cases: Bool,
  first: Set<Int>,
  last: Set<Int>,
) {
  require share_a_case(first, first) and share_a_case(last, last)
  require is_true_of(:different(excess, shares_cases), true_relation(first, last))
  claim if excess is :first | :each {
    any case in first { not last.has(case) }
  }

  claim if excess is :last | :each {
    any case in last { not first.has(case) }
  }

  claim if shares_cases {
    any case in first { last.has(case) }
  }
}

spec fn follows_from(stance: Stance, routes: [Chain]) -> Bool {
  every truth: Relation {
    is_true_of(stance, truth) or any route in routes { not route.possible.has(truth) }
  }
}

// If just the links that a note cites are true, whatever else in the web is wrong, then so is what
// the note asserts.
pub proof fn a_note_is_as_true_as_its_sources(finding: Finding, links: Links, world: World) {
  require finding.trail.rests_on(links) and covers_something(world, finding.trail.start)
  require every route in finding.other_routes { route.rests_on(links) }
  require finding.grounds() returns _ and cited_links(finding) returns _
  require every id in cited_links(finding) {
    links.get(id) is some(link) and is_true(world, link.from, link.relation, link.to)
  }

  claim world.has(finding.trail.end)
  claim is_true_of(
    stance_on(finding),
    true_relation(world[finding.trail.start], world[finding.trail.end]),
  )

  prove every route in finding.grounds() {
    world.has(route.end) and route.possible.has(true_relation(world[route.start], world[route.end]))
  } by {
    the_listed_links_are_enough(route, links, world)
  }
}

// Given just the links in force, a note cites no link that's aside, on either side of a dispute or
// in any route that it relies on.
pub proof fn a_note_rests_on_no_link_that_is_aside(
  web: Web,
  network: Network,
  trail: Chain,
  finding: Finding,
) {
  require web.links_in_force() returns _ and network.links == web.links_in_force()
  require trail.rests_on(network.links) and find_contradictions(network) returns _
  require Finding(trail, network, find_contradictions(network)) returns _
  require finding == Finding(trail, network, find_contradictions(network))
  require finding.grounds() returns _ and cited_links(finding) returns _
  claim every id in cited_links(finding) { web.links.get(id) is some(link) and link.reason is none }

  prove every route in finding.grounds() { route.rests_on(network.links) }
  prove every found in finding.disputes {
    network.links.has(found.link) and found.against.rests_on(network.links)
  }

  prove every id: LinkId {
    if is_called_for(id, finding.grounds(), finding.disputes) { network.links.has(id) }
  }
}
