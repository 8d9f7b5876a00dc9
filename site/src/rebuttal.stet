// Searching for a chain that rules a link out, without missing one.
//
// `routes` keeps one way to each meaning for each conclusion. Where contradictions are tangled,
// that way may use up a meaning that the rest of the loop needs, when another would have left it
// free. This search tries the other ways, but only those that might still lead somewhere.
import ./chain { Chain, hops_join }
import ./link { Hop, Links, MeaningId }
import ./relation { Possible }
import ./routes { Network }
import ./sharing { Place, is_astray, meanings_sharing_a_case, place_after }

part proofs/rebuttal

// Whether the chain leaves from where the doubted hop does, by other recorded links.
pub spec fn sets_out(chain: Chain, doubted: Hop, links: Links) -> Bool {
  chain.start == doubted.from
    and chain.rests_on(links)
    and chain.never_doubles_back()
    and not chain.goes_by(doubted.link)
}

// Whether the chain and the doubted hop make an impossible loop.
pub spec fn rebuts(chain: Chain, doubted: Hop, links: Links) -> Bool {
  sets_out(chain, doubted, links)
    and chain.end == doubted.to
    and not chain.possible.has(doubted.relation)
}

pub spec fn is_hopeless(so_far: Chain, doubted: Hop, links: Links) -> Bool {
  every chain: Chain {
    not (chain.begins_with(so_far) and rebuts(chain, doubted, links))
  }
}

// A chain that begins with `so_far` and rules out what the hop says, if the quick search finds one.
pub fn quick_rebuttal(network: Network, so_far: Chain, doubted: Hop) -> Chain? {
  proved require sets_out(so_far, doubted, network.links)
  claim if result is some(found) { rebuts(found, doubted, network.links) }

  routes = network.routes_beyond(so_far, doubted.to, Set.of([doubted.link]))
  routes.first_where(route => not route.possible.has(doubted.relation))
}

// The same, if there's one at all.
pub fn rebuttal(network: Network, so_far: Chain, doubted: Hop) -> Chain? {
  proved require sets_out(so_far, doubted, network.links)
  claim if result is some(found) { rebuts(found, doubted, network.links) }
  claim if result is none { is_hopeless(so_far, doubted, network.links) }

  if not might_rebut(network, so_far, doubted) { return none }
  if so_far.end == doubted.to and not so_far.possible.has(doubted.relation) { return so_far }
  if quick_rebuttal(network, so_far, doubted) is some(found) { return found }

  hops = network.hops_from(so_far.end)
  for at, hop in hops {
    invariant every tried in hops[..at] { is_dead_end(so_far, tried, doubted, network.links) }

    if hop.link == doubted.link or so_far.visits(hop.to) { continue }
    if rebuttal(network, (copy so_far).then(hop), doubted) is some(found) { return found }
  }

  proof only_dead_ends_are_left(so_far, doubted, network.links)
  none
}

// The places that have been reached, each with the meanings that every way there has visited.
type Visited = Map<Place, List<MeaningId>>

type Survey { visited: Visited, queue: Deque<Place> }

// This is false only if there's no rebuttal that begins with `so_far`. It follows all the ways at
// once, and refuses a hop only if every one of them has already visited where that leads.
pub fn might_rebut(network: Network, so_far: Chain, doubted: Hop) -> Bool {
  claim result or is_hopeless(so_far, doubted, network.links)

  sharing = meanings_sharing_a_case(network, doubted)
  var survey = Survey { visited: Map(), queue: Deque() }
  survey.arrive(Place { meaning: so_far.end, possible: so_far.possible }, so_far.stops())
  while survey.queue.pop_front() is some(place) {
    invariant every other: Place {
      survey.is_waiting(other) or is_explored(survey.visited, other, doubted, network.links)
    }

    if place.meaning == doubted.to {
      if not place.possible.has(doubted.relation) { return true }
      continue
    }

    visited = copy survey.visited[place]
    hops = network.hops_from(place.meaning)
    spec before = survey
    for at, hop in hops {
      invariant survey.builds_on(before)
      invariant every done in hops[..at] {
        is_followed(survey.visited, place, visited, done, doubted, network.links)
      }

      if visited.has(hop.to) { continue }
      onward = place.after(hop)
      if onward.possible.has(:distinct) and not sharing.has(hop.to) { continue }
      if onward.possible != Possible.anything() { survey.arrive(onward, visited) }
    }

    proof exploring_lasts(survey, before, so_far, doubted, network.links)
  }

  proof a_finished_survey_misses_nothing(survey.visited, so_far, doubted, network.links)
  false
}

// A place is looked at again whenever a way to it does without a meaning that the others needed.
fn Survey.arrive(edit self, place: Place, earlier: [MeaningId]) {
  claim has_reached(@visited, place, earlier) and @builds_on(old self)

  if edit @visited.get(place) is some(known) {
    if known.all(stop => stop == place.meaning or earlier.has(stop)) { return }
    known.retain(stop => stop == place.meaning or earlier.has(stop))
  } else {
    @visited[place] = earlier + [place.meaning]
  }

  @queue.push_back(place)
}
