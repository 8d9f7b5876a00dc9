// Searching for a chain that rules a link out, without missing one.
//
// The quick search keeps one way to each meaning for each conclusion. Where contradictions are
// tangled, that way may use up a meaning that the rest of the loop needs, when another would have
// left it free. The full search tries the other ways, but only those that might lead somewhere.
// That can still be too many, so each search fails once it has spent its budget.
import ./budget { Budget }
import ./chain { Chain, hops_join }
import ./link { Hop, Links, MeaningId }
import ./relation { Possible }
import ./routes { Network }
import ./sharing { Inquiry, Place, is_astray, place_after }

part proofs/rebuttal

// Each split may double the number of surveys.
const most_splits = 8

// Whether the chain leaves from where the doubted hop does, by other recorded links.
pub spec fn sets_out(chain: Chain, doubted: Hop, links: Links) -> Bool {
  chain.start == doubted.from
    and chain.rests_on(links)
    and chain.never_doubles_back()
    and not chain.goes_by(doubted.link)
}

// Whether the chain and the doubted hop make an impossible loop.
pub spec fn rebuts(chain: Chain, doubted: Hop, links: Links) -> Bool {
  sets_out(chain, doubted, links)
    and chain.end == doubted.to
    and not chain.possible.has(doubted.relation)
}

pub spec fn is_unrebutted(doubted: Hop, links: Links) -> Bool {
  every chain: Chain { not rebuts(chain, doubted, links) }
}

// This is false only if nothing rules out what the hop says.
pub fn is_suspect(network: Network, doubted: Hop, edit budget: Budget) -> Bool {
  claim if succeeds and not result { is_unrebutted(doubted, network.links) }

  inquiry = Inquiry(network, doubted, edit budget)
  way_to_rebut(network, Chain(doubted.from), inquiry, [], edit budget) is not none
}

// A chain that rules out what the hop says, if the quick search finds one.
pub fn quick_rebuttal(network: Network, doubted: Hop, edit budget: Budget) -> Chain? {
  claim if succeeds and result is some(found) { rebuts(found, doubted, network.links) }

  inquiry = Inquiry(network, doubted, edit budget)
  search_quickly(network, Chain(doubted.from), inquiry, edit budget)
}

// The same, if there's one at all.
pub fn rebuttal(network: Network, doubted: Hop, edit budget: Budget) -> Chain? {
  claim if succeeds and result is some(found) { rebuts(found, doubted, network.links) }
  claim if succeeds and result is none { is_unrebutted(doubted, network.links) }

  inquiry = Inquiry(network, doubted, edit budget)
  search_fully(network, Chain(doubted.from), inquiry, edit budget)
}

spec fn is_hopeless(so_far: Chain, doubted: Hop, links: Links) -> Bool {
  every chain: Chain {
    not (chain.begins_with(so_far) and rebuts(chain, doubted, links))
  }
}

// Whether every rebuttal that begins with `so_far` passes through one of the places.
spec fn is_cut_off(so_far: Chain, places: [Place], doubted: Hop, links: Links) -> Bool {
  every chain: Chain {
    if chain.begins_with(so_far) and rebuts(chain, doubted, links) { not keeps_off(chain, places) }
  }
}

// The two searches look for a rebuttal that begins with `so_far`.
fn search_quickly(
  network: Network,
  so_far: Chain,
  inquiry: Inquiry,
  edit budget: Budget,
) -> Chain? {
  proved require sets_out(so_far, inquiry.doubted, network.links)
  claim if succeeds and result is some(found) { rebuts(found, inquiry.doubted, network.links) }
  claim if succeeds and rebuts(so_far, inquiry.doubted, network.links) { result is not none }

  doubted = inquiry.doubted
  if so_far.end == doubted.to {
    return if so_far.possible.has(doubted.relation) { none } else { so_far }
  }

  var chains: List<Chain> = [so_far], seen = Set<Place>(), next = 0
  while next < chains.size {
    invariant chains.all(found => sets_out(found, doubted, network.links))

    chain = copy chains[next]
    next += 1
    hops = network.hops_from(chain.end)
    budget.spend(hops.size)
    for hop in hops {
      onward = Place { meaning: hop.to, possible: chain.possible.then(hop.relation) }
      if not inquiry.is_worth_following(onward) or seen.has(onward) { continue }
      if hop.link == doubted.link or chain.visits(hop.to) { continue }
      seen.add(onward)
      if hop.to != doubted.to {
        chains.push(chain.then(hop))
      } else if not onward.possible.has(doubted.relation) {
        return chain.then(hop)
      }
    }
  }

  none
}

fn search_fully(network: Network, so_far: Chain, inquiry: Inquiry, edit budget: Budget) -> Chain? {
  spec doubted = inquiry.doubted
  proved require sets_out(so_far, doubted, network.links) and inquiry.misses_nothing(network.links)
  claim if succeeds and result is some(found) { rebuts(found, doubted, network.links) }
  claim if succeeds and result is none { is_hopeless(so_far, doubted, network.links) }

  if not might_rebut(network, so_far, inquiry, [], most_splits, edit budget) { return none }
  if search_quickly(network, so_far, inquiry, edit budget) is some(found) { return found }

  hops = network.hops_from(so_far.end)
  for at, hop in hops {
    invariant every tried in hops[..at] { is_dead_end(so_far, tried, doubted, network.links) }

    if hop.link == inquiry.doubted.link or so_far.visits(hop.to) { continue }
    if search_fully(network, (copy so_far).then(hop), inquiry, edit budget) is some(found) {
      return found
    }
  }

  proof only_dead_ends_are_left(so_far, doubted, network.links)
  none
}

// This is false only if there's no rebuttal that begins with `so_far` and keeps off the barred
// places. If the survey's way visits a meaning twice, a rebuttal has to do without one of those
// two places, so it bars each in turn, up to `splits` deep.
fn might_rebut(
  network: Network,
  so_far: Chain,
  inquiry: Inquiry,
  barred: [Place],
  splits: Size,
  edit budget: Budget,
) -> Bool {
  proved require inquiry.misses_nothing(network.links)
  claim if succeeds and not result { is_cut_off(so_far, barred, inquiry.doubted, network.links) }

  way = way_to_rebut(network, so_far, inquiry, barred, edit budget) else return false

  // Splitting doesn't pay on every web, so most of the steps are kept for a search without it.
  if splits == 0 or not budget.is_in_first_third() { return true }
  (first, second) = first_return(way) else return true
  if might_rebut(network, so_far, inquiry, barred + [first], splits - 1, edit budget)
      or might_rebut(network, so_far, inquiry, barred + [second], splits - 1, edit budget) {
    return true
  }

  false
}

// The way's first return to a meaning, which is the likeliest to be what its other returns are for.
fn first_return(way: [Place]) -> (Place, Place)? {
  claim if result is some((first, second)) { first.meaning == second.meaning and first != second }

  for at, second in way {
    first = way[..at].first_where(it => it.meaning == second.meaning and it != second) else continue
    return (first, second)
  }

  none
}

// The places that have been reached, each with the meanings that every way there has visited.
type Visited = Map<Place, List<MeaningId>>

type Survey { visited: Visited, queue: Deque<Place> }

// A way that would rule the link out, but may visit a meaning twice. The survey follows all the
// ways at once, and refuses a hop only if every one of them has already visited where that leads.
fn way_to_rebut(
  network: Network,
  so_far: Chain,
  inquiry: Inquiry,
  barred: [Place],
  edit budget: Budget,
) -> List<Place>? {
  proved require inquiry.misses_nothing(network.links)
  claim if succeeds and result is none {
    is_cut_off(so_far, barred, inquiry.doubted, network.links)
  }

  doubted = inquiry.doubted
  var survey = Survey { visited: Map(), queue: Deque() }, came_from = Map<Place, Place>()
  _ = survey.arrive(Place { meaning: so_far.end, possible: so_far.possible }, so_far.stops())
  while survey.queue.pop_front() is some(place) {
    invariant every other: Place {
      survey.is_waiting(other) or is_explored(survey.visited, other, barred, doubted, network.links)
    }

    if barred.has(place) { continue }
    if place.meaning == doubted.to {
      if not place.possible.has(doubted.relation) { return way_to(place, came_from) }
      continue
    }

    visited = copy survey.visited[place]
    hops = network.hops_from(place.meaning)
    budget.spend(hops.size)
    spec before = survey
    for at, hop in hops {
      invariant survey.builds_on(before)
      invariant every done in hops[..at] {
        is_followed(survey.visited, place, visited, done, doubted, network.links)
      }

      onward = place.after(hop)
      if not inquiry.is_worth_following(onward) or visited.has(hop.to) { continue }
      if survey.arrive(onward, visited) { came_from[onward] = place }
    }

    proof exploring_lasts(survey, before, so_far, barred, doubted, network.links)
  }

  proof a_finished_survey_misses_nothing(survey.visited, so_far, barred, doubted, network.links)
  none
}

fn way_to(end: Place, came_from: Map<Place, Place>) -> List<Place> {
  var way: List<Place> = [end]
  while came_from.get(way[way.size - 1]) is some(earlier) { way.push(earlier) }
  way.reversed()
}

// A place is looked at again whenever a way to it does without a meaning that the others needed.
// Returns whether this is the first way there.
fn Survey.arrive(edit self, place: Place, earlier: [MeaningId]) -> Bool {
  claim has_reached(@visited, place, earlier) and @builds_on(old self)

  if edit @visited.get(place) is some(known) {
    if known.all(stop => stop == place.meaning or earlier.has(stop)) { return false }
    known.retain(stop => stop == place.meaning or earlier.has(stop))
    @queue.push_back(place)
    return false
  }

  @visited[place] = earlier + [place.meaning]
  @queue.push_back(place)
  true
}
