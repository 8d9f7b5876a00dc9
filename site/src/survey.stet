// Showing cheaply that nothing rebuts a link, so that the searches in rebuttal.stet needn't try.
//
// A survey follows all the ways from a chain at once. If it finds no way, there's no rebuttal. But
// a way that it does find may visit a meaning twice, and so be no rebuttal either. Splitting then
// surveys again, without one of those two visits and then without the other.
import ./budget { Budget }
import ./chain { Chain, hops_join }
import ./inquiry { Inquiry, Place, is_astray, is_hopeless, is_unrebutted, place_after, rebuts }
import ./link { Hop, Links, MeaningId }
import ./relation { Possible }
import ./routes { Network }

part proofs/survey

// Each split may double the number of surveys.
const most_splits = 8

// This is false only if nothing rules out what the hop says.
pub fn one_survey_finds_a_way(network: Network, doubted: Hop, edit budget: Budget) -> Bool {
  claim if succeeds and not result { is_unrebutted(doubted, network.links) }

  inquiry = Inquiry(network, doubted, edit budget)
  surveyed_way(network, Chain(doubted.from), inquiry, [], edit budget) is not none
}

// This is false only if no rebuttal begins with `so_far`. It's false more often than one survey is.
pub fn split_surveys_find_a_way(
  network: Network,
  so_far: Chain,
  inquiry: Inquiry,
  edit budget: Budget,
) -> Bool {
  proved require inquiry.misses_nothing(network.links)
  claim if succeeds and not result { is_hopeless(so_far, inquiry.doubted, network.links) }

  survey_and_split(network, so_far, inquiry, [], most_splits, edit budget)
}

// Whether every rebuttal that begins with `so_far` passes through one of the places.
spec fn is_cut_off(so_far: Chain, places: [Place], doubted: Hop, links: Links) -> Bool {
  every chain: Chain {
    if chain.begins_with(so_far) and rebuts(chain, doubted, links) { not keeps_off(chain, places) }
  }
}

// This is false only if there's no rebuttal that begins with `so_far` and keeps off the barred
// places. If the survey's way visits a meaning twice, a rebuttal has to do without one of those
// two places, so it bars each in turn, up to `splits` deep.
fn survey_and_split(
  network: Network,
  so_far: Chain,
  inquiry: Inquiry,
  barred: [Place],
  splits: Size,
  edit budget: Budget,
) -> Bool {
  proved require inquiry.misses_nothing(network.links)
  claim if succeeds and not result { is_cut_off(so_far, barred, inquiry.doubted, network.links) }

  way = surveyed_way(network, so_far, inquiry, barred, edit budget) else return false

  // Splitting doesn't pay on every web, so most of the steps are kept for a search without it.
  if splits == 0 or not budget.is_in_first_third() { return true }
  (first, second) = first_return(way) else return true
  survey_and_split(network, so_far, inquiry, barred + [first], splits - 1, edit budget)
    or survey_and_split(network, so_far, inquiry, barred + [second], splits - 1, edit budget)
}

// The way's first return to a meaning, which is the likeliest to be what its other returns are for.
fn first_return(way: [Place]) -> (Place, Place)? {
  claim if result is some((first, second)) { first.meaning == second.meaning and first != second }

  for at, second in way {
    first = way[..at].first_where(it => it.meaning == second.meaning and it != second) else continue
    return (first, second)
  }

  none
}

// The places that have been reached, each with the meanings that every way there has visited.
type Visited = Map<Place, List<MeaningId>>

type Survey { visited: Visited, queue: Deque<Place> }

// A way that would rule the link out, but may visit a meaning twice. The survey follows all the
// ways at once, and refuses a hop only if every one of them has already visited where that leads.
fn surveyed_way(
  network: Network,
  so_far: Chain,
  inquiry: Inquiry,
  barred: [Place],
  edit budget: Budget,
) -> List<Place>? {
  proved require inquiry.misses_nothing(network.links)
  claim if succeeds and result is none {
    is_cut_off(so_far, barred, inquiry.doubted, network.links)
  }

  doubted = inquiry.doubted
  var survey = Survey { visited: Map(), queue: Deque() }, came_from = Map<Place, Place>()
  _ = survey.arrive(Place { meaning: so_far.end, possible: so_far.possible }, so_far.stops())
  while survey.queue.pop_front() is some(place) {
    invariant every other: Place {
      survey.is_waiting(other) or is_explored(survey.visited, other, barred, doubted, network.links)
    }

    if barred.has(place) { continue }
    if place.meaning == doubted.to {
      if not place.possible.has(doubted.relation) { return way_to(place, came_from) }
      continue
    }

    visited = copy survey.visited[place]
    hops = network.hops_from(place.meaning)
    budget.spend(hops.size)
    spec before = survey
    for at, hop in hops {
      invariant survey.builds_on(before)
      invariant every done in hops[..at] {
        is_followed(survey.visited, place, visited, done, doubted, network.links)
      }

      onward = place.after(hop)
      if not inquiry.is_worth_following(onward) or visited.has(hop.to) { continue }
      if survey.arrive(onward, visited) { came_from[onward] = place }
    }

    proof exploring_lasts(survey, before, so_far, barred, doubted, network.links)
  }

  proof a_finished_survey_misses_nothing(survey.visited, so_far, barred, doubted, network.links)
  none
}

fn way_to(end: Place, came_from: Map<Place, Place>) -> List<Place> {
  var way: List<Place> = [end]
  while came_from.get(way[way.size - 1]) is some(earlier) { way.push(earlier) }
  way.reversed()
}

// A place is looked at again whenever a way to it does without a meaning that the others needed.
// Returns whether this is the first way there.
fn Survey.arrive(edit self, place: Place, earlier: [MeaningId]) -> Bool {
  claim has_reached(@visited, place, earlier) and @builds_on(old self)

  if edit @visited.get(place) is some(known) {
    if known.all(stop => stop == place.meaning or earlier.has(stop)) { return false }
    known.retain(stop => stop == place.meaning or earlier.has(stop))
    @queue.push_back(place)
    return false
  }

  @visited[place] = earlier + [place.meaning]
  @queue.push_back(place)
  true
}
