// Why a survey that finds no way has missed no rebuttal.
part of survey

spec fn keeps_off(chain: Chain, places: [Place]) -> Bool {
  every count in 0..=chain.hops.size { not places.has(place_after(chain, count)) }
}

// Whether the survey allows for a way to this place through just these earlier meanings.
spec fn has_reached(visited: Visited, place: Place, earlier: [MeaningId]) -> Bool {
  visited.has(place) and every stop in visited[place] { stop == place.meaning or earlier.has(stop) }
}

spec fn has_begun(visited: Visited, so_far: Chain) -> Bool {
  place = Place { meaning: so_far.end, possible: so_far.possible }
  visited.has(place) and every stop in visited[place] { stop == so_far.end or so_far.visits(stop) }
}

spec fn is_followed(
  visited: Visited,
  from: Place,
  earlier: [MeaningId],
  hop: Hop,
  doubted: Hop,
  links: Links,
) -> Bool {
  earlier.has(hop.to)
    or from.after(hop).possible == Possible.anything()
    or is_astray(from.after(hop), doubted, links)
    or has_reached(visited, from.after(hop), earlier)
}

// Whether there's nothing left to do at this place.
spec fn is_explored(
  visited: Visited,
  place: Place,
  barred: [Place],
  doubted: Hop,
  links: Links,
) -> Bool {
  if not visited.has(place) or barred.has(place) { return true }
  if place.meaning == doubted.to { return place.possible.has(doubted.relation) }
  every hop: Hop {
    if hop.from == place.meaning and hop.is_recorded_in(links) {
      is_followed(visited, place, visited[place], hop, doubted, links)
    }
  }
}

spec fn Survey.is_waiting(self, place: Place) -> Bool { @queue.has(place) }

// A place's meanings only get fewer, and a place that changes is put in the queue.
spec fn Survey.builds_on(self, before: Survey) -> Bool {
  (every place: Place {
    if before.visited.has(place) {
      @visited.has(place) and every stop in @visited[place] { before.visited[place].has(stop) }
    }
  })
    and every place: Place {
      @is_waiting(place)
        or (not before.is_waiting(place) and @visited.get(place) == before.visited.get(place))
    }
}

proof fn exploring_lasts(
  survey: Survey,
  before: Survey,
  so_far: Chain,
  barred: [Place],
  doubted: Hop,
  links: Links,
) {
  require survey.builds_on(before) and has_begun(before.visited, so_far)
  claim has_begun(survey.visited, so_far)
  claim every place: Place {
    if is_explored(before.visited, place, barred, doubted, links) {
      survey.is_waiting(place) or is_explored(survey.visited, place, barred, doubted, links)
    }
  }
}

proof fn a_finished_survey_misses_nothing(
  visited: Visited,
  so_far: Chain,
  barred: [Place],
  doubted: Hop,
  links: Links,
) {
  require has_begun(visited, so_far)
  require every place: Place { is_explored(visited, place, barred, doubted, links) }
  claim is_cut_off(so_far, barred, doubted, links)

  prove every chain: Chain {
    if chain.begins_with(so_far) and rebuts(chain, doubted, links) { not keeps_off(chain, barred) }
  } by {
    if chain.begins_with(so_far) and rebuts(chain, doubted, links) and keeps_off(chain, barred) {
      the_survey_keeps_up(visited, so_far, barred, doubted, links, chain, chain.hops.size)
    }
  }
}

// Whether the survey has come as far as the chain's first hops, and needs no meaning that they
// don't.
spec fn has_kept_up(visited: Visited, chain: Chain, count: Int) -> Bool {
  place = place_after(chain, count)
  if place.possible == Possible.anything() { return true }
  visited.has(place) and every stop in visited[place] {
    stop == chain.start or any at in 0..count { chain.hops[at].to == stop }
  }
}

proof fn the_survey_keeps_up(
  visited: Visited,
  so_far: Chain,
  barred: [Place],
  doubted: Hop,
  links: Links,
  chain: Chain,
  count: Int,
) {
  require has_begun(visited, so_far)
  require every place: Place { is_explored(visited, place, barred, doubted, links) }
  require chain.begins_with(so_far) and rebuts(chain, doubted, links) and keeps_off(chain, barred)
  require so_far.hops.size <= count <= chain.hops.size
  claim has_kept_up(visited, chain, count)

  if count > so_far.hops.size {
    hops_join(chain.hops, chain.start, chain.end)
    the_survey_keeps_up(visited, so_far, barred, doubted, links, chain, count - 1)
    place = place_after(chain, count - 1)
    hop = chain.hops[count - 1]
    prove place_after(chain, count) == place.after(hop)
    prove not is_astray(place_after(chain, count), doubted, links)
    prove if visited.has(place) {
      is_followed(visited, place, visited[place], hop, doubted, links)
    }
  }
}
