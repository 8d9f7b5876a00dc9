// The trail that she has walked. Only its links' ids are kept, and its chain is worked out from the
// web as it stands, so it can't go on showing what a link said before it was changed, deleted or
// set aside.
import json { Json }
import storage
import widgets/toasts
import ./chain { Chain, follow }
import ./link { Hop, LinkId, MeaningId }
import ./notebook

data Walk { start: MeaningId, links: List<LinkId> = [] }
Walk is Json

live store = storage.slot<Walk?>("trail", none, area: :session)

// This is none only when the web is empty.
pub live walked: Chain? = current_chain()

fn current_chain() -> Chain? {
  web = notebook.web
  links = notebook.network.links
  if @store.value is some(walk) and web.meanings.has(walk.start) {
    return follow(links, walk.start, walk.links)
  }

  // A first visit opens a few hops into the sample, so that there's something to see.
  opening: List<LinkId> = if notebook.is_sample { links.keys()[..3] } else { [] }
  follow(links, try web.meanings.keys().first(), opening)
}

pub fn forget() { @store.set(none) }

pub fn start_at(meaning: MeaningId) { @store.set(Walk { start: meaning }) }

pub fn show(chain: Chain) {
  @store.set(Walk { start: chain.start, links: chain.link_ids() })
}

// Keeps just what's showing. Otherwise a link that was undone could lend its id to a new one, which
// would then turn up on the trail.
pub fn pin() {
  if @walked is some(chain) { show(chain) }
}

pub fn step(hop: Hop) {
  if @walked is some(chain) and chain.end == hop.from { show(chain.then(hop)) }
}

pub fn go_back_to(meaning: MeaningId) {
  chain = @walked else return
  show(chain.stages().first_where(stage => stage.end == meaning) else Chain(chain.start))
}

pub fn find_way_to(meaning: MeaningId) {
  start = @walked?.start else return
  if notebook.network.best_route(start, meaning, notebook.audit.uncleared()) is some(route) {
    show(route)
  } else {
    (first, last) = (notebook.name(start).text(), notebook.name(meaning).text())
    is_connected = notebook.whole_network.reach(start).any(chain => chain.end == meaning)
    subject = if is_connected { "Only set-aside links" } else { "No links" }
    start_at(start)
    toasts.show("{subject} connect {first} to {last}, so nothing can be said.", kind: :warning)
  }
}

// Goes back to a meaning that's on the trail, or on to one that's a hop away. For any other, it
// finds a new way from the first term.
pub fn go_to(meaning: MeaningId) {
  chain = @walked else return
  if chain.visits(meaning) { return go_back_to(meaning) }
  hop = onward_hops(chain).first_where(next => next.to == meaning) else return find_way_to(meaning)
  step(hop)
}

// The hops that lead on from the chain's end, to meanings that it hasn't visited.
pub fn onward_hops(chain: Chain) -> List<Hop> {
  notebook.network.hops_from(chain.end).filter(hop => not chain.visits(hop.to))
}
