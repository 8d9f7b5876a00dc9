// A chain of hops, and what it shows about its first and last meanings. Every inference on the page
// is a Chain, so a conclusion can't be parted from the links that it rests on.
import ./link { Hop, LinkId, Links, MeaningId, hop_from }
import ./relation { Possible, Relation }

pub type Chain {
  pub readonly start: MeaningId,
  pub readonly end: MeaningId,
  pub readonly hops: List<Hop>,
  pub readonly possible: Possible,
}
  claim leads(@hops, @start, @end)
  claim @possible == conclusion(@hops)

// Whether the hops go from start to end, each beginning where the one before it ended.
pub spec fn leads(hops: [Hop], start: MeaningId, end: MeaningId) -> Bool {
  last = hops.last() else return start == end
  last.to == end and leads(hops[..hops.size - 1], start, last.from)
}

pub spec fn conclusion(hops: [Hop]) -> Possible {
  last = hops.last() else return Possible.only(:equal)
  conclusion(hops[..hops.size - 1]).then(last.relation)
}

pub fn Chain.new(start: MeaningId) -> Chain {
  Chain { start, end: start, hops: [], possible: Possible.only(:equal) }
}

pub fn Chain.then(take self, hop: Hop) -> Chain {
  require hop.from == @end

  Chain { start: @start, end: hop.to, hops: @hops + [hop], possible: @possible.then(hop.relation) }
}

pub fn Chain.rests_on(self, links: Links) -> Bool { @hops.all(hop => hop.is_recorded_in(links)) }

pub spec fn Chain.goes_by(self, id: LinkId) -> Bool {
  any hop in @hops { hop.link == id }
}

pub fn Chain.link_ids(self) -> List<LinkId> {
  claim every id: LinkId { result.has(id) == @goes_by(id) }

  @hops.map(hop => hop.link)
}

pub fn Chain.stops(self) -> List<MeaningId> { [@start] + @hops.map(hop => hop.to) }

pub fn Chain.visits(self, meaning: MeaningId) -> Bool {
  @start == meaning or @hops.any(hop => hop.to == meaning)
}

pub spec fn Chain.never_doubles_back(self) -> Bool {
  every later in 0..@hops.size {
    @hops[later].to != @start and every earlier in 0..later { @hops[earlier].to != @hops[later].to }
  }
}

pub spec fn Chain.begins_with(self, beginning: Chain) -> Bool {
  @start == beginning.start
    and @hops.size >= beginning.hops.size
    and @hops[..beginning.hops.size] == beginning.hops
}

// The meaning that the first `count` hops lead to.
pub spec fn stop_after(hops: [Hop], start: MeaningId, count: Int) -> MeaningId {
  if count == 0 { start } else { hops[count - 1].to }
}

// The chain as it stood after each of its hops.
pub fn Chain.stages(self) -> List<Chain> {
  var stages = List<Chain>(), so_far = Chain(@start)
  for hop in @hops {
    so_far = so_far.then(hop)
    stages.push(so_far)
  }

  stages
}

// Follows the links in order. It stops at one that has been deleted, no longer joins on, or leads
// back to a meaning that has been visited.
pub fn follow(links: Links, start: MeaningId, ids: [LinkId]) -> Chain {
  claim result.start == start and result.rests_on(links) and result.never_doubles_back()

  var chain = Chain(start)
  for id in ids {
    hop = hop_from(links, chain.end, id) else break
    if chain.visits(hop.to) { break }
    chain = chain.then(hop)
  }

  chain
}

// A chain establishes equivalence when all of its hops are equal, and at no other time.
pub proof fn only_equal_hops_give_equivalence(chain: Chain) {
  claim (chain.possible.settled() == :equal) == every hop in chain.hops { hop.relation == :equal }

  doubt_remains(chain.hops)
}

// So a broader step followed by a narrower one never does, nor the other way round, whatever comes
// before or after them.
pub proof fn broader_and_narrower_never_cancel(chain: Chain, at: Int) {
  require 0 <= at < chain.hops.size - 1
  require chain.hops[at].relation is :broader | :narrower
  require chain.hops[at + 1].relation == chain.hops[at].relation.reversed()
  claim chain.possible.settled() != :equal

  only_equal_hops_give_equivalence(chain)
}

// Once a hop isn't equal, some relation other than equal stays possible for good.
pub proof fn doubt_remains(hops: [Hop]) {
  claim if hops.all(hop => hop.relation == :equal) {
    conclusion(hops) == Possible.only(:equal)
  } else {
    any other: Relation { other != :equal and conclusion(hops).has(other) }
  }

  // If such a chain still allows equal, it allows overlapping too.
  claim if conclusion(hops).has(:equal) and not conclusion(hops).has(:overlapping) {
    hops.all(hop => hop.relation == :equal)
  }

  if not hops.is_empty() { doubt_remains(hops[..hops.size - 1]) }
}

// No chain leaves it open which term is the wider, without leaving it open that they're equal.
pub proof fn either_direction_allows_equal(hops: [Hop]) {
  claim if conclusion(hops).has(:broader) and conclusion(hops).has(:narrower) {
    conclusion(hops).has(:equal)
  }

  // The induction also needs that overlapping is left whenever two relations are.
  claim conclusion(hops).has(:overlapping)
    or any relation: Relation { conclusion(hops) == Possible.only(relation) }

  if not hops.is_empty() { either_direction_allows_equal(hops[..hops.size - 1]) }
}

pub proof fn one_direction_settles(hops: [Hop], direction: Relation) {
  require direction is :broader | :narrower
  require every hop in hops { hop.relation == :equal or hop.relation == direction }
  claim conclusion(hops) == Possible.only(:equal) or conclusion(hops) == Possible.only(direction)

  if not hops.is_empty() { one_direction_settles(hops[..hops.size - 1], direction) }
}

pub proof fn hops_join(hops: [Hop], start: MeaningId, end: MeaningId) {
  require leads(hops, start, end)
  claim end == stop_after(hops, start, hops.size)
  claim every at in 0..hops.size { hops[at].from == stop_after(hops, start, at) }

  if hops.last() is some(last) { hops_join(hops[..hops.size - 1], start, last.from) }
}
