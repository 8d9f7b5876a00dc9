// What the relations mean, stated without the table that the page reasons by. A meaning is taken to
// be the set of cases that it covers, and to cover at least one. Nothing here runs in the page.
import ./chain { Chain, conclusion, leads }
import ./link { Hop, Links, MeaningId }
import ./relation { Relation, can_give }

pub spec fn is_within(inner: Set<Int>, outer: Set<Int>) -> Bool {
  every case in inner { outer.has(case) }
}

pub spec fn share_a_case(a: Set<Int>, b: Set<Int>) -> Bool {
  any case in a { b.has(case) }
}

pub spec fn true_relation(a: Set<Int>, b: Set<Int>) -> Relation {
  if is_within(a, b) and is_within(b, a) { return :equal }
  if is_within(b, a) { return :broader }
  if is_within(a, b) { return :narrower }
  if share_a_case(a, b) { :overlapping } else { :distinct }
}

pub proof fn reversing_is_right(a: Set<Int>, b: Set<Int>) {
  claim true_relation(b, a) == true_relation(a, b).reversed()
}

// Whatever three meanings cover, the table never rules out how the first and last are truly
// related.
pub proof fn table_allows_the_truth(a: Set<Int>, b: Set<Int>, c: Set<Int>) {
  require share_a_case(a, a) and share_a_case(b, b) and share_a_case(c, c)
  claim can_give(true_relation(a, b), true_relation(b, c), true_relation(a, c))
}

// One way that the law could really be, which gives the cases that each meaning covers.
pub type World = Map<MeaningId, Set<Int>>

pub spec fn covers_something(world: World, meaning: MeaningId) -> Bool {
  world.has(meaning) and share_a_case(world[meaning], world[meaning])
}

pub spec fn is_true(world: World, from: MeaningId, relation: Relation, to: MeaningId) -> Bool {
  covers_something(world, from)
    and covers_something(world, to)
    and true_relation(world[from], world[to]) == relation
}

// If just the links that a chain lists are true, whatever else in the web is wrong, then the chain
// hasn't ruled out the true relation between its ends.
pub proof fn the_listed_links_are_enough(chain: Chain, links: Links, world: World) {
  require chain.rests_on(links) and covers_something(world, chain.start)
  require every hop in chain.hops {
    links.get(hop.link) is some(link) and is_true(world, link.from, link.relation, link.to)
  }

  claim world.has(chain.end)
  claim chain.possible.has(true_relation(world[chain.start], world[chain.end]))

  prove every hop in chain.hops { is_true(world, hop.from, hop.relation, hop.to) } by {
    // A hop may follow its link backward.
    reversing_is_right(world[hop.to], world[hop.from])
  }

  true_hops_allow_the_truth(chain.hops, chain.start, chain.end, world)
}

proof fn true_hops_allow_the_truth(hops: [Hop], start: MeaningId, end: MeaningId, world: World) {
  require leads(hops, start, end) and covers_something(world, start)
  require every hop in hops { is_true(world, hop.from, hop.relation, hop.to) }
  claim covers_something(world, end)
  claim conclusion(hops).has(true_relation(world[start], world[end]))

  if hops.last() is some(last) {
    true_hops_allow_the_truth(hops[..hops.size - 1], start, last.from, world)
    table_allows_the_truth(world[start], world[last.from], world[end])
  }
}
