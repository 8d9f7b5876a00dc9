import random
import ./helpers { all_equal, knot, legal_codes, links_of, numbers }
import ./path_model { Drawn, facts_at, is_in_an_impossible_loop, tangle }
import ./relation { Relation }
import ./venn_model { Fact, Number, can_all_be_true, consistent_part, facts_from }

fn loops_in(facts: [Fact]) -> List<List<Int>> {
  audit = find_contradictions(Network(links_of(facts)))
  expect audit.unchecked.is_empty()
  audit.contradictions.map(found => numbers(found.link_ids()))
}

test "two sources that agree, from opposite ends, are no contradiction" {
  expect loops_in([(0, :broader, 1), (1, :narrower, 0)]).is_empty()
  expect loops_in([(0, :broader, 1), (1, :broader, 0)]) == [[1, 0]]
}

test "a long loop is reported once, without the links that hang off it" {
  facts: List<Fact> = [
    (0, :narrower, 1), (1, :equal, 2), (2, :narrower, 3), (1, :distinct, 4), (0, :overlapping, 3),
  ]
  expect loops_in(facts) == [[4, 0, 1, 2]]
}

test "one more link is contradicted just when the Venn model has no room for it" (
  drawn: List<(Number, Relation, Number)>,
) {
  agreed = consistent_part(facts_from(drawn))
  for relation in Relation.all {
    facts = agreed + [(0, relation, 1)]
    expect loops_in(facts).is_empty() == can_all_be_true(facts)
  }
}

test "the links that aren't disputed can all be true" (drawn: List<(Number, Relation, Number)>) {
  facts = facts_from(drawn)
  disputed = disputed_links(find_contradictions(Network(links_of(facts))).contradictions)
  var rest = List<Fact>()
  for id, fact in facts {
    if not disputed.has(LinkId(id)) { rest.push(fact) }
  }

  expect can_all_be_true(rest)
}

test "a link is disputed just when it's in an impossible loop" (drawn: Drawn, seed: u64) {
  facts = each(facts_from(drawn), tangle(seed))
  loops = loops_in(facts)
  expect Set.of(loops.map(ids => ids[0])).size == loops.size  // The views use that link as a key.
  expect Set.of(loops.map(ids => ids.sorted())).size == loops.size
  expect loops.all(ids => not can_all_be_true(facts_at(facts, ids)))
  for id, fact in facts {
    expect loops.any(ids => ids.has(id)) == is_in_an_impossible_loop(facts, fact)
  }
}

// The quick search alone would leave the last of these links undisputed, for a note to vouch for.
test "a loop is found though the shortest way round it would visit a meaning twice" {
  facts: List<Fact> = [
    (1, :equal, 2), (1, :distinct, 2), (1, :equal, 0), (2, :equal, 3), (4, :equal, 3),
    (4, :equal, 2), (3, :equal, 0), (3, :equal, 4),
  ]
  expect disputed_links(find_contradictions(Network(links_of(facts))).contradictions).size == 8
}

// Trying every path through these meanings would take years.
test "twenty equal meanings aren't disputed for the contradictions that hang off them" {
  var facts = List<Fact>()
  for meaning in 0..20 {
    facts.extend([(meaning, :equal, meaning + 20), (meaning, :narrower, meaning + 20)])
  }

  for later in 0..20 {
    for earlier in 0..later { facts.push((earlier, :equal, later)) }
  }

  expect loops_in(facts).flat_map(ids => ids).sorted() == List.filled_by(40, id => Int(id))
}

test "one wrong link beside many equal meanings is found in seconds, and disputes none of theirs" {
  set_time_limit(10s)
  countries = each(11, 20)
  expect loops_in(knot(0, 1, countries) + all_equal(countries)).map(ids => ids.sorted()).sorted()
    == [[2, 3, 4, 5, 8], [6, 7, 8]]
}

// Equal links between drawn pairs, among which are enough to connect all the meanings.
fn drawn_equals(size: Int, seed: u64) -> List<Fact> {
  var rng = random.new(seed), facts = List<Fact>()
  for later in 1..size {
    for _ in 0..=rng.below(3) { facts.push((rng.below(later), :equal, later)) }
  }

  facts
}

test "however a few dozen equal meanings are joined, the search doesn't try every way through" (
  seed: u64,
) {
  set_time_limit(2m)
  size = 12 + Int(seed % 19)
  first = Int(seed / 19 % 11)
  expect loops_in(knot(first, size - 1, size) + drawn_equals(size, seed))
      .map(ids => ids.sorted())
      .sorted()
    == [[2, 3, 4, 5, 8], [6, 7, 8]]
}

// Links were added to four knots at random, and kept whenever they made the search longer.
const hardest_found: List<Fact> = [
  (12, :narrower, 13), (13, :narrower, 14), (0, :overlapping, 16), (17, :equal, 15),
  (17, :distinct, 14), (14, :narrower, 15), (18, :narrower, 3), (19, :narrower, 20),
  (23, :equal, 21), (23, :distinct, 20), (24, :narrower, 5), (4, :narrower, 25),
  (27, :narrower, 28), (4, :overlapping, 28), (29, :equal, 27), (29, :distinct, 26),
  (30, :narrower, 7), (30, :narrower, 31), (6, :narrower, 31), (31, :narrower, 32),
  (33, :narrower, 34), (6, :overlapping, 34), (35, :equal, 33), (35, :distinct, 32),
  (32, :narrower, 33), (20, :broader, 35), (16, :equal, 0), (22, :broader, 2), (25, :equal, 26),
  (26, :equal, 28), (26, :equal, 27), (31, :overlapping, 25), (32, :overlapping, 29),
  (27, :broader, 28), (20, :equal, 21), (34, :narrower, 22), (16, :narrower, 14),
  (14, :overlapping, 16), (28, :overlapping, 22), (30, :distinct, 24), (15, :narrower, 17),
  (18, :narrower, 6), (24, :overlapping, 5), (29, :narrower, 28), (22, :overlapping, 2),
  (24, :broader, 12), (31, :overlapping, 33), (24, :narrower, 34), (16, :broader, 15),
  (30, :overlapping, 18), (21, :narrower, 19), (22, :narrower, 20), (29, :distinct, 26),
  (19, :broader, 24), (21, :narrower, 31), (12, :equal, 13), (13, :narrower, 26),
  (24, :narrower, 25), (21, :distinct, 20), (14, :narrower, 15), (33, :narrower, 31),
  (22, :overlapping, 23), (30, :distinct, 13), (27, :distinct, 28), (18, :narrower, 13),
  (20, :broader, 24), (32, :broader, 21), (20, :broader, 6),
]

test "a web of 36 meanings that defeats the search stops it in seconds" {
  set_time_limit(1m)
  audit = find_contradictions(Network(links_of(all_equal(12) + hardest_found)))
  expect not audit.contradictions.is_empty() and not audit.unchecked.is_empty()
}

test "wherever the search stops, it has passed no link that's in an impossible loop" (
  drawn: Drawn,
  seed: u64,
) {
  facts = each(facts_from(drawn), tangle(seed))
  limits = Limits { quick: Int(seed % 3000), full: Int(seed / 3000 % 1000) }
  audit = find_contradictions(Network(links_of(facts)), limits: limits)
  disputed = disputed_links(audit.contradictions)
  for id, fact in facts {
    if audit.unchecked.has(LinkId(id)) {
      expect not disputed.has(LinkId(id))
    } else {
      expect disputed.has(LinkId(id)) == is_in_an_impossible_loop(facts, fact)
    }
  }
}

// Searching the whole web from each link would take minutes.
test "a large hierarchy of terms is checked in seconds" {
  set_time_limit(30s)
  expect loops_in(legal_codes(5000, 4, 4)).is_empty()
}

test "a wrong link is found in seconds, in a hierarchy that is deep, wide or of many countries" {
  set_time_limit(30s)
  (branches, countries) = each((2, 1), (30, 2), (3, 8))
  facts = legal_codes(4000, branches, countries)
  (from, _, to) = facts.last_where(fact => fact.1 == :broader) else panic("there's no hierarchy")
  loops = loops_in(facts + [(from, :distinct, to)])
  expect not loops.is_empty() and loops.all(ids => ids.has(facts.size))
}
