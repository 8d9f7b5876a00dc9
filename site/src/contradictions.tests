import ./helpers { links_of, numbers }
import ./relation { Relation }
import ./venn_model { Fact, Number, can_all_be_true, consistent_part, facts_from }

fn loops_in(facts: [Fact]) -> List<List<Int>> {
  find_contradictions(Network(links_of(facts))).map(found => numbers(found.link_ids()))
}

test "two sources that agree, from opposite ends, are no contradiction" {
  expect loops_in([(0, :broader, 1), (1, :narrower, 0)]).is_empty()
  expect loops_in([(0, :broader, 1), (1, :broader, 0)]) == [[1, 0]]
}

test "a long loop is reported once, without the links that hang off it" {
  facts: List<Fact> = [
    (0, :narrower, 1), (1, :equal, 2), (2, :narrower, 3), (1, :distinct, 4), (0, :overlapping, 3),
  ]
  expect loops_in(facts) == [[4, 0, 1, 2]]
}

test "one more link is contradicted just when the Venn model has no room for it" (
  drawn: List<(Number, Relation, Number)>,
) {
  agreed = consistent_part(facts_from(drawn))
  for relation in Relation.all {
    facts = agreed + [(0, relation, 1)]
    expect loops_in(facts).is_empty() == can_all_be_true(facts)
  }
}

test "the links that aren't disputed can all be true" (drawn: List<(Number, Relation, Number)>) {
  facts = facts_from(drawn)
  disputed = disputed_links(find_contradictions(Network(links_of(facts))))
  var rest = List<Fact>()
  for id, fact in facts {
    if not disputed.has(LinkId(id)) { rest.push(fact) }
  }

  expect can_all_be_true(rest)
}
