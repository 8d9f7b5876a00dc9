import ./chain { follow }
import ./contradictions { disputed_links, find_contradictions }
import ./helpers { links_of, numbers }
import ./path_model { Drawn, facts_at, paths }
import ./support { judge }
import ./venn_model {
  Number, can_all_be_true, consistent_part, facts_from, meaning_count, relations_left,
}

test "the routes rule out just what the Venn model does" (drawn: List<(Number, Relation, Number)>) {
  facts = consistent_part(facts_from(drawn))
  network = Network(links_of(facts))
  for end in 1..meaning_count {
    found = allowed_by(network.routes(MeaningId(0), MeaningId(end), Set()))
    expected = Relation.all.filter(relation => can_all_be_true(facts + [(0, relation, end)]))
    expect found.list() == expected
  }
}

test "routes that settle nothing alone can settle it together, unless one is avoided" {
  links =
    links_of([(0, :broader, 1), (1, :overlapping, 3), (0, :overlapping, 2), (2, :narrower, 3)])
  trail = follow(links, MeaningId(0), [LinkId(0), LinkId(1)])
  better = Network(links).better_routes(trail, Set())

  expect better.map(route => numbers(route.link_ids())) == [[2, 3]]
  expect allowed_by(better).settled() is none
  expect allowed_by(better + [trail]).settled() == :overlapping
  expect Network(links).better_routes(trail, Set.of([LinkId(3)])).is_empty()
}

test "the best route goes the long way round a disputed link" {
  network = Network(links_of([(0, :equal, 2), (0, :equal, 1), (1, :equal, 2)]))
  expect network.best_route(MeaningId(0), MeaningId(2), Set())?.hops.size == 1
  expect network.best_route(MeaningId(0), MeaningId(2), Set.of([LinkId(0)]))?.hops.size == 2
}

// The page keeps only a route's links, and follows them again to show it.
test "the best route can be followed to the term she chose, if any path leads there" (
  drawn: Drawn,
  start: Number,
  end: Number,
  disputed: List<Number>,
) {
  facts = facts_from(drawn)
  links = links_of(facts)
  best = Network(links)
    .best_route(MeaningId(start), MeaningId(end), Set.of(disputed.map(id => LinkId(id))))
  expect (best is none) == paths(facts, start, end).is_empty()
  if best is some(route) {
    expect route.end == MeaningId(end)
    expect follow(links, MeaningId(start), route.link_ids()) == route
  }
}

test "no undisputed path says more than the best route, or gives support that it doesn't" (
  drawn: Drawn,
) {
  facts = facts_from(drawn)
  network = Network(links_of(facts))
  audit = find_contradictions(network)
  disputed = disputed_links(audit.contradictions)
  for end in 1..meaning_count {
    for path in paths(facts, 0, end) {
      if path.any(id => disputed.has(LinkId(id))) { continue }
      left = relations_left(facts_at(facts, path), 0, end)
      best = network.best_route(MeaningId(0), MeaningId(end), disputed) else panic("no route")
      expect best.possible.list().size <= left.size
      if left.size < 5 { expect judge(best, audit) != :disputed }
      if left.size == 1 {
        expect judge(best, audit).allows_translation == (left[0] != :distinct)
      }
    }
  }
}
