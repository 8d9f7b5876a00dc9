import random
import ./helpers { all_equal, knot, legal_codes, web_of, with_aside }
import ./path_model { Drawn, facts_at, is_in_an_impossible_loop, paths, tangle }
import ./relation { Relation }
import ./venn_model { Fact, can_all_be_true, facts_from, meaning_count }

// Links are given by their positions among the facts.
fn listed_for(size: Int, facts: [Fact], aside: [Int], basis: [Int]) -> List<Int> {
  links = with_aside(web_of(size, facts), aside).links
  ids = links.keys()
  overruled = overruled_by(basis.map(at => ids[at]), Network(links))
  expect not overruled.has_stopped
  overruled.links.map(id => Int(id) - Int(ids[0]))
}

test "the list has enough, nothing idle, and each link once in the order recorded" (
  drawn: Drawn,
  seed: u64,
) {
  facts = each(facts_from(drawn), tangle(seed))
  var rng = random.new(seed)
  all = List.filled_by(facts.size, at => Int(at))
  aside = all.filter(at => rng.below(4) < if facts[at].1 == :equal { 1 } else { 3 })
  in_force = all.filter(at => not aside.has(at))
  undisputed =
    in_force.filter(at => not is_in_an_impossible_loop(facts_at(facts, in_force), facts[at]))
  basis = undisputed.filter(_ => rng.below(2) == 0)

  listed = listed_for(meaning_count, facts, aside, basis)
  expect listed == aside.filter(at => listed.has(at))

  restored = facts_at(facts, all.filter(at => not listed.has(at)))
  expect basis.all(at => not is_in_an_impossible_loop(restored, facts[at]))

  loops = basis.flat_map(at => paths(facts, facts[at].0, facts[at].2).map(path => path + [at]))
  owned = loops
    .filter(members => members.all(at => in_force.has(at) or listed.has(at)))
    .filter(members => not can_all_be_true(facts_at(facts, members)))
  expect listed.all(at => owned.any(members => members.has(at)))
}

// The way round from 0 to 1 would have to pass through 2 twice.
test "a contradiction that only hangs off the basis's loop isn't listed" {
  facts: List<Fact> = [
    (0, :equal, 1), (0, :equal, 2), (2, :equal, 1), (2, :equal, 3), (2, :distinct, 3),
  ]
  expect listed_for(4, facts, [1, 4], [0]) == []
}

test "one wrong link is listed alone, though links that are aside make other loops with it" {
  facts: List<Fact> = [
    (0, :equal, 1), (0, :distinct, 2), (2, :equal, 1), (2, :equal, 3), (3, :equal, 1),
  ]
  expect listed_for(4, facts, [1, 3, 4], [0]) == [1]
}

test "a wrong link that's aside beside many equal meanings is ruled out in seconds" {
  set_time_limit(10s)
  countries = each(11, 20)
  facts = knot(0, 1, countries) + all_equal(countries)
  basis = facts.find((2, :equal, 3)) else panic("every two are linked")
  expect listed_for(countries + 6, facts, [8], [basis]) == []
}

test "a search that stops lists every link that's aside, and says so" {
  facts: List<Fact> = [(0, :equal, 1), (0, :distinct, 1), (2, :equal, 3), (2, :equal, 1)]
  links = with_aside(web_of(4, facts), [1, 2]).links
  ids = links.keys()
  expect overruled_by([ids[0]], Network(links)) == Overruled { links: [ids[1]] }
  expect overruled_by([ids[0]], Network(links), limits: Limits { not_followed: each(0, 10, 40) })
    == Overruled { links: [ids[1], ids[2]], has_stopped: true }
}

// Wrong links that all leave from a few meanings are the hardest, since the searches from a link's
// two ends keep meeting there.
test "among 3,000 meanings, hundreds of wrong links that are aside are listed in seconds" {
  set_time_limit(30s)
  spread = each(3000, 3)
  var facts = legal_codes(3000, 4, 8), rng = random.new(1), aside = List<Int>()
  basis = List.filled_by(10, i => Int(i) * 600)
  for _ in 0..500 {
    aside.push(facts.size)
    from = rng.below(spread)
    facts.push((from, Relation.all[rng.below(5)], (from + 1 + rng.below(2999)) % 3000))
  }

  listed = listed_for(3000, facts, aside, basis)
  expect listed.size > 100
  expect listed_for(3000, facts_without(facts, listed), aside[..500 - listed.size], basis) == []
}

fn facts_without(facts: [Fact], positions: [Int]) -> List<Fact> {
  facts_at(facts, List.filled_by(facts.size, at => Int(at)).filter(at => not positions.has(at)))
}
