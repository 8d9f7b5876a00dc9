// A slow model of the searches, which lists every path. What a path shows is left to the Venn
// model.
import random
import ./relation { Relation }
import ./venn_model { Fact, Number, can_all_be_true, meaning_count }

// With more links than this there are too many paths to list.
pub type Drawn = List<(Number, Relation, Number)> where it.size <= 12

// Drawn links seldom make long loops that cross. These do, since most of them are equal.
pub fn tangle(seed: u64) -> List<Fact> {
  var rng = random.new(seed), facts = List<Fact>()
  unequal_count = 1 + rng.below(4)
  for id in 0..12 {
    from = rng.below(meaning_count)
    to = (from + 1 + rng.below(meaning_count - 1)) % meaning_count
    facts.push((from, if id < unequal_count { Relation.all[1 + rng.below(4)] } else { :equal }, to))
  }

  facts
}

// Each way from start to end that visits no meaning twice, as the positions of its facts.
pub fn paths(facts: [Fact], start: Int, end: Int, visited: [Int] = []) -> List<List<Int>> {
  if start == end { return [[]] }

  var found = List<List<Int>>()
  for id, (from, _, to) in facts {
    next = if from == start { to } else if to == start { from } else { continue }
    if visited.has(next) { continue }
    for rest in paths(facts, next, end, visited: visited + [start]) { found.push([Int(id)] + rest) }
  }

  found
}

pub fn facts_at(facts: [Fact], ids: [Int]) -> List<Fact> { ids.map(id => facts[id]) }

pub fn is_in_an_impossible_loop(facts: [Fact], fact: Fact) -> Bool {
  paths(facts, fact.0, fact.2).any(path => not can_all_be_true(facts_at(facts, path) + [fact]))
}
