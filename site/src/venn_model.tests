// A slow model of what links allow, which knows nothing of chains or of the table of relations.
import ./relation { Relation }

pub const meaning_count = 6

pub type Number = Int where 0 <= it < meaning_count
pub type Fact = (Int, Relation, Int)

pub fn facts_from(drawn: [(Number, Relation, Number)]) -> List<Fact> {
  var facts = List<Fact>()
  for (from, relation, to) in drawn {
    if from != to { facts.push((from, relation, to)) }
  }

  facts
}

// Whether any case is in the first meaning alone, in the second alone, or in both.
table has_cases(relation: Relation, in_first: Bool, in_second: Bool) -> Bool {
  :equal or :narrower | true  | false => false
  :equal or :broader  | false | true  => false
  :distinct           | true  | true  => false
  _                   | _     | _     => true
}

fn is_in(region: Int, meaning: Int) -> Bool { ((region >> meaning) & 1) == 1 }

// Fills every region of the Venn diagram that no fact forbids, and sees whether that's enough.
pub fn can_all_be_true(facts: [Fact]) -> Bool {
  var regions = List.filled_by(1 << meaning_count, region => Int(region))
  for (a, relation, b) in facts {
    regions.retain(region => has_cases(relation, is_in(region, a), is_in(region, b)))
  }

  for (a, relation, b) in facts {
    for (in_a, in_b) in [(true, false), (false, true), (true, true)] {
      is_filled = regions.any(region => is_in(region, a) == in_a and is_in(region, b) == in_b)
      if has_cases(relation, in_a, in_b) and not is_filled { return false }
    }
  }

  true
}

pub fn relations_left(facts: [Fact], from: Int, to: Int) -> List<Relation> {
  Relation.all.filter(relation => can_all_be_true(facts + [(from, relation, to)]))
}

// Keeps each fact that agrees with those before it.
pub fn consistent_part(facts: [Fact]) -> List<Fact> {
  var kept = List<Fact>()
  for fact in facts {
    kept.push(fact)
    if not can_all_be_true(kept) { kept.pop() }
  }

  kept
}
