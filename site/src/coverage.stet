// What the relations mean, stated without the table that the page reasons by. A meaning is taken to
// be the set of cases that it covers, and to cover at least one. Nothing here runs in the page.
import ./relation { Relation, can_give }

pub spec fn is_within(inner: Set<Int>, outer: Set<Int>) -> Bool {
  every case in inner { outer.has(case) }
}

pub spec fn share_a_case(a: Set<Int>, b: Set<Int>) -> Bool {
  any case in a { b.has(case) }
}

pub spec fn true_relation(a: Set<Int>, b: Set<Int>) -> Relation {
  if is_within(a, b) and is_within(b, a) { return :equal }
  if is_within(b, a) { return :broader }
  if is_within(a, b) { return :narrower }
  if share_a_case(a, b) { :overlapping } else { :distinct }
}

pub proof fn reversing_is_right(a: Set<Int>, b: Set<Int>) {
  claim true_relation(b, a) == true_relation(a, b).reversed()
}

// Whatever three meanings cover, the table never rules out how the first and last are truly
// related.
pub proof fn table_allows_the_truth(a: Set<Int>, b: Set<Int>, c: Set<Int>) {
  require share_a_case(a, a) and share_a_case(b, b) and share_a_case(c, c)
  claim can_give(true_relation(a, b), true_relation(b, c), true_relation(a, c))
}
