// The five ways in which two meanings can be related, and what follows from two steps in a row.

// A relation reads from one meaning to another, as in "hurto is narrower than theft". Its `effect`
// is what a step in that direction does, so going from hurto to theft widens the meaning.
pub table Relation | phrase: Str        | effect: Str {
  equal            | "is equal to"      | "keeps"
  broader          | "is broader than"  | "narrows"
  narrower         | "is narrower than" | "widens"
  overlapping      | "overlaps"         | "shifts"
  distinct         | "is distinct from" | "leaves"
}

// The same fact, read from the other end.
pub fn Relation.reversed(self) -> Relation {
  match self {
    :broader => :narrower
    :narrower => :broader
    else => self
  }
}

// Whether A can be related to C by `outcome`, when A is related to B by `first`, and B to C by
// `second`. This is the composition table of the calculus RCC5. coverage.stet proves it right.
pub table can_give(first: Relation, second: Relation, outcome: Relation) -> Bool {
  :equal       | _                         | _                                      => outcome == second
  _            | :equal                    | _                                      => outcome == first
  :broader     | :broader                  | :broader                               => true
  :broader     | :narrower                 | _                                      => outcome != :distinct
  :broader     | :overlapping              | :broader or :overlapping               => true
  :broader     | :distinct                 | :broader or :overlapping or :distinct  => true
  :narrower    | :broader                  | _                                      => true
  :narrower    | :narrower                 | :narrower                              => true
  :narrower    | :overlapping              | :narrower or :overlapping or :distinct => true
  :narrower    | :distinct                 | :distinct                              => true
  :overlapping | :broader or :distinct     | :broader or :overlapping or :distinct  => true
  :overlapping | :narrower                 | :narrower or :overlapping              => true
  :overlapping | :overlapping              | _                                      => true
  :distinct    | :broader                  | :distinct                              => true
  :distinct    | :narrower or :overlapping | :narrower or :overlapping or :distinct => true
  :distinct    | :distinct                 | _                                      => true
  _            | _                         | _                                      => false
}

// One bit for each relation, since the searches compare and look up millions of these.
type Bits = u8 where it < 32

table bit_of(relation: Relation) -> Bits {
  :equal       => 1
  :broader     => 2
  :narrower    => 4
  :overlapping => 8
  :distinct    => 16
}

// The relations that two meanings may still have. The fewer are left, the more is known.
pub type Possible { bits: Bits }

pub fn Possible.those(is_possible: fn(Relation) -> Bool) -> Possible {
  var bits: Bits = 0
  if is_possible(:equal) { bits |= bit_of(:equal) }
  if is_possible(:broader) { bits |= bit_of(:broader) }
  if is_possible(:narrower) { bits |= bit_of(:narrower) }
  if is_possible(:overlapping) { bits |= bit_of(:overlapping) }
  if is_possible(:distinct) { bits |= bit_of(:distinct) }
  Possible { bits }
}

pub fn Possible.anything() -> Possible { Possible { bits: 31 } }

pub fn Possible.only(relation: Relation) -> Possible {
  claim every other: Relation { result.has(other) == (other == relation) }

  Possible.those(other => other == relation)
}

pub fn Possible.has(self, relation: Relation) -> Bool { (@bits & bit_of(relation)) != 0 }

pub fn Possible.list(self) -> List<Relation> {
  claim every relation: Relation { result.has(relation) == @has(relation) }
  claim (result.size == 1) == (@settled() is not none)

  Relation.all.filter(relation => @has(relation))
}

// The relation that's established, which it is once all the others are ruled out.
pub fn Possible.settled(self) -> Relation? {
  claim every relation: Relation { (result == relation) == (self == Possible.only(relation)) }

  Relation.all.first_where(relation => self == Possible.only(relation))
}

// What's possible after one more step.
pub fn Possible.then(self, step: Relation) -> Possible {
  claim every outcome: Relation {
    result.has(outcome) == any so_far: Relation { @has(so_far) and can_give(so_far, step, outcome) }
  }

  Possible { bits: after_a_step[Int(@bits) * 5 + Int(step)] }
}

// The answers of `then`, worked out when the page is built.
const after_a_step: List<Bits> = List.filled_by(32 * 5, at => {
  (before, step) = (Possible { bits: u8(at / 5) }, Relation.all[at % 5])
  Possible.those(
    outcome => Relation.all.any(so_far => before.has(so_far) and can_give(so_far, step, outcome))
  ).bits
})

// What's left when two lines of reasoning about the same two meanings are both believed.
pub fn Possible.intersect(self, other: Possible) -> Possible {
  claim every relation: Relation {
    result.has(relation) == (@has(relation) and other.has(relation))
  }

  Possible.those(relation => @has(relation) and other.has(relation))
}
