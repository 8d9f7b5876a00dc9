// Here a meaning is a set of bits, one for each case that it covers.
fn relation_of(a: Int, b: Int) -> Relation {
  shared = a & b
  if a == b { return :equal }
  if shared == b { return :broader }
  if shared == a { return :narrower }
  if shared == 0 { :distinct } else { :overlapping }
}

test "the table allows exactly the outcomes that some Venn diagram shows" {
  // Three circles have seven regions, each of which is empty or isn't.
  var shown = Set<(Relation, Relation, Relation)>()
  for filled in 0..128 {
    (a, b, c) = (filled & 0b1010101, filled & 0b1100110, filled & 0b1111000)
    if a == 0 or b == 0 or c == 0 { continue }
    shown.add((relation_of(a, b), relation_of(b, c), relation_of(a, c)))
  }

  (first, second, outcome) = (each(Relation.all), each(Relation.all), each(Relation.all))
  expect can_give(first, second, outcome) == shown.has((first, second, outcome))
}

expect Possible.only(:narrower).then(:narrower).settled() == :narrower
expect Possible.only(:narrower).then(:broader) == Possible.anything()
expect Possible.only(:broader).then(:narrower).list() == [:equal, :broader, :narrower, :overlapping]
expect Possible.only(:broader).intersect(Possible.only(:equal)).list().is_empty()
