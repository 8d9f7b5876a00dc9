test "each picture shows the relation that it stands for" {
  relation = each(Relation.all)
  (first, last) = circles(relation)
  apart = (first.x - last.x).abs()
  expect (apart + last.radius <= first.radius) == (relation is :equal | :broader)
  expect (apart + first.radius <= last.radius) == (relation is :equal | :narrower)
  expect (apart > first.radius + last.radius) == (relation == :distinct)
}
