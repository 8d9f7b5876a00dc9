import ../relation { Relation }

data Circle { x: Int, radius: Int }

fn circle(x: Int, radius: Int) -> Circle { Circle { x, radius } }

table circles(relation: Relation) -> (Circle, Circle) {
  :equal       => (circle(32, 16), circle(32, 16))
  :broader     => (circle(32, 18), circle(36, 9))
  :narrower    => (circle(28, 9), circle(32, 18))
  :overlapping => (circle(23, 15), circle(41, 15))
  :distinct    => (circle(15, 13), circle(49, 13))
}

// A relation as two circles. The first meaning's has a solid edge, and the last one's is dashed.
pub view Venn(relation: Relation) {
  (first, last) = circles(relation)

  <svg class="venn" viewBox="0 0 64 40" aria-hidden="true">
    <circle class="first" cx={first.x} cy="20" r={first.radius}/>
    <circle class="last" cx={last.x} cy="20" r={last.radius}/>
  </svg>
}
