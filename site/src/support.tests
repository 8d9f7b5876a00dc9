import ./helpers { chain_of }
import ./relation { Relation }
import ./venn_model { Number }

fn support_after(steps: [Relation]) -> Support { support_of(chain_of(steps).possible) }

expect support_after([:equal, :equal]) == :equivalent
expect support_after([:narrower, :equal, :narrower]) == :partial
expect support_after([:equal, :overlapping]) == :partial
expect support_after([:broader, :narrower]) == :unsettled
expect support_after([:narrower, :broader]) == :unsupported
expect support_after([:overlapping, :overlapping]) == :unsupported
expect support_after([:narrower, :distinct]) == :distinct
expect breaking_hop(chain_of([:narrower, :equal, :broader, :equal]), Set(), Set()) == 2

test "a chain that has broken never supports a translation again" (steps: List<Relation>) {
  expect (breaking_hop(chain_of(steps), Set(), Set()) is none)
    == support_after(steps).allows_translation
}

test "the break is marked at the first hop where the verdict stops giving support" (
  steps: List<Relation>,
  drawn: List<Number>,
) {
  disputed = Set.of(drawn.map(id => LinkId(id)))
  at = breaking_hop(chain_of(steps), disputed, Set()) else steps.size
  for count in 0..=steps.size {
    expect judge(chain_of(steps[..count]), disputed, Set()).allows_translation == (count <= at)
  }
}
