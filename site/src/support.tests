import ./contradictions { find_contradictions }
import ./helpers { chain_of, in_a_row, links_of }
import ./link { LinkId }
import ./relation { Relation }
import ./routes { Network }
import ./venn_model { Number }

fn support_after(steps: [Relation]) -> Support { support_of(chain_of(steps).possible) }

// The audit of these steps, when another link contradicts each of those at these positions.
fn audit_of(steps: [Relation], disputed: [Number]) -> Audit {
  var facts = in_a_row(steps)
  for at in Set.of(disputed) {
    step = steps.get(at) else continue
    facts.push((at, if step == :equal { :distinct } else { :equal }, at + 1))
  }

  find_contradictions(Network(links_of(facts)))
}

fn break_after(steps: [Relation]) -> Size? { breaking_hop(chain_of(steps), audit_of(steps, [])) }

expect support_after([:equal, :equal]) == :equivalent
expect support_after([:narrower, :equal, :narrower]) == :partial
expect support_after([:equal, :overlapping]) == :partial
expect support_after([:broader, :narrower]) == :unsettled
expect support_after([:narrower, :broader]) == :unsupported
expect support_after([:overlapping, :overlapping]) == :unsupported
expect support_after([:narrower, :distinct]) == :distinct
expect break_after([:narrower, :equal, :broader, :equal]) == 2

test "a chain that has broken never supports a translation again" (steps: List<Relation>) {
  expect (break_after(steps) is none) == support_after(steps).allows_translation
}

test "the break is marked at the first hop where the verdict stops giving support" (
  steps: List<Relation>,
  drawn: List<Number>,
) {
  audit = audit_of(steps, drawn)
  expect drawn.all(id => id >= steps.size or audit.standing_of(LinkId(id)) == :disputed)
  at = breaking_hop(chain_of(steps), audit) else steps.size
  for count in 0..=steps.size {
    expect judge(chain_of(steps[..count]), audit).allows_translation == (count <= at)
  }
}
