// Whether what's known about two meanings supports translating one by the other.
import ./chain { Chain, one_direction_settles }
import ./link { LinkId }
import ./relation { Possible, Relation }

pub table Support | allows_translation: Bool | label: Str        | tone: Literal {
  equivalent      | true                     | "equivalent"      | "success"
  partial         | true                     | "a partial match" | "warning"
  // The meanings have cases in common, but nobody could say how they differ.
  unsettled       | false                    | "unsettled"       | "danger"
  // For all that's known, they have no case in common.
  unsupported     | false                    | "unsupported"     | "danger"
  distinct        | false                    | "ruled out"       | "danger"
  disputed        | false                    | "disputed"        | "danger"
  // The search for contradictions stopped short of one of the links.
  unchecked       | false                    | "unchecked"       | "danger"
}

pub fn support_of(possible: Possible) -> Support {
  claim (result == :equivalent) == (possible == Possible.only(:equal))
  claim result.allows_translation == (possible.settled() is some(known) and known != :distinct)
  claim (result == :distinct) == (possible == Possible.only(:distinct))
  claim (result == :unsettled) == (possible.settled() is none and not possible.has(:distinct))
  claim result != :disputed and result != :unchecked

  // She's never told that a term will do while it might have nothing in common with the original.
  claim if result.allows_translation { not possible.has(:distinct) }

  match possible.settled() {
    some(:equal) => :equivalent
    some(:distinct) => :distinct
    some(_) => :partial
    none => if possible.has(:distinct) { :unsupported } else { :unsettled }
  }
}

// Whatever a chain seems to show, it's no support while one of its links is disputed or unchecked.
pub fn judge(chain: Chain, disputed: Set<LinkId>, unchecked: Set<LinkId>) -> Support {
  spec is_undisputed = every hop in chain.hops { not disputed.has(hop.link) }
  spec is_checked = every hop in chain.hops { not unchecked.has(hop.link) }
  claim if not is_undisputed {
    result == :disputed
  } else if is_checked {
    result == support_of(chain.possible)
  } else {
    result == :unchecked
  }

  claim result.allows_translation
    == (is_undisputed
      and is_checked
      and chain.possible.settled() is some(known)
      and known != :distinct)

  if chain.hops.any(hop => disputed.has(hop.link)) { return :disputed }
  if chain.hops.any(hop => unchecked.has(hop.link)) { return :unchecked }
  support_of(chain.possible)
}

// She isn't warned off a sound chain: one whose hops only keep or widen the meaning, or only keep
// or narrow it, supports a translation unless one of its own links is disputed or unchecked.
pub proof fn a_chain_in_one_direction_is_accepted(
  chain: Chain,
  direction: Relation,
  disputed: Set<LinkId>,
  unchecked: Set<LinkId>,
) {
  require direction is :broader | :narrower
  require every hop in chain.hops { hop.relation == :equal or hop.relation == direction }
  require every hop in chain.hops { not disputed.has(hop.link) and not unchecked.has(hop.link) }
  claim judge(chain, disputed, unchecked).allows_translation

  one_direction_settles(chain.hops, direction)
}

// The position of the hop at which the chain stopped supporting a translation.
pub fn breaking_hop(chain: Chain, disputed: Set<LinkId>, unchecked: Set<LinkId>) -> Size? {
  chain.stages().find_where(stage => not judge(stage, disputed, unchecked).allows_translation)
}
