// Whether what's known about two meanings supports translating one by the other.
import ./chain { Chain, one_direction_settles }
import ./contradictions { Audit, is_undisputed }
import ./relation { Possible, Relation }

pub table Support | allows_translation: Bool | label: Str        | tone: Literal {
  equivalent      | true                     | "equivalent"      | "success"
  partial         | true                     | "a partial match" | "warning"
  // The meanings have cases in common, but nobody could say how they differ.
  unsettled       | false                    | "unsettled"       | "danger"
  // For all that's known, they have no case in common.
  unsupported     | false                    | "unsupported"     | "danger"
  distinct        | false                    | "ruled out"       | "danger"
  disputed        | false                    | "disputed"        | "danger"
  // The search for contradictions stopped short of one of the links.
  unchecked       | false                    | "unchecked"       | "danger"
}

pub fn support_of(possible: Possible) -> Support {
  claim (result == :equivalent) == (possible == Possible.only(:equal))
  claim result.allows_translation == (possible.settled() is some(known) and known != :distinct)
  claim (result == :distinct) == (possible == Possible.only(:distinct))
  claim (result == :unsettled) == (possible.settled() is none and not possible.has(:distinct))
  claim result != :disputed and result != :unchecked

  // She's never told that a term will do while it might have nothing in common with the original.
  claim if result.allows_translation { not possible.has(:distinct) }

  match possible.settled() {
    some(:equal) => :equivalent
    some(:distinct) => :distinct
    some(_) => :partial
    none => if possible.has(:distinct) { :unsupported } else { :unsettled }
  }
}

// Whatever a chain seems to show, it's no support while one of its links is disputed or unchecked.
pub fn judge(chain: Chain, audit: Audit) -> Support {
  claim if not is_undisputed(chain, audit.contradictions) {
    result == :disputed
  } else if audit.clears(chain) {
    result == support_of(chain.possible)
  } else {
    result == :unchecked
  }

  claim result.allows_translation
    == (audit.clears(chain) and chain.possible.settled() is some(known) and known != :distinct)

  match audit.standing_along(chain) {
    :cleared => support_of(chain.possible)
    :disputed => :disputed
    :unchecked => :unchecked
  }
}

// She isn't warned off a sound chain: one whose hops only keep or widen the meaning, or only keep
// or narrow it, supports a translation unless one of its own links is disputed or unchecked.
pub proof fn a_chain_in_one_direction_is_accepted(chain: Chain, direction: Relation, audit: Audit) {
  require direction is :broader | :narrower
  require every hop in chain.hops { hop.relation == :equal or hop.relation == direction }
  require audit.clears(chain)
  claim judge(chain, audit).allows_translation

  one_direction_settles(chain.hops, direction)
}

// The position of the hop at which the chain stopped supporting a translation.
pub fn breaking_hop(chain: Chain, audit: Audit) -> Size? {
  chain.stages().find_where(stage => not judge(stage, audit).allows_translation)
}
