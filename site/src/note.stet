// What a translator's note asserts and cites, whatever its length or language.
import ./budget { Limits }
import ./chain { Chain }
import ./contradictions {
  Audit, Contradiction, disputed_links, find_contradictions, is_as_recorded, is_disputed,
}
import ./coverage {
  World, covers_something, is_true, share_a_case, the_listed_links_are_enough, true_relation,
}
import ./finding { Finding }
import ./inquiry { is_unrebutted }
import ./link { Hop, LinkId, Links }
import ./overruled { Overruled, has_nothing_idle, is_enough, overruled_by }
import ./relation { Possible, Relation }
import ./routes { Network }
import ./web { Web }

part proofs/note

// Which of a note's two terms is known to cover cases that the other doesn't.
pub type Excess = first | last | each

// What the note asserts.
pub type Stance =
  | established(Relation)
  | different(excess: Excess, shares_cases: Bool)  // Several relations are left, but not equal.
  | related                                        // They share some cases, and may be equal.
  | unknown
  | disputed
  | unchecked  // The search for contradictions stopped short.

pub fn stance_on(finding: Finding) -> Stance {
  // A note never vouches for a relation while the trail is in doubt, or another is still possible.
  claim if result is :established(relation) {
    finding.is_cleared() and finding.possible() == Possible.only(relation)
  }

  claim if result == :related { not finding.possible().has(:distinct) }

  // Nor does it hold back what's known.
  claim (result == :disputed) == not finding.disputes.is_empty()
  claim (result == :unchecked) == (finding.standing == :unchecked)
  claim if finding.is_cleared() and finding.possible().settled() is some(relation) {
    result == :established(relation)
  }

  claim if result == :unknown { finding.possible().has(:distinct) }
  claim (result is :different(_, _))
    == (finding.is_cleared()
      and finding.possible().list().size > 1
      and not finding.possible().has(:equal))

  claim if result is :different(excess, shares_cases) {
    (excess == :last) == finding.possible().has(:narrower)
      and (excess == :first) == finding.possible().has(:broader)
      and shares_cases == not finding.possible().has(:distinct)
  }

  if finding.standing == :disputed { return :disputed }
  if finding.standing == :unchecked { return :unchecked }
  possible = finding.possible()
  if possible.settled() is some(relation) { return :established(relation) }
  shares_cases = not possible.has(:distinct)
  if possible.list().size > 1 and not possible.has(:equal) {
    return :different(excess_in(possible), shares_cases)
  }

  if shares_cases { :related } else { :unknown }
}

fn excess_in(possible: Possible) -> Excess {
  if possible.has(:narrower) { :last } else if possible.has(:broader) { :first } else { :each }
}

// The set-aside links that the note owns up to. One on a disputed or unchecked trail asserts
// nothing, so it has overruled nothing.
pub fn links_not_followed(finding: Finding, whole: Network) -> Overruled {
  claim if finding.is_cleared() {
    is_enough(result.links, cited_links(finding), whole.links)
      and (result.has_stopped or has_nothing_idle(result.links, cited_links(finding), whole.links))
  } else {
    result.links.is_empty()
  }

  if finding.is_cleared() { overruled_by(cited_links(finding), whole) } else { Overruled {} }
}

// The hops of the routes that the note relies on and both sides of each dispute, once each.
pub fn cited_links(finding: Finding) -> List<LinkId> {
  claim every id: LinkId {
    result.has(id) == is_called_for(id, finding.grounds(), finding.disputes)
  }

  claim every later in 0..result.size {
    every earlier in 0..later { result[earlier] != result[later] }
  }

  Set.of(links_along(finding.grounds()) + disputed_links(finding.disputes).keys()).keys()
}

fn links_along(routes: [Chain]) -> List<LinkId> {
  claim every id: LinkId {
    result.has(id) == any route in routes { route.goes_by(id) }
  }

  routes.flat_map(route => route.link_ids())
}

spec fn is_called_for(id: LinkId, grounds: [Chain], disputes: [Contradiction]) -> Bool {
  is_disputed(id, disputes) or any route in grounds { route.goes_by(id) }
}
