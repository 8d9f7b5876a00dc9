// The sentences in which the page reports what's known.
import ./chain { Chain }
import ./contradictions { Audit }
import ./link { Hop }
import ./names { Names }
import ./relation { Possible }
import ./support { breaking_hop, support_of }

// Joins items as in "a, b or c".
pub fn listed(items: [Text], conjunction: Str) -> Text {
  if items.size < 2 { return items.join("") }
  "{items[..items.size - 1].join(", ")} {conjunction} {items[items.size - 1]}"
}

// A few words for what's left, such as "narrower or overlapping".
pub fn summary(possible: Possible) -> Text {
  if possible == Possible.anything() { return "nothing can be said" }
  listed(possible.list().map(relation => "{relation.name}"), "or")
}

pub fn statement(names: Names, hop: Hop) -> Text {
  "{names[hop.from].text()} {hop.relation.phrase} {names[hop.to].text()}"
}

// What the chain means for someone who wants to translate its first term by its last.
pub fn advice(names: Names, chain: Chain) -> Text {
  (first, last) = (names[chain.start].text(), names[chain.end].text())
  match chain.possible.settled() {
    some(:equal) => "Every hop keeps the meaning, so one term can stand for the other."
    some(:narrower) => "Translate with a note: {last} takes in cases that {first} does not."
    some(:broader) => "Translate with a note: {last} leaves out cases that {first} covers."
    some(:overlapping) => "Translate with a note: they share some cases, and each has others."
    some(:distinct) => "They have no case in common."
    none if support_of(chain.possible) == :unsettled =>
      "They share some cases, but this chain can’t say how they differ."
    none => "For all that this chain shows, they may have no case in common."
  }
}

// Why the chain stopped supporting a translation, if it has.
pub fn reason_for_break(chain: Chain, audit: Audit) -> Str? {
  at = try breaking_hop(chain, audit)
  match audit.standing_of(chain.hops[at].link) {
    :disputed => return "Your sources disagree about this hop."
    :unchecked => return "This hop hasn’t been checked against your other sources."
    :cleared => {}
  }

  before = if at == 0 { none } else { chain.stages()[at - 1].possible.settled() }
  match (before, chain.hops[at].relation) {
    (_, :distinct) => "This hop leaves the meaning altogether."
    (some(:narrower), :broader) => "Widening and then narrowing never leads back to an equivalent. Two parts of one whole need not even meet."
    (some(:broader), :narrower) => "Narrowing and then widening never leads back to an equivalent. It only shows a part in common."
    else => "An overlap doesn’t say which cases are shared, so it loses track when joined to another change."
  }
}
