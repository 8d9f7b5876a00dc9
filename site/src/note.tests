import ./chain { follow }
import ./link { Link, MeaningId }
import ./relation { Relation }
import ./routes { Network }
import ./web { Meaning }

// The note on a trail through the terms t0, t1 and so on.
fn note_after(steps: [Relation], language: Language) -> Note {
  var web = Web()
  ids = List.filled_by(steps.size + 1, i => web.add_meaning(Meaning {
    term: "t{i}",
    country: "Quebec",
    source: "Code",
  }))

  for i, relation in steps {
    _ = web.add_link(Link { from: ids[i], relation, to: ids[i + 1], source: "Book" })
  }

  trail = follow(web.links, ids[0], web.links.keys())
  draft_note(web, Finding(trail, Network(web.links), []), language)
}

const openings: List<(List<Relation>, Text, Text)> = [
  ([:equal, :equal], "are equivalent:", "son equivalentes"),
  ([:broader], "“t0” (Quebec) is broader", "«t0» (Quebec) es un concepto más amplio"),
  ([:narrower], "“t0” (Quebec) is narrower", "«t0» (Quebec) es un concepto más restringido"),
  ([:overlapping], "match only in part", "solo coinciden en parte"),
  ([:distinct], "no case in common", "ningún supuesto"),
  ([:broader, :narrower], "do not establish that they are", "no acreditan su equivalencia"),
  ([:narrower, :broader], "do not establish any", "no acreditan correspondencia"),
]

test "a note says what the trail shows, and cites a link for each hop" {
  (steps, english, spanish) = each(openings)
  expect note_after(steps, :english).opening.contains(english)
  expect note_after(steps, :spanish).opening.contains(spanish)
  expect note_after(steps, :english).basis.size == steps.size
}
