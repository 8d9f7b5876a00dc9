import ./budget { Limits }
import ./helpers { in_a_row, web_named, web_of }
import ./link { Filled, Link }
import ./names { names_in }
import ./note { Stance }
import ./note_helpers { full_note_on }
import ./path_model { Drawn, facts_at, is_in_an_impossible_loop, paths, tangle }
import ./relation { Relation }
import ./venn_model { Number, can_all_be_true, facts_from, meaning_count, relations_left }
import ./web { SeenLink }

// The note on a trail through the terms t0, t1 and so on.
fn note_after(steps: [Relation], language: Language) -> FullNote {
  web = web_of(steps.size + 1, in_a_row(steps))
  full_note_on(web, List.filled_by(steps.size, at => Int(at)), language)
}

const openings: List<(List<Relation>, Text, Text)> = [
  ([:equal, :equal], "are equivalent:", "son equivalentes"),
  ([:broader], "“t0” (Quebec) is broader", "«t0» (Quebec) es un concepto más amplio"),
  ([:narrower], "“t0” (Quebec) is narrower", "«t0» (Quebec) es un concepto más restringido"),
  ([:overlapping], "match only in part", "solo coinciden en parte"),
  ([:distinct], "no case in common", "ningún supuesto"),
  (
    [:broader, :narrower],
    "share some cases, but the sources cited do not establish that they are equivalent",
    "no acreditan su equivalencia",
  ),
  ([:narrower, :broader], "do not establish any", "no acreditan correspondencia"),
]

test "a note says what the trail shows, and cites a link for each hop" {
  (steps, english, spanish) = each(openings)
  expect note_after(steps, :english).opening.contains(english)
  expect note_after(steps, :spanish).opening.contains(spanish)
  expect note_after(steps, :english).basis.size == steps.size
}

const differences: List<(List<Relation>, Text, Text)> = [
  (
    [:overlapping, :narrower],
    "B covers cases that A does not. They share some cases.",
    "B abarca supuestos ajenos a A. Comparten algunos supuestos.",
  ),
  (
    [:broader, :overlapping],
    "A covers cases that B does not. They share some cases.",
    "A abarca supuestos ajenos a B. Comparten algunos supuestos.",
  ),
  (
    [:narrower, :overlapping],
    "B covers cases that A does not. The sources cited do not establish that they share any case.",
    "B abarca supuestos ajenos a A. Las fuentes citadas no acreditan que compartan supuesto alguno.",
  ),
  (
    [:broader, :distinct],
    "A covers cases that B does not. The sources cited do not establish that they share any case.",
    "A abarca supuestos ajenos a B. Las fuentes citadas no acreditan que compartan supuesto alguno.",
  ),
]

test "when equal is ruled out, a note says which term covers more, and whether they meet" {
  (steps, english, spanish) = each(differences)
  expect note_after(steps, :english).opening
      .replace("“t0” (Quebec)", "A")
      .replace("“t2” (Quebec)", "B")
    == "A and B are not equivalent: {english}"
  expect note_after(steps, :spanish).opening
      .replace("«t0» (Quebec)", "A")
      .replace("«t2» (Quebec)", "B")
    == "A y B no son equivalentes: {spanish}"
}

test "two routes together can show that each term covers cases that the other doesn't" {
  web = web_named(
    [("A", "Spain"), ("B", "France"), ("C", "Ireland"), ("D", "Peru")],
    [(0, :narrower, 1), (1, :overlapping, 2), (0, :overlapping, 3), (3, :distinct, 2)],
  )
  note = full_note_on(web, [0, 1], :english)
  expect note.opening
    == "“A” (Spain) and “C” (Ireland) are not equivalent: each covers cases "
      + "that the other does not. The sources cited do not establish that they share any case."
  expect note.basis.size == 4
  expect full_note_on(web, [0, 1], :spanish).opening
    == "«A» (España) y «C» (Irlanda) no son equivalentes: cada término abarca supuestos ajenos al "
      + "otro. Las fuentes citadas no acreditan que compartan supuesto alguno."
}

fn stance_for(left: [Relation]) -> Stance {
  if left is [only] { return :established(only) }
  if left.has(:equal) {
    return if left.has(:distinct) { :unknown } else { :related }
  }

  match (left.has(:narrower), left.has(:broader)) {
    (true, false) => :different(:last, not left.has(:distinct))
    (false, true) => :different(:first, not left.has(:distinct))
    (false, false) => :different(:each, not left.has(:distinct))
    (true, true) => panic("the note has no words for this")
  }
}

fn in_quebec(term: Str) -> OpeningTerm {
  OpeningTerm { introduced: "“{term}” (Quebec)", repeated: "“{term}” (Quebec)" }
}

test "on any trail, a note says what the undisputed links show, and its sources bear it out" (
  drawn: Drawn,
) {
  facts = facts_from(drawn)
  undisputed = facts.filter(fact => not is_in_an_impossible_loop(facts, fact))
  web = web_of(meaning_count, facts)

  for path in paths(facts, 0, 1) {
    note = full_note_on(web, path, :english)
    books = List.filled_by(facts.size, at => Int(at))
    cited = facts_at(facts, books.filter(at => note.text().contains("[Book {at}]")))

    if path.all(at => undisputed.has(facts[at])) {
      stance = stance_for(relations_left(undisputed, 0, 1))
      expect note.opening == opening(:english, stance, in_quebec("t0"), in_quebec("t1"))
      expect cited.all(fact => undisputed.has(fact))
      expect stance_for(relations_left(cited, 0, 1)) == stance
    } else {
      expect note.opening.ends_with("conflict, so no correspondence is asserted.")
      expect not can_all_be_true(cited)
    }
  }
}

test "wherever the search stops, a note vouches for nothing through an impossible loop" (
  drawn: Drawn,
  seed: u64,
) {
  facts = each(facts_from(drawn), tangle(seed))
  web = web_of(meaning_count, facts)
  limits = Limits { quick: Int(seed % 1500), full: Int(seed / 1500 % 200) }

  for path in paths(facts, 0, 1) {
    note = full_note_on(web, path, :english, limits: limits)
    if note.opening.ends_with("so no correspondence is asserted.") { continue }
    for at, fact in facts {
      expect not (note.text().contains("[Book {at}]") and is_in_an_impossible_loop(facts, fact))
    }
  }
}

test "a note cites both routes when it takes both, and no link beside them" {
  web = web_of(5, [
    (0, :broader, 1), (1, :overlapping, 3), (0, :overlapping, 2), (2, :narrower, 3),
    (0, :broader, 4), (4, :distinct, 3),
  ])
  note = full_note_on(web, [0, 1], :english)
  expect note.opening.contains("match only in part")
  expect note.basis == [
    "“t0” (Quebec) is broader than “t1” (Quebec) [Book 0].",
    "“t1” (Quebec) overlaps “t3” (Quebec) [Book 1].",
    "“t0” (Quebec) overlaps “t2” (Quebec) [Book 2].",
    "“t2” (Quebec) is narrower than “t3” (Quebec) [Book 3].",
  ]
}

test "a Spanish citation names its link's relation" {
  (relation, phrase) = each(
    (Relation.equal, "equivale a"),
    (Relation.broader, "es más amplio que"),
    (Relation.narrower, "es más restringido que"),
    (Relation.overlapping, "coincide en parte con"),
    (Relation.distinct, "es distinto de"),
  )
  expect note_after([relation], :spanish).basis
    == ["«t0» (Quebec) {phrase} «t1» (Quebec) [Book 0]."]
}

// A remark may say "both" or "the former", so it's only true beside the link it was written for.
test "a note quotes the remark of each link that it cites, and only right after that link" (
  drawn: Drawn,
  language: Language,
) {
  facts = facts_from(drawn)
  var web = web_of(meaning_count, facts)
  for at, id in web.links.keys() {
    link = copy web.link(id)
    web.change_link(SeenLink { id, link }, Link { ..link, remark: "Remark {at}." })
  }

  for path in paths(facts, 0, 1) {
    text = full_note_on(web, path, language).text()
    for at in 0..facts.size {
      expect not text.replace("[Book {at}]. Remark {at}.", "").contains("Remark {at}.")
      expect text.contains("Remark {at}.") == text.contains("[Book {at}]")
    }
  }
}

// Text that's pasted from a statute may have split accents, soft hyphens and odd spaces.
const terms: List<Filled> = [
  "daño moral",
  "dan\u{303}o moral",
  "daño  moral",
  "daño\u{a0}moral",
  "daño mo\u{ad}ral",
  "dano moral",
]

const places: List<Filled> = [
  "United States",
  "Estados Unidos",
  "estados unidos",
  "Estados  Unidos",
  "Québec",
  "Que\u{301}bec",
]

fn as_it_looks(text: Str) -> Text {
  text
    .replace("n\u{303}", "ñ")
    .replace("e\u{301}", "é")
    .replace("\u{ad}", "")
    .replace("\u{a0}", " ")
    .replace("  ", " ")
}

test "no two meanings look the same, on the page or in a note" (drawn: List<(Number, Number)>) {
  web = web_named(drawn.map(((term, country)) => (terms[term], places[country])), [])
  ids = web.meanings.keys()
  names = names_in(web)
  quoted = QuotedWeb(web, names)
  expect Set.of(names.map((_, name) => as_it_looks(name.text()))).size == ids.size
  for language in Language.all {
    expect Set.of(ids.map(id => as_it_looks(term_with_country(quoted.meaning(id), language)))).size
      == ids.size
  }
}
