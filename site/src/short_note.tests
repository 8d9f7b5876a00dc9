import random
import ./bidi_model { as_displayed }
import ./full_note { FullNote }
import ./helpers { in_a_row, web_named, web_of, with_aside }
import ./link { Filled, Link }
import ./note_helpers { full_note_on, short_note_on }
import ./path_model { Drawn, paths, tangle }
import ./relation { Relation }
import ./venn_model { Fact, facts_from, meaning_count }
import ./web { Meaning }

test "an opening that mentions its terms twice gives their countries once" {
  (steps, language, difference) = each(
    (
      [Relation.overlapping, :narrower],
      Language.english,
      ": “t2” covers cases that “t0” does not.",
    ),
    ([Relation.broader, :overlapping], Language.english, ": “t0” covers cases that “t2” does not."),
    ([Relation.overlapping, :narrower], Language.spanish, ": «t2» abarca supuestos ajenos a «t0»."),
    ([Relation.broader, :overlapping], Language.spanish, ": «t0» abarca supuestos ajenos a «t2»."),
  )
  expect short_note_on(web_of(3, in_a_row(steps)), [0, 1], language).contains(difference)
}

// A slow model, which cuts the full note down as she would by hand. The web has no remarks.
fn cut_down(full: FullNote) -> Text {
  basis = full.basis.join(" ").replace("]. ", "]; ")
  var text = "{full.language.heading} {full.opening} {full.language.basis} {basis}"
  for i, line in full.not_followed {
    if i == 0 { text.add(" {full.not_followed_heading}") }
    text.add(" {line}")
  }

  for i in 0..meaning_count {
    for term in ["“t{i}”", "«t{i}»"] {
      (before, some(after)) = text.cut_text("{term} (Quebec)") else continue
      text = "{before}{term} (Quebec){after.replace("{term} (Quebec)", term)}"
    }
  }

  text
}

test "on any trail, the short note is the full one cut down" (
  drawn: Drawn,
  seed: u64,
  language: Language,
) {
  facts = each(facts_from(drawn), tangle(seed))
  aside_count = facts.size / 3
  web = with_aside(web_of(meaning_count, facts), List.filled_by(aside_count, at => Int(at)))
  for path in paths(facts[aside_count..], 0, 1) {
    expect short_note_on(web, path, language) == cut_down(full_note_on(web, path, language))
  }
}

test "two meanings that read the same keep their brackets, and the others don't" {
  twin: Filled = each("daño", "dan\u{303}o", "da\u{ad}ño")
  web = web_named(
    [("daño", "Spain"), (twin, "Peru"), ("harm", "Ireland")],
    [(0, :narrower, 1), (1, :equal, 2)],
  )
  expect short_note_on(web, [0, 1], :english)
    == "Translator’s note: “daño” (Spain) is narrower than “harm” (Ireland), which also covers "
      + "other cases. Basis: “daño” (Spain) is narrower than “{twin}” (Peru) [Book]; "
      + "“{twin}” (Peru) is equal to “harm” [Book]."
}

test "terms that differ only in a capital or an apostrophe keep their brackets" {
  (first, second): (Filled, Filled) = each(("Robo", "robo"), ("droit d'auteur", "droit d’auteur"))
  web = web_named(
    [(first, "Spain"), (second, "Mexico"), ("vol", "France")],
    [(0, :narrower, 1), (1, :equal, 2)],
  )
  expect short_note_on(web, [0, 1], :english)
    == "Translator’s note: “{first}” (Spain) is narrower than “vol” (France), which also covers "
      + "other cases. Basis: “{first}” (Spain) is narrower than “{second}” (Mexico) [Book]; "
      + "“{second}” (Mexico) is equal to “vol” [Book]."
}

// A reader would take the spellings in one row for the same term, and those in two for different.
const spellings: List<List<Filled>> = [
  ["délit d'initié", "Délit d’initié", "DÉLIT D‘INITIÉ", "de\u{301}lit  dʼinitie\u{301}"],
  ["delit d'initie", "DELIT D’INITIE"],
  ["Straßenraub", "STRASSENRAUB"],
  ["κλέφτης", "ΚΛΈΦΤΗΣ"],
  ["кража", "Кража"],
  ["icra", "İcra"],
  ["hırsızlık", "HIRSIZLIK"],
]

test "two terms keep their brackets just when a reader would take them for one" {
  (row, other_row) = (each(spellings), each(spellings))
  for first in row {
    for second in other_row {
      web = web_named([(first, "Spain"), (second, "Peru")], [(0, :equal, 1)])
      basis = if row == other_row {
        "Basis: “{first}” (Spain) is equal to “{second}” (Peru) [Book]."
      } else {
        "Basis: “{first}” is equal to “{second}” [Book]."
      }

      expect short_note_on(web, [0], :english).ends_with(basis)
    }
  }
}

test "a sense keeps its number only while another of that spelling is in the note" {
  web = web_named(
    [("robo", "Spain"), ("robo", "España"), ("vol", "France")],
    [(0, :equal, 2), (2, :broader, 1)],
  )
  expect short_note_on(web, [0], :spanish)
    == "N. de la T.: «robo» (España, acepción 1) y «vol» (Francia) son equivalentes: abarcan los "
      + "mismos supuestos. Fundamento: «robo» equivale a «vol» [Book]."
  expect short_note_on(web, [0, 1], :spanish).ends_with(
    "Fundamento: «robo» (España, acepción 1) equivale a «vol» (Francia) [Book]; "
      + "«vol» es más amplio que «robo» (España, acepción 2) [Book]."
  )
}

test "a namesake counts though it's only in a link that wasn't followed" {
  web = web_named(
    [("robo", "Spain"), ("vol", "France"), ("robo", "Mexico")],
    [(0, :narrower, 1), (0, :equal, 2), (2, :equal, 1)],
  )
  expect short_note_on(with_aside(web, [1, 2]), [0], :english).ends_with(
    "Basis: “robo” (Spain) is narrower than “vol” [Book]. Sources not followed: "
      + "“robo” (Spain) is equal to “robo” (Mexico) [Book]. Reason: Reason 1. "
      + "“robo” (Mexico) is equal to “vol” [Book]. Reason: Reason 2."
  )
}

// The short note on t0 being equal to t1, which overrules a link that says that they're distinct.
fn note_quoting(source: Filled, reason: Filled) -> Text {
  var web = web_of(2, [])
  [from, to] = web.meanings.keys() else panic("the web has two meanings")
  _ = web.add_link(Link { from, relation: :equal, to, source, remark: "A remark." })
  _ = web.add_link(Link { from, relation: :distinct, to, source, remark: "Another.", reason })
  short_note_on(web, [0], :english)
}

fn expected_quoting(source: Str, reason: Str) -> Text {
  "Translator’s note: “t0” (Quebec) and “t1” (Quebec) are equivalent: they cover the same cases. "
    + "Basis: “t0” is equal to “t1” [{source}]. "
    + "Sources not followed: “t0” is distinct from “t1” [{source}]. Reason: {reason}"
}

test "her sources and reasons are quoted as she wrote them, though they look like the note" {
  words: Filled = each("On “t0” (Quebec) and “t1” (Quebec).", "1. See [a]. Basis:  b; c?")
  expect note_quoting(words, words) == expected_quoting(words, words)
}

test "a line break in her own words doesn't break the paragraph" {
  words: Filled = each("Old\nlaw", "Old \r\n\r\n law", "Old\u{2028}law", "Old\u{b}law")
  expect note_quoting(words, words) == expected_quoting("Old law", "Old law.")
}

const writings: List<Text> = ["law", "3 law", "דין", "قانون 3", "قانون law", "٣٤"]

// A web in which all her words are drawn from the writings, and then put through `write`.
fn web_in_any_script(facts: [Fact], seed: u64, write: fn(Str) -> Text) -> Web {
  var rng = random.new(seed), web = Web()
  ids = List.filled_by(meaning_count, _ => {
    [term, country, source, definition] =
      List.filled_by(4, _ => write(writings[rng.below(writings.size)])) else panic("there are four")
    web.add_meaning(Meaning { term, country, source, definition })
  })

  for at, (from, relation, to) in facts {
    [source, remark, reason] = List.filled_by(3, _ => write(writings[rng.below(writings.size)]))
      else panic("there are three")
    link = Link { from: ids[from], relation, to: ids[to], source, remark }
    _ = web.add_link(if at < facts.size / 3 { Link { ..link, reason } } else { link })
  }

  web
}

test "in any script, a note shows each of her texts as it would look alone, in its own place" (
  drawn: Drawn,
  seed: u64,
  language: Language,
) {
  facts = each(facts_from(drawn), tangle(seed))
  typed = web_in_any_script(facts, seed, words => words)
  turned = web_in_any_script(facts, seed, as_displayed)
  for path in paths(facts[facts.size / 3..], 0, 1) {
    expect as_displayed(short_note_on(typed, path, language))
      == short_note_on(turned, path, language).replace("\u{200e}", "")
    expect as_displayed(full_note_on(typed, path, language).text())
      == full_note_on(turned, path, language).text().replace("\u{200e}", "")
  }
}
