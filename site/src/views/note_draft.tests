import test_tabs { BrowserTab, css, open_tab }
import ../bidi_model { as_displayed }
import ../page_helpers {
  ask_to_set_source_aside, compare, edit_link, give_reason, hop_to, link, open_own_web, open_screen,
  pick, reasons, save_meaning, set_aside, stops, stored_text, text_of,
}

with test_tabs

test "the copied note gives the difference, both senses and every link" {
  tab = open_tab("/")
  tab.click("Go back to vol (France)")
  tab.click("Copy note")
  expect tab.copied()
    == [
      "Translator’s note: “hurto” (Spain) is narrower than “vol” (France), which also covers other ",
      "cases. The term “hurto” (Spain) is taken in the sense of Código Penal, art. 234: taking ",
      "another’s movable property for gain, without force or violence. The term “vol” (France) is ",
      "taken in the sense of Code pénal, art. 311-1: fraudulently taking a thing that belongs to ",
      "another.\n\nBasis:\n",
      "1. “hurto” (Spain) is narrower than “robo” (Mexico) [Sample handbook]. ",
      "Mexican robo covers takings both with and without force.\n",
      "2. “robo” (Mexico) is equal to “vol” (France) [Sample dictionary].",
    ].join("")
}

test "a Spanish note quotes a definition and a remark, and doubles no full stop" {
  set_time_limit(2m)
  tab = open_own_web([])
  for (term, country, source, definition) in [
    ("albacea", "Spain", "Código Civil, art. 892", "quien ejecuta un testamento"),
    ("executor", "England and Wales", "Wills Act 1837.", ""),
  ] {
    tab.click("New meaning")
    tab.type("What it covers (optional)", definition)
    save_meaning(tab, term, country, source: source)
  }

  link(
    tab,
    "albacea",
    "overlapping",
    "executor",
    source: "Tratado",
    remark: "¿Administra la herencia?",
  )
  compare(tab, "albacea", "executor")
  tab.click("Español")
  tab.click("Copy note")
  expect tab.copied()
    == "N. de la T.: «albacea» (España) y «executor» (Inglaterra y Gales) solo coinciden en parte: "
      + "cada término abarca supuestos ajenos al otro. El término «albacea» (España) se entiende "
      + "según Código Civil, art. 892: quien ejecuta un testamento. El término «executor» "
      + "(Inglaterra y Gales) se entiende según Wills Act 1837.\n\nFundamento:\n"
      + "1. «albacea» (España) coincide en parte con «executor» (Inglaterra y Gales) [Tratado]. "
      + "¿Administra la herencia?"
}

test "the note cites the route that settles the matter, in the language that she last chose" {
  tab = open_tab("/")
  tab.click("Español")
  tab.reload()
  hop_to(tab, "robbery (England and Wales)")
  expect tab.has_text(css(".opening"), "«hurto» (España) no debe confundirse con «robbery»")
  expect tab.texts(css(".basis li")) == [
    "«hurto» (España) es distinto de «robo» (España) [Sample handbook]. Force or violence turns a hurto into a robo.",
    "«robo» (España) es más amplio que «robo con violencia» (España) [Sample handbook].",
    "«robo con violencia» (España) equivale a «robbery» (Inglaterra y Gales) [Sample dictionary].",
  ]
}

test "the note on a disputed trail asserts nothing, and cites both sides" {
  tab = open_tab("/")
  compare(tab, "notario", "notary")
  expect tab.has_text(css(".opening"), "conflict, so no correspondence is asserted")
  expect tab.count(css(".basis li")) == 3
}

test "the note tells two senses of one term apart, as the page does" {
  tab = open_tab("/")
  tab.click("Edit")
  save_meaning(tab, "hurto", "Spain")
  expect text_of(tab, ".conclusion")
    == "hurto (Spain, sense 1) is narrower than hurto (Spain, sense 2)"
  expect tab.has_text(css(".opening"), "(Spain, sense 1) is narrower than “hurto” (Spain, sense 2)")
}

test "the note asserts nothing when just the far side of a contradiction is on the trail" {
  tab = open_tab("/")
  compare(tab, "notario", "notaire")
  expect stops(tab) == ["notario (Spain)", "notaire (France)"]
  tab.click("Español")
  expect tab.has_text(css(".opening"), "se contradicen, por lo que no se afirma correspondencia")
  expect tab.texts(css(".basis li")) == [
    "«notario» (España) equivale a «notaire» (Francia) [Sample handbook]. Both are civil-law notaries.",
    "«notario» (España) equivale a «notary public» (Estados Unidos) [Sample agency glossary].",
    "«notaire» (Francia) coincide en parte con «notary public» (Estados Unidos) [Sample dictionary]. A notary public need not be a jurist.",
  ]
}

test "a remark on two other terms isn't passed off as one on the note's own" {
  tab = open_tab("/")
  open_screen(tab, "Contradictions")
  tab.click("Edit: notario (Spain) is equal to notary public (United States)")
  tab.click("Delete")
  open_screen(tab, "Trail")
  compare(tab, "notario", "notary")
  expect not tab.has_text(css("blockquote > p"), "Both are civil-law notaries.")
  expect tab.texts(css(".basis li"))[0]
    == "“notario” (Spain) is equal to “notaire” (France) [Sample handbook]. Both are civil-law notaries."
}

test "the note tells two senses apart though she typed their country in two languages" {
  tab = open_tab("/")
  tab.click("Edit")
  save_meaning(tab, "hurto", "España")
  expect tab.has_text(css(".opening"), "(Spain, sense 1) is narrower than “hurto” (Spain, sense 2)")
}

test "the note says that burglary and theft aren't equivalent, from either end" {
  (burglary, theft) = ("“burglary” (England and Wales)", "“theft” (England and Wales)")
  rest = "are not equivalent: {theft} covers cases that {burglary} does not. They share some cases."
  tab = open_tab("/")
  compare(tab, "burglary", "theft")
  expect text_of(tab, ".opening") == "Translator’s note: {burglary} and {theft} {rest}"
  expect tab.count(css(".basis li")) == 5
  expect text_of(tab, ".headline") == "This chain no longer supports a translation"

  compare(tab, "theft", "burglary")
  expect text_of(tab, ".opening") == "Translator’s note: {theft} and {burglary} {rest}"
}

test "the note doesn't say that hurto and burglary share a case" {
  (hurto, burglary) = ("«hurto» (España)", "«burglary» (Inglaterra y Gales)")
  tab = open_tab("/")
  compare(tab, "hurto", "burglary")
  tab.click("Español")
  expect text_of(tab, ".opening")
    == "N. de la T.: {hurto} y {burglary} no son equivalentes: "
      + "{burglary} abarca supuestos ajenos a {hurto}. "
      + "Las fuentes citadas no acreditan que compartan supuesto alguno."
  expect tab.count(css(".basis li")) == 3
}

test "the note doesn't say that two terms differ while they may be equal" {
  tab = open_tab("/")
  compare(tab, "robo con violencia", "robo con fuerza")
  expect tab.has_text(css(".opening"), "do not establish any correspondence")
}

const glossary_link = "notario (Spain) is equal to notary public (United States)"
const dictionary_link = "notaire (France) overlaps notary public (United States)"

test "the note and the verdict own up to the link that she overruled, where it matters" {
  tab = open_tab("/")
  set_aside(tab, glossary_link, "It confuses two professions")
  open_screen(tab, "Trail")
  expect text_of(tab, ".conclusion") == "hurto (Spain) is narrower than theft (England and Wales)"
  tab.click("Copy note")
  expect tab.copied()?.contains("not followed") == false
  expect tab.count(css(".not-followed, .overruled")) == 0

  line = "“notario” (Spain) is equal to “notary public” (United States) [Sample agency glossary]. "
    + "Reason: It confuses two professions."
  compare(tab, "notario", "notaire")
  expect text_of(tab, ".not-followed li") == line

  compare(tab, "notario", "notary")
  expect text_of(tab, ".headline") == "This chain supports a translation with a note"
  expect tab.has_text(css(".opening"), "match only in part") and tab.count(css(".basis li")) == 2
  expect text_of(tab, ".overruled")
    == "1 link wasn’t followed. The note says what you set aside, and why."
  expect text_of(tab, ".not-followed :is(strong, li)") == "Sources not followed: | {line}"
  tab.click("Copy note")
  expect tab.copied()?.ends_with("be a jurist.\n\nSources not followed:\n1. {line}") == true

  spanish = "«notario» (España) equivale a «notary public» (Estados Unidos) "
    + "[Sample agency glossary]. Motivo: It confuses two professions."
  tab.click("Español")
  expect text_of(tab, ".not-followed :is(strong, li)") == "Fuentes no seguidas: | {spanish}"
  tab.click("Copy note")
  expect tab.copied()?.ends_with("\n\nFuentes no seguidas:\n1. {spanish}") == true
}

test "a link that wasn't followed is quoted with its remark, until she restores it" {
  tab = open_tab("/")
  set_aside(tab, dictionary_link, each("Out of date", "Out of date."))
  open_screen(tab, "Trail")
  compare(tab, "notario", "notary")
  expect text_of(tab, ".headline") == "This chain supports a direct translation"
  expect tab.count(css(".basis li")) == 1
  expect text_of(tab, ".not-followed li")
    == "“notaire” (France) overlaps “notary public” (United States) [Sample dictionary]. "
      + "A notary public need not be a jurist. Reason: Out of date."

  edit_link(tab, dictionary_link)
  tab.click("Restore this link")
  open_screen(tab, "Trail")
  expect tab.count(css(".dispute")) == 1 and tab.has_text(css(".opening"), "conflict")
  expect tab.count(css(".not-followed, .overruled")) == 0
}

test "the note on a disputed trail lists nothing, though a set-aside link contradicts it too" {
  tab = open_tab("/")
  link(tab, "notario", "distinct", "notary")
  set_aside(tab, "notario (Spain) is distinct from notary public (United States)", "A slip")
  open_screen(tab, "Trail")
  compare(tab, "notario", "notary")
  expect tab.has_text(css(".opening"), "conflict")
  expect tab.count(css(".not-followed, .overruled")) == 0
}

test "the note lists links that contradict its Basis only together, and none that's idle" {
  set_time_limit(2m)
  tab = open_own_web([("A", "Spain"), ("B", "France"), ("C", "Ireland"), ("D", "Peru")])
  link(tab, "spain", "overlapping", "ireland", source: "Treatise")
  link(tab, "spain", "equal", "france", source: "Glossary")
  link(tab, "france", "equal", "ireland", source: "Glossary")
  link(tab, "ireland", "narrower", "peru", source: "Glossary")
  ask_to_set_source_aside(tab, "A (Spain) is equal to B (France)", "Unreliable")
  expect tab.is_visible("Set aside 3 links by “Glossary”?")
  tab.click("Set them aside")

  open_screen(tab, "Trail")
  compare(tab, "spain", "ireland")
  expect text_of(tab, ".basis li") == "“A” (Spain) overlaps “C” (Ireland) [Treatise]."
  expect tab.texts(css(".not-followed li")) == [
    "“A” (Spain) is equal to “B” (France) [Glossary]. Reason: Unreliable.",
    "“B” (France) is equal to “C” (Ireland) [Glossary]. Reason: Unreliable.",
  ]
  expect tab.has_text(css(".overruled"), "2 links weren’t followed.")
  compare(tab, "spain", "france")
  expect tab.is_visible(
    "Only set-aside links connect A (Spain) to B (France), so nothing can be said."
  )

  tab.click("Undo")
  expect reasons(tab) == []
  tab.click("Redo")
  link(tab, "france", "distinct", "peru", source: "Glossary")
  expect reasons(tab).size == 3 and tab.has_text(css("tbody tr", showing: "distinct"), "in force")
}

test "the note that's showing follows each change to what's aside, in this tab or another" {
  (tab, other) = (open_tab("/"), open_tab("/"))
  compare(tab, "notario", "notaire")
  tab.click("Set aside: {dictionary_link}")
  give_reason(tab, "Out of date")
  expect tab.has_text(css(".not-followed"), "Reason: Out of date.")
  tab.click("Undo")
  expect tab.has_text(css(".opening"), "conflict") and tab.count(css(".not-followed")) == 0
  tab.click("Redo")

  edit_link(other, dictionary_link)
  other.click("Change the reason")
  give_reason(other, "Repealed")
  expect tab.has_text(css(".not-followed"), "Reason: Repealed.")
  set_aside(other, "notario (Spain) is equal to notaire (France)", "Too loose")
  expect tab.is_visible("The trail starts at notario (Spain)")
}

fn expect_short_note(tab: BrowserTab, expected: Str) {
  expect text_of(tab, "blockquote > *") == expected
  tab.click("Copy note")
  expect tab.copied() == expected
}

fn choices(tab: BrowserTab) -> Text { text_of(tab, ".note [aria-pressed=true]") }

test "the note is full until she chooses Short, which is remembered and changes nothing else" {
  tab = open_tab("/")
  (trail, full) = (stops(tab), text_of(tab, "blockquote"))
  expect choices(tab) == "English | Full" and tab.count(css(".basis li")) == 3
  tab.click("Short")
  expect_short_note(
    tab,
    "Translator’s note: “hurto” (Spain) is narrower than “theft” (England and Wales), which also "
      + "covers other cases. Basis: “hurto” is narrower than “robo” (Mexico) [Sample handbook]; "
      + "“robo” is equal to “vol” (France) [Sample dictionary]; "
      + "“theft” is broader than “vol” [Sample handbook].",
  )
  expect tab.is_disabled("Undo")

  tab.click("Español")
  tab.reload()
  expect choices(tab) == "Español | Short"
  expect_short_note(
    tab,
    "N. de la T.: «hurto» (España) es un concepto más restringido que «theft» (Inglaterra y "
      + "Gales), que abarca además otros supuestos. Fundamento: «hurto» es más restringido que "
      + "«robo» (México) [Sample handbook]; «robo» equivale a «vol» (Francia) [Sample dictionary]; "
      + "«theft» es más amplio que «vol» [Sample handbook].",
  )

  tab.click("Full")
  tab.click("Copy note")
  expect tab.copied()?.contains("\n2. «robo» (México) equivale a «vol» (Francia) [") == true
  tab.click("English")
  expect text_of(tab, "blockquote") == full and stops(tab) == trail and tab.is_disabled("Undo")
  expect stored_text(tab) is none and tab.stored(:session, "trail") is none
}

test "choosing Short, here or in another tab, leaves her web, her trail and Undo as they were" {
  (tab, other) = (open_tab("/"), open_tab("/"))
  set_aside(tab, dictionary_link, "Out of date")
  open_screen(tab, "Trail")
  compare(tab, "notario", "notary")
  compare(other, "hurto", "theft")
  (web, trail) = (stored_text(tab), tab.stored(:session, "trail"))
  expect web is not none and trail is not none

  if each(true, false) { tab.click("Short") } else { other.click("Short") }
  expect choices(tab) == "English | Short" and choices(other) == "English | Short"
  expect stored_text(tab) == web and tab.stored(:session, "trail") == trail
  tab.click("Undo")
  expect tab.has_text(css(".short"), "conflict") and tab.is_disabled("Undo")
  tab.click("Full")
  expect not tab.is_disabled("Redo")
}

test "a short note drops the country of a term whose namesakes are only elsewhere in the web" {
  tab = open_tab("/")
  tab.click("Short")
  set_aside(tab, "robo (Mexico) is equal to vol (France)", "Too loose")
  open_screen(tab, "Trail")
  compare(tab, "hurto", "theft")
  expect_short_note(
    tab,
    "Translator’s note: “hurto” (Spain) and “theft” (England and Wales) are not equivalent: "
      + "“theft” covers cases that “hurto” does not. The sources cited do not establish that they "
      + "share any case. Basis: “hurto” is distinct from “robo” (Spain) [Sample handbook]; "
      + "“robo” is broader than “robo con violencia” (Spain) [Sample handbook]; "
      + "“robo con violencia” is equal to “robbery” (England and Wales) [Sample dictionary]; "
      + "“theft” is broader than “robbery” [Sample handbook].",
  )
}

test "a short note tells robo in Spain from robo in Mexico at every mention" {
  tab = open_tab("/")
  tab.click("Short")
  compare(tab, "robo spain", "vol france")
  expect_short_note(
    tab,
    "Translator’s note: “robo” (Spain) is narrower than “vol” (France), which also covers other "
      + "cases. Basis: “robo” (Spain) is narrower than “robo” (Mexico) [Sample handbook]; "
      + "“robo” (Mexico) is equal to “vol” [Sample dictionary].",
  )
}

test "an accent doesn't hide a lookalike, but does tell two terms apart in a short note" {
  set_time_limit(2m)
  tab = open_own_web([("daño", "Spain"), ("Daño", "Peru"), ("dano", "Portugal")])
  pick(tab, "First term", "spain")
  expect tab.texts(css(".lookalike > span")) == [
    "Daño (Peru) is spelled alike, but no link joins the two directly.",
    "dano (Portugal) is spelled alike, but no link joins the two directly.",
  ]

  link(tab, "spain", "equal", "peru", source: "Book")
  link(tab, "peru", "narrower", "portugal", source: "Book")
  compare(tab, "spain", "portugal")
  tab.click("Short")
  expect_short_note(
    tab,
    "Translator’s note: “daño” (Spain) is narrower than “dano” (Portugal), which also covers other "
      + "cases. Basis: “daño” (Spain) is equal to “Daño” (Peru) [Book]; "
      + "“Daño” (Peru) is narrower than “dano” [Book].",
  )
}

test "a short note cites both sides of a dispute, and then owns up to the one that she overrules" {
  tab = open_tab("/")
  tab.click("Short")
  compare(tab, "notario", "notary")
  expect_short_note(
    tab,
    "Translator’s note: The sources that connect “notario” (Spain) with “notary public” (United "
      + "States) conflict, so no correspondence is asserted. Basis: “notario” is equal to “notary "
      + "public” [Sample agency glossary]; “notario” is equal to “notaire” (France) [Sample "
      + "handbook]; “notaire” overlaps “notary public” [Sample dictionary].",
  )

  tab.click("Set aside: {dictionary_link}")
  give_reason(tab, "Out of date on “notario” (Spain).")
  expect_short_note(
    tab,
    "Translator’s note: “notario” (Spain) and “notary public” (United States) are equivalent: they "
      + "cover the same cases. Basis: “notario” is equal to “notary public” [Sample agency "
      + "glossary]. Sources not followed: “notaire” (France) overlaps “notary public” [Sample "
      + "dictionary]. Reason: Out of date on “notario” (Spain).",
  )
}

test "a short note in Spanish gives the reason for each link that wasn't followed" {
  set_time_limit(2m)
  tab = open_own_web([("A", "Spain"), ("B", "France"), ("C", "Ireland")])
  link(tab, "spain", "overlapping", "ireland", source: "Treatise")
  link(tab, "spain", "equal", "france", source: "Glossary")
  link(tab, "france", "equal", "ireland", source: "Glossary")
  ask_to_set_source_aside(tab, "A (Spain) is equal to B (France)", "Unreliable")
  tab.click("Set them aside")
  open_screen(tab, "Trail")
  compare(tab, "spain", "ireland")
  tab.click("Español")
  tab.click("Short")
  expect_short_note(
    tab,
    "N. de la T.: «A» (España) y «C» (Irlanda) solo coinciden en parte: cada término abarca "
      + "supuestos ajenos al otro. Fundamento: «A» coincide en parte con «C» [Treatise]. "
      + "Fuentes no seguidas: «A» equivale a «B» (Francia) [Glossary]. Motivo: Unreliable. "
      + "«B» equivale a «C» [Glossary]. Motivo: Unreliable.",
  )
}

test "on a phone, both choices and Copy note are inside the note's panel" {
  set_time_limit(2m)
  tab = open_tab("/")
  tab.resize(360, 740)
  tab.click(each("Full", "Short"))
  panel = tab.bounding_box(css(".note"))
  expect text_of(tab, ".note button") == "English | Español | Full | Short | Copy note"
  for box in tab.bounding_boxes(css(".note button")) {
    expect panel.x <= box.x and box.x + box.width <= panel.x + panel.width
    expect panel.y <= box.y and box.y + box.height <= panel.y + panel.height
  }

  expect not tab.overflows_horizontally(css("html, .note"))
}

test "a short note shows Arabic terms and sources in their own places, and is copied so" {
  set_time_limit(2m)
  (theft, fraud, source) = ("سرقة", "نصب", "القاموس القانوني")
  tab = open_own_web([("hurto", "Spain"), (theft, "Morocco"), (fraud, "Morocco")])
  link(tab, "hurto", "narrower", theft, source: source)
  link(tab, fraud, "distinct", "hurto", source: source)
  compare(tab, theft, fraud)
  tab.click("Español")
  tab.click("Short")
  tab.click("Copy note")
  basis =
    "«hurto» (España) es más restringido que «{as_displayed(theft)}» [{as_displayed(source)}]; "
      + "«{as_displayed(fraud)}» es distinto de «hurto» [{as_displayed(source)}]."
  expect as_displayed(text_of(tab, ".short")).ends_with(basis)
  expect as_displayed(tab.copied() else "").ends_with(basis)
}
