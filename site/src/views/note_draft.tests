import test_tabs { css, open_tab }
import ../page_helpers { compare, hop_to, open_contradictions, save_meaning, stops, text_of }

with test_tabs

test "the copied note gives the difference, both senses and every link" {
  tab = open_tab("/")
  tab.click("Go back to vol (France)")
  tab.click("Copy note")
  expect tab.copied()
    == [
      "Translator’s note: “hurto” (Spain) is narrower than “vol” (France), which also covers other ",
      "cases. The term “hurto” (Spain) is taken in the sense of Código Penal, art. 234: taking ",
      "another’s movable property for gain, without force or violence. The term “vol” (France) is ",
      "taken in the sense of Code pénal, art. 311-1: fraudulently taking a thing that belongs to ",
      "another.\n\nBasis:\n",
      "1. “hurto” (Spain) is narrower than “robo” (Mexico) [Sample handbook]. ",
      "Mexican robo covers takings both with and without force.\n",
      "2. “robo” (Mexico) is equal to “vol” (France) [Sample dictionary].",
    ].join("")
}

test "the note cites the route that settles the matter, in the language that she last chose" {
  tab = open_tab("/")
  tab.click("Español")
  tab.reload()
  hop_to(tab, "robbery (England and Wales)")
  expect tab.has_text(css(".opening"), "«hurto» (España) no debe confundirse con «robbery»")
  expect tab.texts(css(".basis li")) == [
    "«hurto» (España) es distinto de «robo» (España) [Sample handbook]. Force or violence turns a hurto into a robo.",
    "«robo» (España) es más amplio que «robo con violencia» (España) [Sample handbook].",
    "«robo con violencia» (España) equivale a «robbery» (Inglaterra y Gales) [Sample dictionary].",
  ]
}

test "the note on a disputed trail asserts nothing, and cites both sides" {
  tab = open_tab("/")
  compare(tab, "notario", "notary")
  expect tab.has_text(css(".opening"), "conflict, so no correspondence is asserted")
  expect tab.count(css(".basis li")) == 3
}

test "the note tells two senses of one term apart, as the page does" {
  tab = open_tab("/")
  tab.click("Edit")
  save_meaning(tab, "hurto", "Spain")
  expect text_of(tab, ".conclusion")
    == "hurto (Spain, sense 1) is narrower than hurto (Spain, sense 2)"
  expect tab.has_text(css(".opening"), "(Spain, sense 1) is narrower than “hurto” (Spain, sense 2)")
}

test "the note asserts nothing when just the far side of a contradiction is on the trail" {
  tab = open_tab("/")
  compare(tab, "notario", "notaire")
  expect stops(tab) == ["notario (Spain)", "notaire (France)"]
  tab.click("Español")
  expect tab.has_text(css(".opening"), "se contradicen, por lo que no se afirma correspondencia")
  expect tab.texts(css(".basis li")) == [
    "«notario» (España) equivale a «notaire» (Francia) [Sample handbook]. Both are civil-law notaries.",
    "«notario» (España) equivale a «notary public» (Estados Unidos) [Sample agency glossary].",
    "«notaire» (Francia) coincide en parte con «notary public» (Estados Unidos) [Sample dictionary]. A notary public need not be a jurist.",
  ]
}

test "a remark on two other terms isn't passed off as one on the note's own" {
  tab = open_tab("/")
  open_contradictions(tab)
  tab.click("Edit: notario (Spain) is equal to notary public (United States)")
  tab.click("Delete")
  tab.click(css("[role=tab]", text: "Trail"))
  compare(tab, "notario", "notary")
  expect not tab.has_text(css("blockquote > p"), "Both are civil-law notaries.")
  expect tab.texts(css(".basis li"))[0]
    == "“notario” (Spain) is equal to “notaire” (France) [Sample handbook]. Both are civil-law notaries."
}

test "the note tells two senses apart though she typed their country in two languages" {
  tab = open_tab("/")
  tab.click("Edit")
  save_meaning(tab, "hurto", "España")
  expect tab.has_text(css(".opening"), "(Spain, sense 1) is narrower than “hurto” (Spain, sense 2)")
}

test "the note says that burglary and theft aren't equivalent, from either end" {
  (burglary, theft) = ("“burglary” (England and Wales)", "“theft” (England and Wales)")
  rest = "are not equivalent: {theft} covers cases that {burglary} does not. They share some cases."
  tab = open_tab("/")
  compare(tab, "burglary", "theft")
  expect text_of(tab, ".opening") == "Translator’s note: {burglary} and {theft} {rest}"
  expect tab.count(css(".basis li")) == 5
  expect text_of(tab, ".headline") == "This chain no longer supports a translation"

  compare(tab, "theft", "burglary")
  expect text_of(tab, ".opening") == "Translator’s note: {theft} and {burglary} {rest}"
}

test "the note doesn't say that hurto and burglary share a case" {
  (hurto, burglary) = ("«hurto» (España)", "«burglary» (Inglaterra y Gales)")
  tab = open_tab("/")
  compare(tab, "hurto", "burglary")
  tab.click("Español")
  expect text_of(tab, ".opening")
    == "N. de la T.: {hurto} y {burglary} no son equivalentes: "
      + "{burglary} abarca supuestos ajenos a {hurto}. "
      + "Las fuentes citadas no acreditan que compartan supuesto alguno."
  expect tab.count(css(".basis li")) == 3
}

test "the note doesn't say that two terms differ while they may be equal" {
  tab = open_tab("/")
  compare(tab, "robo con violencia", "robo con fuerza")
  expect tab.has_text(css(".opening"), "do not establish any correspondence")
}
