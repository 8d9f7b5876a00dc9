import random
import test_tabs { BrowserTab, css, open_tab }
import ./link { Filled, Link }
import ./sample { sample_web }
import ./page_helpers {
  compare, edit_link, hop_to, open_screen, open_web, set_aside, stops, store_web, text_of,
}
import ./relation { Relation }
import ./web { Meaning, SeenMeaning, Web }

with test_tabs

test "the example in README.md runs as it's shown" {
  tab = open_tab("/")
  compare(tab, "hurto", "vol")
  expect stops(tab) == ["hurto (Spain)", "robo (Mexico)", "vol (France)"]
  expect text_of(tab, ".headline") == "This chain supports a translation with a note"
  tab.click("Short")
  tab.click("Copy note")
  expect tab.copied()
    == "Translator’s note: “hurto” (Spain) is narrower than “vol” (France), which also covers other "
      + "cases. Basis: “hurto” is narrower than “robo” (Mexico) [Sample handbook]; "
      + "“robo” is equal to “vol” [Sample dictionary]."

  hop_to(tab, "theft (England and Wales)")
  hop_to(tab, "robbery (England and Wales)")
  expect text_of(tab, ".headline") == "This chain no longer supports a translation"
  compare(tab, "notario", "notary public")
  expect tab.count(css(".dispute")) == 1
}

test "the screens are offered in order, with a count of the contradictions" {
  expect open_tab("/").texts(css("[role=tab]"))
    == ["Trail", "Meanings", "Links", "Contradictions 1"]
}

test "every screen fits a phone, where the verdict comes before the next hops" {
  tab = open_tab("/")
  tab.resize(360, 740)
  expect tab.bounding_box(css(".verdict")).y < tab.bounding_box(css(".onward")).y
  for screen in ["Trail", "Meanings", "Links", "Contradictions"] {
    open_screen(tab, screen)
    expect not tab.overflows_horizontally(css("html"))
  }
}

// The sample, with drawn words after each term and country. Terms that were alike stay alike.
fn wordy_sample(longest_word: Int) -> Web {
  var rng = random.new(u64(longest_word)), web = sample_web()
  words = List.filled_by(
    2,
    _ => List.filled_by(6, _ => "m".repeat(1 + rng.below(longest_word))).join(" "),
  )
  for id, meaning in sample_web().meanings {
    web.change_meaning(
      SeenMeaning { id, meaning },
      Meaning {
        ..meaning,
        term: "{meaning.term} {words[0]}",
        country: "{meaning.country} {words[1]}",
      },
    )
  }

  web
}

// The parts that hold something wider than themselves. A table may scroll inside its panel.
fn spills(tab: BrowserTab) -> List<Text> {
  parts: List<Text> = ["html", ".panel", ".stop", ".choice", "dialog", "[role=listbox]", ".toast"]
  parts.filter(part => tab.is_visible(css(part)) and tab.overflows_horizontally(css(part)))
}

test "however long the terms and countries are, they stay inside whatever shows them" {
  set_time_limit(2m)
  tab = open_tab("/")
  tab.resize(each(360, 1280), 740)
  store_web(tab, wordy_sample(each(8, 60)))
  for (first, last) in [("hurto", "robo mexico"), ("burglary", "theft"), ("notario", "notary")] {
    compare(tab, first, last)
    expect spills(tab) == []
  }

  for screen in ["Meanings", "Links", "Contradictions", "Trail"] {
    open_screen(tab, screen)
    expect spills(tab) == []
  }

  tab.click("Link this term")
  tab.type("Compared with", "robo")
  expect spills(tab) == []
  tab.press("enter")
  tab.click("equal")
  expect spills(tab) == []
  tab.click("Cancel")

  compare(tab, "hurto", "robo mexico")
  tab.click("Edit")
  expect spills(tab) == []
  tab.click("Delete")
  expect spills(tab) == []
  tab.click("Delete them")
  expect tab.is_visible(css(".toast")) and spills(tab) == []
}

test "a long reason stays inside whatever shows it, and the sample's table still fits" {
  set_time_limit(2m)
  tab = open_tab("/")
  tab.resize(each(360, 1280), 740)
  statement = "notario (Spain) is equal to notary public (United States)"
  set_aside(tab, statement, each("It confuses two professions. ".repeat(6), "m".repeat(120)))
  expect spills(tab) == []
  expect tab.bounding_box(css("table")).width <= tab.bounding_box(css(".listing")).width
  edit_link(tab, statement)
  expect spills(tab) == []
  tab.press("escape")
  open_screen(tab, "Trail")
  compare(tab, "notario", "notary")
  expect tab.is_visible(css(".not-followed")) and spills(tab) == []
  tab.click("Short")
  expect tab.has_text(css(".short"), "Reason:") and spills(tab) == []
}

test "random use never breaks the page" {
  set_time_limit(5m)
  tab = open_tab("/")
  simulate(only: [], () => tab.run_random_steps(20))
}

// One connected web, whose links are all true of these ranges of numbers.
fn large_web(size: Int) -> Web {
  var web = Web(), ranges = List<(Int, Int)>()
  for i in 0..size {
    to = web.add_meaning(Meaning {
      term: "term {i.zero_pad(4)}",
      country: "Spain",
      source: "A code",
    })

    ranges.push((i / 3, i / 3 + 1 + i * i % 7))
    for earlier in [i - 1, i - 5] {
      if earlier < 0 { continue }
      relation = relation_between(ranges[earlier], ranges[i])
      _ = web.add_link(Link { from: web.meanings.keys()[earlier], relation, to, source: "A book" })
    }
  }

  web
}

fn relation_between(a: (Int, Int), b: (Int, Int)) -> Relation {
  if a == b { return :equal }
  if a.0 <= b.0 and b.1 <= a.1 { return :broader }
  if b.0 <= a.0 and a.1 <= b.1 { return :narrower }
  if a.1 <= b.0 or b.1 <= a.0 { :distinct } else { :overlapping }
}

test "a web of a thousand meanings works, and its true links raise no false alarm" {
  set_time_limit(2m)
  tab = open_web(large_web(1000))
  compare(tab, "0003", "0007")
  expect text_of(tab, ".conclusion") == "term 0003 (Spain) is broader than term 0007 (Spain)"
  expect tab.is_visible("The map shows the nearest 14 of 1,000 connected meanings.")
  open_screen(tab, "Contradictions")
  expect tab.is_visible("Your sources agree")
}
