import test_tabs { BrowserTab, css, open_tab }
import ./helpers { web_of, with_aside }
import ./page_helpers { compare, hop_to, open_screen, open_web, pick, stops, text_of }
import ./path_model { tangle }
import ./sample { sample_web }
import ./web { SeenLink, Web }

with test_tabs

test "the page opens on a trail that supports a translation, and lists its links" {
  tab = open_tab("/")
  expect stops(tab)
    == ["hurto (Spain)", "robo (Mexico)", "vol (France)", "theft (England and Wales)"]
  expect text_of(tab, ".conclusion") == "hurto (Spain) is narrower than theft (England and Wales)"
  expect text_of(tab, ".headline") == "This chain supports a translation with a note"
  expect text_of(tab, ".possible") == "narrower"
  expect tab.attribute(css(".possible .first"), "r") == "9"
  expect tab.attribute(css(".possible .last"), "r") == "18"
  expect text_of(tab, ".advice")
    == "Translate with a note: theft (England and Wales) takes in cases that hurto (Spain) does not."
  expect tab.texts(css(".effect")) == [
    "widens the meaning · Sample handbook",
    "keeps the meaning · Sample dictionary",
    "widens the meaning · Sample handbook",
  ]
  expect tab.count(css(".break")) == 0
}

test "narrowing after widening is warned of beforehand, and breaks the chain at that hop" {
  tab = open_tab("/")
  expect tab.texts(css(".choice .tag"))
    == ["Trail would be: unsupported", "Trail would be: unsupported"]
  hop_to(tab, "robbery (England and Wales)")
  hop_to(tab, "robo con violencia (Spain)")
  expect text_of(tab, ".headline") == "This chain no longer supports a translation"
  expect tab.count(css(".possible")) == 5 and tab.count(css(".break")) == 1
  expect tab.has_text(css(".steps > li:nth-child(5) .break"), "Widening and then narrowing")
}

test "going back to a stop shortens the trail, which outlasts a reload" {
  tab = open_tab("/")
  tab.click("Go back to robo (Mexico)")
  tab.reload()
  expect stops(tab) == ["hurto (Spain)", "robo (Mexico)"]
  expect text_of(tab, ".choice .term") == "vol (France) | robo (Spain)"

  tab.click("Go back to hurto (Spain)")
  expect tab.is_visible("The trail starts at hurto (Spain)")
  hop_to(tab, "robo (Spain)")
  hop_to(tab, "robo con fuerza (Spain)")
  expect text_of(tab, ".headline") == "This chain rules out a translation"
  hop_to(tab, "burglary (England and Wales)")
  expect text_of(tab, ".possible") == "narrower | overlapping | distinct"
}

test "choosing two terms finds the route that says most, though another is as short" {
  tab = open_tab("/")
  compare(tab, "hurto", "robbery")
  expect text_of(tab, ".conclusion") == "hurto (Spain) is distinct from robbery (England and Wales)"

  compare(tab, "theft", "robo spain")
  expect stops(tab)
    == ["theft (England and Wales)", "vol (France)", "robo (Mexico)", "robo (Spain)"]
  expect text_of(tab, ".advice")
    == "Translate with a note: robo (Spain) leaves out cases that theft (England and Wales) covers."
}

test "choosing two terms goes the long way round a disputed link" {
  web = web_of(5, [
    (0, :narrower, 1), (1, :equal, 4), (1, :narrower, 4), (0, :equal, 2), (2, :equal, 3),
    (3, :narrower, 4),
  ])
  tab = open_web(web)
  compare(tab, "t0", "t4")
  expect text_of(tab, ".effect cite") == "Book 3 | Book 4 | Book 5"
  expect text_of(tab, ".headline") == "This chain supports a translation with a note"
}

test "a broader step and then a narrower one don't establish equivalence" {
  tab = open_tab("/")
  compare(tab, "robo spain", "robbery")
  hop_to(tab, "theft (England and Wales)")
  expect text_of(tab, ".headline") == "This chain no longer supports a translation"
  expect tab.texts(css(".so-far"))
    == ["so far: broader", "so far: broader", "so far: equal, broader, narrower or overlapping"]
  expect tab.has_text(css(".break"), "Narrowing and then widening")
}

test "nothing is said of identical spellings that she hasn't linked" {
  tab = open_tab("/")
  compare(tab, "robo spain", "robo argentina")
  expect tab.is_visible(
    "No links connect robo (Spain) to robo (Argentina), so nothing can be said."
  )
  expect tab.count(css(".verdict")) == 0 and tab.value("Last term") == ""
}

test "support is marked as ending at a disputed hop, though a later one would end it too" {
  tab = open_web(web_of(3, [(0, :narrower, 1), (1, :broader, 2), (0, :distinct, 1)]))
  tab.click(css(".choice", showing: "Book 0"))
  tab.click(css(".choice", showing: "Book 1"))
  expect tab.count(css(".break")) == 1
  expect tab.count(css(".steps > li:nth-child(2) .break")) == 1
  expect tab.has_text(css(".break"), "Your sources disagree")
}

fn conclusions(tab: BrowserTab) -> List<Text> {
  compare(tab, "t0", "t1")
  parts: List<Text> = [
    ".headline", ".conclusion", ".advice", ".steps", ".choice", ".other-routes", ".dispute",
    ".opening", ".basis li", ".meaning",
  ]
  on_trail = parts.map(part => text_of(tab, part))
  lines = "{tab.count(css(".line"))} lines, {tab.count(css(".line.disputed"))} disputed"
  open_screen(tab, "Contradictions")
  on_trail + [lines, text_of(tab, ".dispute")]
}

test "the page concludes the same whether links are set aside or deleted" {
  set_time_limit(2m)
  seed = each(0..8)
  whole = web_of(6, tangle(u64(seed)))
  positions = List.filled_by(12, at => Int(at)).filter(at => (at + seed) % 3 != 0)
  var without = copy whole
  for at in positions {
    id = whole.links.keys()[at]
    without.remove_link(SeenLink { id, link: whole.link(id) })
  }

  expect conclusions(open_web(with_aside(whole, positions)))
    == conclusions(open_web(without, browser: "other"))
}

test "where only set-aside links join two meanings, the page doesn't say that none do" {
  tab = open_web(with_aside(sample_web(), [0, 3, 4]))
  compare(tab, "hurto", "vol france")
  expect tab.is_visible(
    "Only set-aside links connect hurto (Spain) to vol (France), so nothing can be said."
  )
  expect tab.is_visible("Only set-aside links lead on from here.")

  compare(tab, "robo argentina", "hurto")
  expect tab.is_visible(
    "No links connect robo (Argentina) to hurto (Spain), so nothing can be said."
  )
  expect tab.is_visible("No recorded link leads on from here.")

  pick(tab, "First term", "robo mexico")
  expect tab.texts(css(".lookalike > span")) == [
    "robo (Spain) is spelled alike, but only set-aside links join the two directly.",
    "robo (Argentina) is spelled alike, but no link joins the two directly.",
  ]
}
