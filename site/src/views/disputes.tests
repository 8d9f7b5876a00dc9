import test_tabs { css, open_tab }
import ../page_helpers { compare, open_contradictions, text_of }

with test_tabs

test "the sample's contradiction is shown with the links and sources on each side" {
  tab = open_tab("/")
  open_contradictions(tab)
  expect text_of(tab, "[role=tab] .tag") == "1"
  expect text_of(tab, ".dispute h3") == "One link says: equal | These together say: overlapping"
  expect tab.texts(css(".statement")) == [
    "notario (Spain) is equal to notary public (United States) Sample agency glossary",
    "notario (Spain) is equal to notaire (France) Sample handbook",
    "notaire (France) overlaps notary public (United States) Sample dictionary",
  ]
}

test "an equal link that's disputed doesn't support a translation" {
  tab = open_tab("/")
  expect tab.count(css(".dispute")) == 0
  compare(tab, "notario", "notary")
  expect text_of(tab, ".headline") == "This chain rests on a disputed link"
  expect text_of(tab, ".effect") == "keeps the meaning · Sample agency glossary disputed"
  expect text_of(tab, ".choice .tag") == "Trail would be: disputed"
  expect tab.count(css(".dispute")) == 1 and tab.count(css(".line.disputed")) == 3
}
