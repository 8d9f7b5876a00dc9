import json
import test_tabs { BrowserTab, css, open_tab }
import ./helpers { web_of }
import ./page_helpers { downloaded, open_backup, open_text, record, store_text, stored_text }

with test_tabs

const broken = `{broken`

// What each warning's download holds.
fn offered(tab: BrowserTab) -> List<Text> {
  var texts = List<Text>()
  for position in 1..=tab.count(css(".unreadable")) {
    tab.click(css(":nth-child({position} of .unreadable) button", text: "Download the saved text"))
    texts.push(tab.downloads().last()?.text() else panic("nothing was downloaded"))
  }

  texts
}

fn mentions_sample(tab: BrowserTab) -> Bool { tab.has_text(css(".alert"), "the sample is showing") }

test "she's told if what was saved can't be read" {
  tab = open_tab("/")
  store_text(tab, "[1,")
  expect tab.has_text(css(".alert"), "couldn’t be read")
}

test "a web that can't be read stays on offer, exactly as it was saved, until she dismisses it" {
  set_time_limit(2m)
  saved = each(broken, "", "\u{feff} [\"daño\",\r\n")
  tab = open_text(saved)
  expect offered(tab) == [saved] and mentions_sample(tab)
  record(tab, "dolo")
  expect offered(tab) == [saved] and not mentions_sample(tab)
  tab.reload()
  expect offered(tab) == [saved] and downloaded(tab).contains("dolo")

  open_backup(tab, json.encode(web_of(3, [])))
  tab.click("Replace")
  tab.reload()
  expect offered(tab) == [saved] and not mentions_sample(tab)

  tab.click("Dismiss this warning")
  expect offered(tab) == []
  tab.reload()
  expect offered(tab) == [] and downloaded(tab).contains("Quebec")
}

test "the warning mentions the sample again when Undo brings that back" {
  tab = open_text(broken)
  record(tab, "dolo")
  tab.click("Undo")
  expect offered(tab) == [broken] and mentions_sample(tab)
}

test "a warning is dismissed in every tab, before or after a change, but the same harm warns anew" {
  set_time_limit(2m)
  (tab, other) = (open_text(broken), open_tab("/"))
  if each(true, false) { record(tab, "dolo") }
  expect offered(other) == [broken]
  tab.click("Dismiss this warning")
  expect offered(other) == [] and tab.stored(:unsent, "dismissed-web") == broken
  record(other, "fianza")
  tab.reload()
  expect offered(tab) == []

  store_text(tab, broken)
  expect offered(tab) == [broken]
}

test "a second web that can't be read doesn't push out one that an earlier visit set aside" {
  set_time_limit(2m)
  tab = open_tab("/")
  tab.store(:unsent, "web.unread", "first")
  store_text(tab, "second")
  tab.reload()
  expect offered(tab) == ["first", "second"]
  record(tab, "dolo")
  store_text(tab, "third", is_heard: false)
  record(tab, "fianza")
  tab.reload()
  expect offered(tab) == ["first", "second", "third"]
  tab.click(css(":nth-child(2 of .unreadable) button", text: "Dismiss this warning"))
  expect offered(tab) == ["first", "third"]
}

test "a tab that still has her web keeps it when she dismisses the warning" {
  tab = open_tab("/")
  record(tab, "dolo")
  store_text(tab, broken)
  expect offered(tab) == [broken] and not mentions_sample(tab)
  tab.click("Dismiss this warning")
  tab.reload()
  expect offered(tab) == [] and downloaded(tab).contains("dolo")
}

test "a full browser loses neither the text nor the offer" {
  set_time_limit(2m)
  tab = open_text(broken)
  tab.store(:unsent, "web.unread", "earlier")
  tab.set_storage_full(true)
  record(tab, "dolo")
  expect offered(tab) == ["earlier", broken] and not mentions_sample(tab)
  tab.reload()
  expect offered(tab) == ["earlier", broken]
}

test "dismissing a warning in a tab that has missed a save doesn't erase that save" {
  tab = open_text(broken)
  theirs = json.encode(web_of(3, []))
  tab.store(:unsent, "unread/1", broken, is_heard: false)
  store_text(tab, theirs, is_heard: false)
  tab.click("Dismiss this warning")
  expect offered(tab) == [] and stored_text(tab) == theirs
}

test "a tab that couldn't save still hears of a web that can't be read" {
  tab = open_tab("/")
  tab.set_storage_full(true)
  record(tab, "dolo")
  tab.set_storage_full(false)
  store_text(tab, broken)
  expect offered(tab) == [broken]
}
