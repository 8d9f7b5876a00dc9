import json
import test_tabs { css, open_tab }
import ./helpers { web_of }
import ./page_helpers { downloaded, record, store_text, store_web, stored_text }

with test_tabs

// A tab that the browser has frozen isn't told of what the others save.
test "Undo doesn't erase work from another tab that this one hasn't heard of" {
  tab = open_tab("/")
  record(tab, "arras")
  theirs = json.encode(web_of(3, []))
  store_text(tab, theirs, is_heard: false)
  tab.click("Undo")
  expect stored_text(tab) == theirs
}

test "whatever she does first in a tab that has missed a save, it goes by the saved web" {
  set_time_limit(2m)
  tab = open_tab("/")
  record(tab, "arras")
  record(tab, "dolo")
  tab.click("Undo")
  store_web(tab, web_of(3, []), is_heard: false)
  match each("Undo", "Redo", "New meaning", "Start my own web", "File") {
    "New meaning" => record(tab, "fianza")
    "File" => expect downloaded(tab).contains("Quebec")
    "Start my own web" => {
      tab.click("Start my own web")
      expect tab.has_text(css("dialog"), "This removes 3 meanings")
    }
    button => tab.click(button)
  }

  expect stored_text(tab)?.contains("Quebec") == true
}
