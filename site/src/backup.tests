import json
import test_tabs { BrowserTab, css, open_tab }
import ./helpers { web_of, with_aside }
import ./page_helpers {
  ask_to_set_source_aside, downloaded, edit_link, open_backup, open_text, pick, record, stops,
  store_text, store_web, stored_text, text_of,
}

with test_tabs

test "the untouched sample is cleared without a question, and can be loaded again" {
  tab = open_tab("/")
  tab.click("Start my own web")
  tab.reload()
  expect tab.is_visible("Your web is empty") and not tab.is_visible("Start my own web")
  tab.click("Load the sample")
  expect stops(tab).size == 4
}

test "her own work is replaced only if she agrees, and a backup brings all of it back" {
  tab = open_tab("/")
  record(tab, "dolo")
  saved = downloaded(tab)
  tab.click("Start my own web")
  expect tab.has_text(css("dialog"), "This removes 16 meanings and 15 links.")
  tab.click("Cancel")
  expect downloaded(tab) == saved

  tab.click("Start my own web")
  tab.click("Replace")
  expect tab.is_visible("Your web is empty")
  open_backup(tab, saved)
  expect downloaded(tab) == saved
  pick(tab, "First term", "dolo")
  expect tab.is_visible("The trail starts at dolo (Spain)")
}

test "a damaged backup changes nothing" {
  tab = open_tab("/")
  saved = downloaded(tab)
  open_backup(tab, each("", "\{}", saved.replace(`"to":6`, `"to":99`)))
  expect tab.has_text(css(".toast"), "Nothing was changed.")
  expect downloaded(tab) == saved
}

fn with_next_id(next_id: Int) -> Text {
  json.encode(web_of(2, [])).replace(`"next_id":3`, "\"next_id\":{next_id}")
}

test "a backup whose next id is about to overflow is refused as damaged" {
  tab = open_tab("/")
  saved = downloaded(tab)
  open_backup(tab, with_next_id(each(9223372036854775807, 9223372036854775806)))
  expect tab.has_text(css("body"), "isn’t a backup of a term web, or is damaged")
  expect downloaded(tab) == saved
  open_backup(tab, with_next_id(3))
  expect downloaded(tab) == with_next_id(3)
}

test "a backup is refused, or else takes new records and can be backed up and opened again" {
  set_time_limit(2m)
  tab = open_tab("/")
  open_backup(tab, with_next_id(each(1 << 31, 1 << 53, Int.max_value() - 1) + each(-1, 0, 1)))
  if tab.has_text(css("body"), "is damaged") { return }
  record(tab, "dolo")
  record(tab, "fianza")
  open_backup(tab, downloaded(tab))
  expect tab.has_text(css("dialog"), "This removes 4 meanings")
}

test "when the browser can't save she's told, and a backup still has every change" {
  tab = open_tab("/")
  record(tab, "arras")
  tab.set_storage_full(true)
  record(tab, "dolo")
  record(tab, "fianza")
  expect tab.has_text(css(".alert"), "couldn’t save")
  saved = downloaded(tab)
  expect saved.contains("dolo") and saved.contains("fianza")
}

test "she's told if what was saved can't be read" {
  tab = open_tab("/")
  store_text(tab, "[1,")
  expect tab.has_text(css(".alert"), "couldn’t be read")
}

// A tab that the browser has frozen isn't told of what the others save.
test "Undo doesn't erase work from another tab that this one hasn't heard of" {
  tab = open_tab("/")
  record(tab, "arras")
  theirs = json.encode(web_of(3, []))
  store_text(tab, theirs, is_heard: false)
  tab.click("Undo")
  expect stored_text(tab) == theirs
}

test "a tab that couldn't save warns that its next change will replace another tab's work" {
  set_time_limit(2m)
  (tab, other) = (open_tab("/"), open_tab("/"))
  tab.set_storage_full(true)
  record(tab, "dolo")
  tab.set_storage_full(false)
  expect not tab.has_text(css(".alert"), "Another tab has saved")
  record(other, "fianza")
  expect tab.has_text(css(".alert"), "Another tab has saved")
  expect downloaded(tab).contains("dolo") and downloaded(other).contains("fianza")

  record(tab, "arras")
  expect tab.count(css(".alert")) == 0
  tab.set_storage_full(true)
  record(tab, "prenda")
  expect not tab.has_text(css(".alert"), "Another tab has saved")
}

test "whatever she does first in a tab that has missed a save, it goes by the saved web" {
  set_time_limit(2m)
  tab = open_tab("/")
  record(tab, "arras")
  record(tab, "dolo")
  tab.click("Undo")
  store_web(tab, web_of(3, []), is_heard: false)
  match each("Undo", "Redo", "New meaning", "Start my own web", "File") {
    "New meaning" => record(tab, "fianza")
    "File" => expect downloaded(tab).contains("Quebec")
    "Start my own web" => {
      tab.click("Start my own web")
      expect tab.has_text(css("dialog"), "This removes 3 meanings")
    }
    button => tab.click(button)
  }

  expect stored_text(tab)?.contains("Quebec") == true
}

test "Replace removes nothing if another tab has saved since it asked, and says why" {
  set_time_limit(2m)
  (tab, other) = (open_tab("/"), open_tab("/"))
  store_web(tab, web_of(4, []))
  other.reload()
  is_backup = each(false, true)
  ask_to_replace(tab, is_backup)
  record(other, "fianza")
  tab.click("Replace")
  expect stored_text(tab)?.contains("fianza") == true
  expect text_of(tab, ".toast")
    == "Nothing was replaced. Your web has been changed in another tab. ×"

  ask_to_replace(tab, is_backup)
  expect tab.has_text(css("dialog"), "This removes 5 meanings and 0 links.")
  tab.click("Replace")
  expect downloaded(tab) == json.encode(if is_backup { web_of(2, []) } else { Web() })
}

fn ask_to_replace(tab: BrowserTab, is_backup: Bool) {
  if is_backup { return open_backup(tab, json.encode(web_of(2, []))) }
  tab.click("File")
  tab.click("Start an empty web")
}

// Every question whose yes changes the web.
type Question = empty_web | backup | delete_meaning | set_source_aside | restore_source

// Returns the button that says yes.
fn ask(tab: BrowserTab, question: Question) -> Text {
  statement = "t0 (Quebec) is equal to t1 (Quebec)"
  match question {
    :empty_web | :backup => {
      ask_to_replace(tab, question == :backup)
      "Replace"
    }
    :delete_meaning => {
      tab.click("Edit")
      tab.click("Delete")
      "Delete them"
    }
    :set_source_aside => {
      ask_to_set_source_aside(tab, statement, "Out of date")
      "Set them aside"
    }
    :restore_source => {
      edit_link(tab, statement)
      tab.click("Restore its whole source")
      "Restore them"
    }
  }
}

test "no yes undoes what another tab saved while the question showed, though no count changed" {
  set_time_limit(5m)
  asked_about = json.encode(with_aside(web_of(3, [(0, :equal, 1), (0, :broader, 2)]), [1]))
    .replace("Book 1", "Book 0")
  tab = open_text(asked_about)
  yes = ask(tab, each(Question.all))
  theirs = asked_about.replace("Reason 1", "Their reason")
  store_text(tab, theirs, is_heard: each(true, false))
  tab.click(yes)
  expect stored_text(tab) == theirs
  expect tab.has_text(css("body"), "changed in another tab")
}
