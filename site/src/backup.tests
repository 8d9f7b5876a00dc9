import json
import test_tabs { BrowserTab, css, open_tab }
import ./helpers { web_of, with_aside }
import ./page_helpers {
  ask_to_set_source_aside, downloaded, edit_link, open_backup, open_text, pick, record, stops,
  store_text, store_web, stored_text, text_of,
}

with test_tabs

test "the untouched sample is cleared without a question, and can be loaded again" {
  tab = open_tab("/")
  tab.click("Start my own web")
  tab.reload()
  expect tab.is_visible("Your web is empty") and not tab.is_visible("Start my own web")
  tab.click("Load the sample")
  expect stops(tab).size == 4
}

test "her own work is replaced only if she agrees, and a backup brings all of it back" {
  tab = open_tab("/")
  record(tab, "dolo")
  saved = downloaded(tab)
  tab.click("Start my own web")
  expect tab.has_text(css("dialog"), "This removes 16 meanings and 15 links.")
  tab.click("Cancel")
  expect downloaded(tab) == saved

  tab.click("Start my own web")
  tab.click("Replace")
  expect tab.is_visible("Your web is empty")
  open_backup(tab, saved)
  expect downloaded(tab) == saved
  pick(tab, "First term", "dolo")
  expect tab.is_visible("The trail starts at dolo (Spain)")
}

test "a damaged backup changes nothing" {
  tab = open_tab("/")
  saved = downloaded(tab)
  open_backup(tab, each("", "\{}", saved.replace(`"to":6`, `"to":99`)))
  expect tab.has_text(css(".toast"), "Nothing was changed.")
  expect downloaded(tab) == saved
}

fn with_next_id(next_id: Int) -> Text {
  json.encode(web_of(2, [])).replace(`"next_id":3`, "\"next_id\":{next_id}")
}

test "a backup whose next id is about to overflow is refused as damaged" {
  tab = open_tab("/")
  saved = downloaded(tab)
  open_backup(tab, with_next_id(each(9223372036854775807, 9223372036854775806)))
  expect tab.has_text(css("body"), "isn’t a backup of a term web, or is damaged")
  expect downloaded(tab) == saved
  open_backup(tab, with_next_id(3))
  expect downloaded(tab) == with_next_id(3)
}

test "a backup is refused, or else takes new records and can be backed up and opened again" {
  set_time_limit(2m)
  tab = open_tab("/")
  open_backup(tab, with_next_id(each(1 << 31, 1 << 53, Int.max_value() - 1) + each(-1, 0, 1)))
  if tab.has_text(css("body"), "is damaged") { return }
  record(tab, "dolo")
  record(tab, "fianza")
  open_backup(tab, downloaded(tab))
  expect tab.has_text(css("dialog"), "This removes 4 meanings")
}

test "Replace removes nothing if another tab has saved since it asked, and says why" {
  set_time_limit(2m)
  (tab, other) = (open_tab("/"), open_tab("/"))
  store_web(tab, web_of(4, []))
  other.reload()
  is_backup = each(false, true)
  ask_to_replace(tab, is_backup)
  record(other, "fianza")
  tab.click("Replace")
  expect stored_text(tab)?.contains("fianza") == true
  expect text_of(tab, ".toast")
    == "Nothing was replaced. Your web has been changed in another tab. ×"

  ask_to_replace(tab, is_backup)
  expect tab.has_text(css("dialog"), "This removes 5 meanings and 0 links.")
  tab.click("Replace")
  expect downloaded(tab) == json.encode(if is_backup { web_of(2, []) } else { Web() })
}

fn ask_to_replace(tab: BrowserTab, is_backup: Bool) {
  if is_backup { return open_backup(tab, json.encode(web_of(2, []))) }
  tab.click("File")
  tab.click("Start an empty web")
}

// Every question whose yes changes the web.
type Question = empty_web | backup | delete_meaning | set_source_aside | restore_source

// Returns the button that says yes.
fn ask(tab: BrowserTab, question: Question) -> Text {
  statement = "t0 (Quebec) is equal to t1 (Quebec)"
  match question {
    :empty_web | :backup => {
      ask_to_replace(tab, question == :backup)
      "Replace"
    }
    :delete_meaning => {
      tab.click("Edit")
      tab.click("Delete")
      "Delete them"
    }
    :set_source_aside => {
      ask_to_set_source_aside(tab, statement, "Out of date")
      "Set them aside"
    }
    :restore_source => {
      edit_link(tab, statement)
      tab.click("Restore its whole source")
      "Restore them"
    }
  }
}

test "no yes undoes what another tab saved while the question showed, though no count changed" {
  set_time_limit(5m)
  asked_about = json.encode(with_aside(web_of(3, [(0, :equal, 1), (0, :broader, 2)]), [1]))
    .replace("Book 1", "Book 0")
  tab = open_text(asked_about)
  yes = ask(tab, each(Question.all))
  theirs = asked_about.replace("Reason 1", "Their reason")
  store_text(tab, theirs, is_heard: each(true, false))
  tab.click(yes)
  expect stored_text(tab) == theirs
  expect tab.has_text(css("body"), "changed in another tab")
}
