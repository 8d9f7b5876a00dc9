// What she's told when the browser can't save, and when another tab saves after that.
import test_tabs { BrowserTab, css, open_tab, wait }
import ./helpers { web_named, web_of }
import ./page_helpers {
  ask_to_set_source_aside, downloaded, edit_link, give_reason, link, open_screen, open_web, pick,
  record, save_meaning, set_aside, store_web, stored_text, text_of,
}

with test_tabs

test "when the browser can't save she's told, and a backup still has every change" {
  tab = open_tab("/")
  record(tab, "arras")
  tab.set_storage_full(true)
  record(tab, "dolo")
  record(tab, "fianza")
  expect tab.has_text(css(".alert"), "couldn’t save")
  saved = downloaded(tab)
  expect saved.contains("dolo") and saved.contains("fianza")
}

test "a link that couldn't be saved is still said to conflict, and is set against the other" {
  tab = open_web(web_named([("A", "Spain"), ("B", "France")], [(0, :equal, 1)]))
  tab.set_storage_full(true)
  link(tab, "spain", "distinct", "france")
  expect tab.is_visible(
    "This browser couldn’t save that change, so a reload would lose it. "
      + "Also, it conflicts with others. See Contradictions."
  )
  open_screen(tab, "Contradictions")
  expect tab.count(css(".dispute")) == 1
  expect text_of(tab, ".dispute h3") == "One link says: distinct | Another says: equal"
}

test "a tab that couldn't save warns that its next change will replace another tab's work" {
  set_time_limit(2m)
  (tab, other) = (open_tab("/"), open_tab("/"))
  tab.set_storage_full(true)
  record(tab, "dolo")
  tab.set_storage_full(false)
  expect not tab.has_text(css(".alert"), "Another tab has saved")
  record(other, "fianza")
  expect tab.has_text(css(".alert"), "Another tab has saved")
  expect downloaded(tab).contains("dolo") and downloaded(other).contains("fianza")

  record(tab, "arras")
  expect tab.count(css(".alert")) == 0
  tab.set_storage_full(true)
  record(tab, "prenda")
  expect not tab.has_text(css(".alert"), "Another tab has saved")
}

// Whether all of a warning is inside the window, and nothing is drawn over its middle.
fn is_in_view(tab: BrowserTab, height: Int, within: Str, words: Str) -> Bool {
  warning = css("{within} > .alert", showing: words)
  box = tab.bounding_box(warning)
  if box.y < 0.0 or box.y + box.height > F64(height) { return false }
  tab.point_at(warning, box.width / 2.0, box.height / 2.0)
  true
}

test "a link that couldn't be saved isn't called saved, and both warnings show where she is" {
  set_time_limit(3m)
  (width, height) = each((1366, 768), (360, 640))
  (tab, other) = (open_tab("/"), open_tab("/"))
  tab.resize(width, height)
  tab.set_storage_full(true)
  tab.scroll_by(css("h1"), 0.0, 400.0)
  tab.click("Link this term")
  pick(tab, "Compared with", "abus de confiance")
  tab.click("broader")
  tab.type("Who says so", "My dictionary")
  tab.click("Save")
  expect not tab.has_text(css("body"), "Saved the link")
  wait(1m)
  expect tab.bounding_box(css("h1")).y < -300.0
  expect is_in_view(tab, height, ".page", "couldn’t save")

  tab.set_storage_full(false)
  record(other, "usufructo")
  expect is_in_view(tab, height, ".page", "will replace its work")
  tab.click("Link this term")
  expect is_in_view(tab, height, "dialog", "will replace its work")
}

const in_force = "robo (Mexico) is equal to vol (France)"
const aside = "notario (Spain) is equal to notary public (United States)"

type Change =
  | new_meaning
  | edit_meaning
  | delete_meaning
  | new_link
  | conflicting_link
  | edit_link
  | delete_link
  | set_aside
  | change_reason
  | restore
  | set_source_aside
  | restore_source
  | undo
  | replace

fn make(tab: BrowserTab, change: Change) {
  match change {
    :new_meaning => record(tab, "dolo")
    :edit_meaning => {
      tab.click("Edit theft (England and Wales)")
      save_meaning(tab, "larceny", "Ireland")
    }
    :delete_meaning =>
      click_through(tab, ["Edit theft (England and Wales)", "Delete", "Delete them"])
    :new_link => link(tab, "notaire", "distinct", "theft")
    :conflicting_link => link(tab, "hurto", "equal", "theft")
    :edit_link => {
      edit_link(tab, in_force)
      tab.type("Who says so", "My dictionary")
      tab.click("Save")
    }
    :delete_link => in_link_form(tab, in_force, ["Delete"])
    :set_aside => set_aside(tab, in_force, "Out of date")
    :change_reason => {
      in_link_form(tab, aside, ["Change the reason"])
      give_reason(tab, "Out of date")
    }
    :restore => in_link_form(tab, aside, ["Restore this link"])
    :set_source_aside => {
      ask_to_set_source_aside(tab, in_force, "Out of date")
      tab.click("Set them aside")
    }
    :restore_source => in_link_form(tab, aside, ["Restore its whole source", "Restore them"])
    :undo => tab.click("Undo")
    :replace => click_through(tab, ["Start my own web", "Replace"])
  }
}

fn in_link_form(tab: BrowserTab, statement: Str, targets: [Str]) {
  edit_link(tab, statement)
  click_through(tab, targets)
}

fn click_through(tab: BrowserTab, targets: [Str]) {
  for target in targets { tab.click(target) }
}

test "whatever she changes, all that she's told of it says that it wasn't saved, just if it wasn't" {
  set_time_limit(5m)
  tab = open_tab("/")
  set_aside(tab, aside, "A mistake")
  open_screen(tab, "Meanings")
  wait(1m)
  saved = stored_text(tab)
  is_full = each(true, false)
  tab.set_storage_full(is_full)
  make(tab, each(Change.all))
  expect (stored_text(tab) == saved) == is_full
  expect tab.has_text(css("body"), "couldn’t save") == is_full
  for message in tab.texts(css(".toast")) {
    expect message.contains("couldn’t save") == is_full
    expect not (is_full and message.contains("Saved"))
  }
}

test "both warnings stay in view on every screen and in every form, however far she scrolls" {
  set_time_limit(5m)
  (width, height) = each((1366, 768), (360, 640))
  (tab, other) = (open_tab("/"), open_tab("/"))
  tab.resize(width, height)
  tab.set_storage_full(true)
  record(tab, "dolo")
  tab.set_storage_full(false)
  record(other, "fianza")
  wait(1m)
  for screen in ["Trail", "Meanings", "Contradictions", "Links"] {
    open_screen(tab, screen)
    tab.scroll_by(css("h1"), 0.0, 5000.0)
    expect is_in_view(tab, height, ".page", "couldn’t save")
    expect is_in_view(tab, height, ".page", "will replace its work")
  }

  forms: List<List<Text>> = [
    ["New meaning"],
    ["Edit: {in_force}"],
    ["Edit: {in_force}", "Set this link aside"],
    ["New link", "Use a meaning that isn’t recorded yet"],
  ]
  for steps in forms {
    for step in steps { tab.click(step) }
    topmost = "dialog:nth-last-child(1 of dialog)"
    expect is_in_view(tab, height, topmost, "couldn’t save")
    tab.scroll_by(css("{topmost} h2"), 0.0, 5000.0)
    expect is_in_view(tab, height, topmost, "will replace its work")
    for _ in steps { tab.press("escape") }
  }

  tab.click("Start my own web")
  expect not tab.bounding_box(css(".page > .alert")).overlaps(tab.bounding_box(css("dialog")))
  tab.click("Cancel")
  ask_to_set_source_aside(tab, in_force, "Out of date")
  [.., warning] = tab.bounding_boxes(css("dialog > .alert")) else panic("the form has no warning")
  expect not warning.overlaps(tab.bounding_box(css("dialog", showing: "Set them aside")))
}

// A tab that the browser has frozen isn't told of what the others save.
test "a tab that couldn't save warns of another's work, though it missed hearing of it" {
  tab = open_tab("/")
  tab.set_storage_full(true)
  record(tab, "dolo")
  tab.set_storage_full(false)
  wait(1s)
  expect not tab.has_text(css(".alert"), "will replace its work")
  store_web(tab, web_of(3, []), is_heard: false)
  wait(500ms)
  expect tab.has_text(css(".alert"), "will replace its work")
}

test "a second failed save neither raises the warning of another tab's work nor takes it down" {
  set_time_limit(2m)
  tab = open_web(web_of(2, []))
  tab.set_storage_full(true)
  record(tab, "dolo")
  is_overtaken = each(true, false)
  if is_overtaken { store_web(tab, web_of(1, []), is_heard: false) }
  record(tab, "fianza")
  wait(500ms)
  expect tab.has_text(css(".alert"), "will replace its work") == is_overtaken
}
