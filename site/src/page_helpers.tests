import json
import test_tabs { BrowserTab, css, open_tab }
import ./web { Web }

// This isn't taken from the page, since a change there would lose every web that has been saved.
const web_key = "web"

// Saves as another tab would. A tab that the browser has frozen doesn't hear of that.
pub fn store_text(tab: BrowserTab, text: Str, is_heard: Bool = true) {
  tab.store(:unsent, web_key, text, is_heard: is_heard)
}

pub fn store_web(tab: BrowserTab, web: Web, is_heard: Bool = true) {
  store_text(tab, json.encode(web), is_heard: is_heard)
}

pub fn stored_text(tab: BrowserTab) -> Text? { tab.stored(:unsent, web_key) }

pub fn open_web(web: Web, browser: Str = "tab") -> BrowserTab {
  tab = open_tab("/", browser: browser)
  store_web(tab, web)
  tab
}

// A tab that has found this text saved as it loaded, and has no other web to fall back on.
pub fn open_text(text: Str) -> BrowserTab {
  tab = open_tab("/")
  store_text(tab, text)
  tab.reload()
  tab
}

pub fn open_screen(tab: BrowserTab, label: Str) { tab.click(css("[role=tab]", showing: label)) }

pub fn hop_to(tab: BrowserTab, name: Str) { tab.click(css(".choice .term", text: name)) }

pub fn stops(tab: BrowserTab) -> List<Text> { tab.texts(css(".stop .term")) }

pub fn text_of(tab: BrowserTab, selector: Str) -> Text { tab.texts(css(selector)).join(" | ") }

// What each hop of the trail says of support ending there, which is empty where it doesn't.
pub fn breaks(tab: BrowserTab) -> List<Text> {
  List.filled_by(
    tab.count(css(".hop")),
    at => text_of(tab, ".steps > li:nth-child({at + 2}) .break"),
  )
}

pub fn pick(tab: BrowserTab, field: Str, typed: Str) {
  tab.type(field, typed)
  tab.press("enter")
}

pub fn compare(tab: BrowserTab, first: Str, last: Str) {
  pick(tab, "First term", first)
  pick(tab, "Last term", last)
}

pub fn save_meaning(tab: BrowserTab, term: Str, country: Str, source: Str = "A code") {
  tab.type("Term", term)
  tab.type("Country", country)
  tab.type("Source", source)
  tab.click("Save")
}

pub fn downloaded(tab: BrowserTab) -> Text {
  tab.click("File")
  tab.click("Download a backup")
  tab.downloads().last()?.text() else panic("nothing was downloaded")
}

pub fn link(
  tab: BrowserTab,
  from: Str,
  relation: Str,
  to: Str,
  source: Str = "My reading",
  remark: Str? = none,
) {
  tab.click("New link")
  pick(tab, "This meaning", from)
  pick(tab, "Compared with", to)
  tab.click(relation)
  tab.type("Who says so", source)
  if remark is some(text) {
    tab.type("Where they differ (optional, quoted in notes)", text)
  }

  tab.click("Save")
}

pub fn record(tab: BrowserTab, term: Str) {
  tab.click("New meaning")
  save_meaning(tab, term, "Spain")
}

pub fn open_backup(tab: BrowserTab, contents: Str) {
  tab.add_file("web.json", "application/json", contents.bytes)
  tab.click("File")
  tab.type(css("input[type=file]"), "web.json")
}

// Opens a link's form from the Links screen.
pub fn edit_link(tab: BrowserTab, statement: Str) {
  open_screen(tab, "Links")
  tab.click("Edit: {statement}")
}

pub fn give_reason(tab: BrowserTab, reason: Str) {
  tab.type("Reason", reason)
  tab.press("enter")
}

pub fn set_aside(tab: BrowserTab, statement: Str, reason: Str) {
  edit_link(tab, statement)
  tab.click("Set this link aside")
  give_reason(tab, reason)
}

// What the Links screen says of each link that's aside.
pub fn reasons(tab: BrowserTab) -> List<Text> {
  open_screen(tab, "Links")
  tab.texts(css("tbody td:nth-child(6)")).filter(status => status != "in force")
}

// Goes as far as the question.
pub fn ask_to_set_source_aside(tab: BrowserTab, statement: Str, reason: Str) {
  edit_link(tab, statement)
  tab.click("Set its whole source aside")
  give_reason(tab, reason)
}

// A tab in which she has cleared the sample, and recorded these terms and countries.
pub fn open_own_web(named: [(Str, Str)]) -> BrowserTab {
  tab = open_tab("/")
  tab.click("Start my own web")
  for (term, country) in named {
    tab.click("New meaning")
    save_meaning(tab, term, country)
  }

  tab
}
