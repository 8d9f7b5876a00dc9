// Taking the whole web out of the browser, and putting another in its place.
import browser
import json
import time
import widgets/dialog
import widgets/toasts
import ./editing
import ./notebook
import ./sample { sample_web }
import ./saving
import ./screens
import ./trail
import ./web { Web }

pub fn download() {
  saving.catch_up()
  name = "term-web-{time.date(Clock.now())}.json"
  Files.download(File([json.encode(notebook.web)], name))
}

pub fn download_unread(text: Text) {
  Files.download(File([text], "unreadable-term-web-{time.date(Clock.now())}.json"))
}

pub action open_file(file: File) {
  queue if running

  if json.try_decode<Web>(await Files.read_text(file) else "") is some(opened)
      and opened.has_plausible_next_id() {
    await ask_and_replace(opened, "Replace your web with this backup?")
  } else {
    toasts.show(
      "That file isn’t a backup of a term web, or is damaged. Nothing was changed.",
      kind: :error,
    )
  }
}

pub action start_empty() {
  skip if running

  await ask_and_replace(Web(), "Replace your web with an empty one?")
}

pub action load_sample() {
  skip if running

  await ask_and_replace(sample_web(), "Replace your web with the sample?")
}

fn ask_and_replace(replacement: Web, question: Text) {
  saving.catch_up()
  agreed = copy notebook.web
  if not notebook.is_sample and not agreed.meanings.is_empty() {
    meanings = agreed.meanings.size.with_noun("meaning", "meanings")
    links = agreed.links.size.with_noun("link", "links")
    detail =
      "This removes {meanings} and {links}. Download a backup first if you may want them again."
    if not await dialog.confirm(question, detail: detail, accept: "Replace", is_destructive: true) {
      return
    }
  }

  notebook.change(it => it.replace(agreed, replacement)) catch refusal {
    return toasts.show("Nothing was replaced. {editing.explain(refusal)}", kind: :error)
  }

  trail.forget()
  screens.open(:trail)
}
