// What she's told about the web as a whole.
import ../backup
import ../editing
import ../notebook
import ../overtaking
import ../sample { has_sample_links }
import ../saving
import ./venn { Venn }

pub view Notices() {
  for i, text in saving.unread_texts key i { <Unreadable text={text}/> }
  if not notebook.audit.unchecked.is_empty() {
    <p class="alert warning unchecked" role="status">
      "The search for contradictions stopped at its limit, with "
      "{notebook.audit.unchecked.size.with_noun("link", "links")} unchecked. Nothing is vouched for "
      "through an unchecked link, and the Links screen marks each. Settling the contradictions that "
      "were found may let it finish."
    </p>
  }
  if has_sample_links(notebook.web) {
    <p class="sample muted">
      "Hop from term to term, and see whether a translation still holds. "
      "The sample’s law is simplified and its link sources are invented, so don’t cite it. "
      <button class="link" on.click={backup.start_empty()}>"Start my own web"</button>
    </p>
  }
}

// This stays in view as she scrolls. A form covers the page, so it draws one of its own.
pub view SaveWarning() {
  if saving.has_failed {
    <p class="alert danger unsaved" role="alert">
      "This browser couldn’t save your latest changes. Download a backup from File before you leave."
      if overtaking.is_overtaken {
        " Another tab has saved since, and your next change here will replace its work. "
        "Download a backup there too."
      }
    </p>
  }
}

view Unreadable(text: Text) {
  <div class="alert danger unreadable" role="alert">
    <p>
      "A web that was saved here couldn’t be read"
      if notebook.is_sample { ", so the sample is showing" }
      ". If you have a backup, open it from File. The saved text may be your only copy, so download "
      "it before you dismiss this."
    </p>
    <div class="row">
      <button on.click={backup.download_unread(text)}>"Download the saved text"</button>
      <button class="ghost" on.click={saving.dismiss_unread(text)}>"Dismiss this warning"</button>
    </div>
  </div>
}

pub view EmptyWeb() {
  <div class="empty panel">
    <Venn relation={:distinct}/>
    <h2>"Your web is empty"</h2>
    <p>"Record a term with its country and source. Then link it to its nearest match abroad."</p>
    <div class="row">
      <button class="primary" on.click={editing.open(:meaning(none))}>
        "Record the first meaning"
      </button>
      <button on.click={backup.load_sample()}>"Load the sample"</button>
    </div>
  </div>
}
