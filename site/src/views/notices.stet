// What she's told about the web as a whole.
import ../backup
import ../editing
import ../notebook
import ../sample { has_sample_links }
import ./venn { Venn }

pub view Notices() {
  if notebook.has_save_failed {
    <p class="alert danger" role="alert">
      "This browser couldn’t save your latest changes. Download a backup from File before you leave."
      if notebook.is_overtaken {
        " Another tab has saved since, and your next change here will replace its work. "
        "Download a backup there too."
      }
    </p>
  }
  if notebook.is_unreadable {
    <p class="alert danger" role="alert">
      "The web that was saved here couldn’t be read, so the sample is showing. If you have a backup, open it from File."
    </p>
  }
  if has_sample_links(notebook.web) {
    <p class="sample muted">
      "Hop from term to term, and see whether a translation still holds. "
      "The sample’s law is simplified and its link sources are invented, so don’t cite it. "
      <button class="link" on.click={backup.start_empty()}>"Start my own web"</button>
    </p>
  }
}

pub view EmptyWeb() {
  <div class="empty panel">
    <Venn relation={:distinct}/>
    <h2>"Your web is empty"</h2>
    <p>"Record a term with its country and source. Then link it to its nearest match abroad."</p>
    <div class="row">
      <button class="primary" on.click={editing.open(:meaning(none))}>
        "Record the first meaning"
      </button>
      <button on.click={backup.load_sample()}>"Load the sample"</button>
    </div>
  </div>
}
