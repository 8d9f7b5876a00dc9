import widgets/dialog
import ./notices { SaveWarning }

// The dialog around a form. A click outside doesn't close it, since that would lose what's typed.
// `is_asking` is true while she's asked whether to discard her changes.
pub view FormFrame(
  title: Str,
  problem: Text?,
  is_changed: Bool,
  edit is_asking: Bool,
  can_delete: Bool,
  save_label: Str = "Save",
  children: view(),
  on.save,
  on.delete,
  on.close,
) {
  fn escape() {
    if is_changed { @is_asking = true } else { on.close() }
  }

  // Escape is kept from the browser, which after a few presses would close several dialogs at once.
  <dialog.AlertDialog
    aria-label={title}
    class="frame"
    on.keydown.escape.prevent={escape()}
    on.close={escape()}
  >
    <SaveWarning/>
    <form on.submit={on.save()}>
      <h2>{title}</h2>
      children()
      if problem is some(message) { <p class="alert danger" role="alert">{message}</p> }
      <footer>
        if can_delete {
          <button type="button" class="ghost danger delete" on.click={on.delete()}>"Delete"</button>
        }
        <button type="button" on.click={on.close()}>"Cancel"</button>
        <button class="primary">{save_label}</button>
      </footer>
    </form>
  </dialog.AlertDialog>
  if @is_asking {
    <DiscardQuestion on.discard={on.close()} on.decline={@is_asking = false}/>
  }
}

// dialog.confirm won't do here, since it leaves Escape to the browser, and repeated presses don't
// reliably close it over a form.
view DiscardQuestion(on.discard, on.decline) {
  <dialog.AlertDialog
    aria-label="Discard your changes?"
    on.keydown.escape.prevent={on.decline()}
    on.close={on.decline()}
  >
    <h2>"Discard your changes?"</h2>
    <footer>
      <button autofocus on.click={on.decline()}>"Keep editing"</button>
      <button class="danger" on.click={on.discard()}>"Discard"</button>
    </footer>
  </dialog.AlertDialog>
}
