import widgets/dialog

// The dialog around a form. A click outside doesn't close it, since that would lose what's typed.
pub view FormFrame(
  title: Str,
  problem: Text?,
  can_delete: Bool,
  children: view(),
  on.save,
  on.delete,
  on.close,
) {
  <dialog.AlertDialog aria-label={title} class="frame" on.close={on.close()}>
    <form on.submit={on.save()}>
      <h2>{title}</h2>
      children()
      if problem is some(message) { <p class="alert danger" role="alert">{message}</p> }
      <footer>
        if can_delete {
          <button type="button" class="ghost danger delete" on.click={on.delete()}>"Delete"</button>
        }
        <button type="button" on.click={on.close()}>"Cancel"</button>
        <button class="primary">"Save"</button>
      </footer>
    </form>
  </dialog.AlertDialog>
}
