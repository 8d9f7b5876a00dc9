// The form that's open, and the changes that she can make to her web.
import widgets/toasts
import ./link { MeaningId }
import ./notebook
import ./trail
import ./web { Meaning, Refusal }

// A form with no id records something new.
pub type Form = meaning(MeaningId?)

pub var open_form: Form? = none

pub fn open(form: Form) {
  trail.pin()
  @open_form = form
}

pub fn close() { @open_form = none }

pub table explain(refusal: Refusal) -> Str {
  :meaning_is_gone  => "That meaning has been deleted in another tab."
  :link_is_gone     => "That link has been deleted in another tab."
  :linked_to_itself => "Choose two different meanings."
}

pub fn add_meaning(meaning: Meaning) -> MeaningId {
  id = notebook.change(it => it.add_meaning(meaning))
  toasts.show("Recorded {notebook.name(id).text()}.", kind: :success)
  id
}

pub fn change_meaning(id: MeaningId, meaning: Meaning) {
  notebook.change(it => it.change_meaning(id, meaning))
}

pub fn remove_meaning(id: MeaningId) {
  name = notebook.names.get(id)?.text() else return
  link_count = notebook.network.hops_from(id).size
  notebook.change(it => it.remove_meaning(id))
  toasts.show("Deleted {name} and {link_count.with_noun("link", "links")}. You can undo this.")
}
