// Asking why a link is set aside.
import unicode
import ../editing
import ../link { Filled }
import ../notebook
import ../web { SeenLink }
import ./form_frame { FormFrame }

pub view ReasonForm(seen: SeenLink, on.save, on.close) {
  // This is worded once, since another tab may delete either meaning while the form is open.
  var statement = statement_of(seen)
  var as_opened: Text = seen.link.reason else ""
  var entered = @as_opened
  var problem: Text? = none
  var is_asking = false

  fn save() {
    reason = Filled.of(unicode.trim(@entered)) else {
      @problem = "Give a reason. It can’t be blank."
      return
    }

    editing.set_aside(seen, reason) catch refusal {
      @problem = editing.explain(refusal)
      return
    }

    on.save()
    on.close()
  }

  <FormFrame
    title={if seen.link.is_aside() { "Change the reason" } else { "Set this link aside" }}
    problem={@problem}
    is_changed={@entered != @as_opened}
    is_asking={edit @is_asking}
    can_delete={false}
    save_label={if seen.link.is_aside() { "Save" } else { "Set aside" }}
    on.save={save()}
    on.close={on.close()}
  >
    if @statement is some(text) { <p>{text}</p> }
    <label>"Reason" <input autofocus value={edit @entered}/></label>
    <p class="muted">
      "A link that’s aside is kept, but nothing is concluded from it. "
      "A note that overrules it says so, and quotes your reason."
    </p>
  </FormFrame>
}

fn statement_of(seen: SeenLink) -> Text? {
  link = seen.link
  (from, to) = (try notebook.names.get(link.from), try notebook.names.get(link.to))
  "{from.text()} {link.relation.phrase} {to.text()} [{link.source}]."
}
