// Asking why a link or a whole source is set aside.
import unicode
import ../editing { Subject }
import ../link { Filled }
import ../notebook
import ../quotes { QuotedLink }
import ./form_frame { FormFrame }

pub view ReasonForm(subject: Subject, on.save, on.close) {
  // This is worded once, since another tab may delete a link's meanings while the form is open.
  var description = describe(subject)
  var as_opened: Text = if subject is :link(seen) { seen.link.reason else "" } else { "" }
  var entered = @as_opened
  var problem: Text? = none
  var is_asking = false

  action save() {
    skip if running

    reason = Filled.of(unicode.trim(@entered)) else {
      @problem = "Give a reason. It can’t be blank."
      return
    }

    match copy subject {
      :link(seen) => editing.set_aside(seen, reason)
      :source(source) => if not await editing.set_source_reason(source, reason) { return }
    } catch refusal {
      @problem = editing.explain(refusal)
      return
    }

    await on.save()
    await on.close()
  }

  (title, save_label) = match subject {
    :link(seen) if seen.link.is_aside() => ("Change the reason", "Save")
    :link(_) => ("Set this link aside", "Set aside")
    :source(_) => ("Set a whole source aside", "Set aside")
  }

  <FormFrame
    title={title}
    problem={@problem}
    is_changed={@entered != @as_opened}
    is_asking={edit @is_asking}
    can_delete={false}
    save_label={save_label}
    on.save={save()}
    on.close={on.close()}
  >
    if @description is some(text) { <p>{text}</p> }
    <label>"Reason" <input autofocus value={edit @entered}/></label>
    <p class="muted">
      "A link that’s aside is kept, but nothing is concluded from it. "
      "A note that overrules it says so, and quotes your reason."
    </p>
  </FormFrame>
}

fn describe(subject: Subject) -> Text? {
  match subject {
    :link(seen) => {
      (from, to) = (try notebook.names.get(seen.link.from), try notebook.names.get(seen.link.to))
      link = QuotedLink(seen.link)
      "{from.text()} {link.relation.phrase} {to.text()} [{link.source.text()}]."
    }
    :source(source) => "Every link by “{source}” that’s in force."
  }
}
