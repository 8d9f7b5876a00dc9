import browser
import widgets/combobox { Combobox }
import ../link { MeaningId }
import ../names { search }
import ../notebook
import ./term { Term }

const most_options = 50

fn select_focused_text() {
  if document.active_element?.as<HTMLInputElement>() is some(field) { field.select() }
}

// A combobox closes its list when it loses the focus. Returns false if the list wasn't open.
fn close_focused_list() -> Bool {
  field = document.active_element?.as<HTMLInputElement>() else return false
  if field.get_attribute("aria-expanded") != "true" { return false }
  field.blur()
  field.focus()
  true
}

// A field for choosing a meaning. If she types and leaves without picking, it shows the chosen
// meaning again, so that it never seems to hold one that it doesn't. A form drops its choice at
// `on.type`, or it would save one that she has typed over. Losing the focus to a question, while
// `is_interrupted`, doesn't count as leaving.
pub view Picker(
  label: Str,
  chosen: MeaningId?,
  edit typed: Text?,
  is_interrupted: Bool = false,
  on.pick: MeaningId,
  on.type,
) {
  live matches = search(notebook.names, @typed else "")
  live chosen_name = if chosen is some(id) { notebook.names.get(id)?.text() } else { none }

  // While this holds, no option starts out active, so Enter only closes the list.
  live is_filled = @typed is none and @chosen_name is not none

  <label on.keydown.enter={if @is_filled and close_focused_list() { event.prevent_default() }}>
    {label}
    <Combobox
      text={@typed else @chosen_name else ""}
      options={@matches[..min(@matches.size, most_options)]}
      mode={if @is_filled { :suggest } else { :auto_highlight }}
      placeholder="Type a term or a country"
      no_options="No recorded meaning matches."
      on.input={
        @typed = value
        on.type()
      }
      on.focus={if @typed is none { select_focused_text() }}
      on.blur={if not is_interrupted { @typed = none }}
      on.pick={
        @typed = none
        on.pick(value)
      }
    >
      view row(id) { <Term id={id}/> }
    </Combobox>
  </label>
}
