import browser
import widgets/combobox { Combobox }
import ../link { MeaningId }
import ../names { search }
import ../notebook
import ./term { Term }

const most_options = 50

fn select_focused_text() {
  if document.active_element?.as<HTMLInputElement>() is some(field) { field.select() }
}

// A field for choosing a meaning. If she types and leaves without picking, it shows the chosen
// meaning again, so that it never seems to hold one that it doesn't. A form drops its choice at
// `on.type`, or it would save one that she has typed over. Losing the focus to a question, while
// `is_interrupted`, doesn't count as leaving.
pub view Picker(
  label: Str,
  chosen: MeaningId?,
  edit typed: Text?,
  is_interrupted: Bool = false,
  on.pick: MeaningId,
  on.type,
) {
  live matches = search(notebook.names, @typed else "")
  live chosen_name = if chosen is some(id) { notebook.names.get(id)?.text() } else { none }

  <label>
    {label}
    <Combobox
      text={@typed else @chosen_name else ""}
      options={@matches[..min(@matches.size, most_options)]}
      mode={:auto_highlight}
      placeholder="Type a term or a country"
      no_options="No recorded meaning matches."
      on.input={
        @typed = value
        on.type()
      }
      on.focus={if @typed is none { select_focused_text() }}
      on.blur={if not is_interrupted { @typed = none }}
      on.pick={
        @typed = none
        on.pick(value)
      }
    >
      view row(id) { <Term id={id}/> }
    </Combobox>
  </label>
}
