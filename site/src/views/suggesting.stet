import text_search
import widgets/combobox { Combobox }

const most_options = 8

// A field that takes any text, and suggests those that are known.
pub view Suggesting(label: Str, edit text: Text, known: [Text], example: Str) {
  live matches = Set.of(known.filter(option => text_search.contains(option, @text))).keys()

  <label>
    {label}
    <Combobox
      text={@text}
      options={@matches[..min(@matches.size, most_options)]}
      no_options=""
      placeholder="e.g. {example}"
      on.input={@text = value}
      on.pick={@text = value}
    >
      view row(option) { {option} }
    </Combobox>
  </label>
}
