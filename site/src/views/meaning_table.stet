import fields
import icons { Icon }
import extra/data_table { DataTable, column }
import ../editing
import ../link { MeaningId }
import ../notebook
import ../screens
import ../trail

data Row { id: Int, term: Text, country: Text, definition: Text, source: Text, links: Int }
Row is fields.Fields

live rows = notebook.web.meanings.map((id, meaning) => Row {
  id: Int(id),
  term: meaning.term,
  country: meaning.country,
  definition: meaning.definition,
  source: meaning.source,
  links: notebook.whole_network.hops_from(id).size,
})

live columns = [
  column("term", "Term"),
  column("country", "Country", filter: true),
  column("definition", "What it covers", sortable: false),
  column("source", "Source"),
  column("links", "Links", numeric: true, searchable: false),
  data_table.actions_column("Edit"),
]

fn start_trail(id: MeaningId) {
  trail.start_at(id)
  screens.open(:trail)
}

pub view MeaningTable() {
  live table = data_table.table(@rows, row => "{row.id}", @columns, default_sort: "term")

  <DataTable table={@table} label="Meanings">
    view cell(row, field) {
      id = MeaningId(row.id)
      name = notebook.name(id).text()
      match field {
        "term" => <button
          class="link term"
          aria-label="Start a trail at {name}"
          on.click={start_trail(id)}
        >
          <i>{row.term}</i>
        </button>
        "actions" => <button
          class="ghost icon small"
          aria-label="Edit {name}"
          on.click={editing.open(:meaning(id))}
        >
          <Icon name={icons.pencil}/>
        </button>
        else => "{@table.cell_text(row, field)}"
      }
    }
  </DataTable>
}
