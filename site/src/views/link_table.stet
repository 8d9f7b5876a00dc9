import fields
import extra/data_table { DataTable, column }
import ../link { LinkId }
import ../notebook
import ./grounds { EditLink }
import ./term { Term }

data Row {
  id: Int,
  from: Text,
  relation: Text,
  to: Text,
  source: Text,
  remark: Text,
  status: Text,
  reason: Text,
}

Row is fields.Fields

live rows = notebook.web.links.map((id, link) => Row {
  id: Int(id),
  from: notebook.name(link.from).text(),
  relation: link.relation.phrase,
  to: notebook.name(link.to).text(),
  source: link.source,
  remark: link.remark,
  status: if link.is_aside() { "set aside" } else { "in force" },
  reason: link.reason else "",
})

live columns = [
  column("from", "Meaning"),
  column("relation", "Relation", filter: true),
  column("to", "Other meaning"),
  column("source", "Source", filter: true),
  column("remark", "Where they differ", sortable: false, cell_class: "wrap"),
  column("status", "Status", filter: true, cell_class: "wrap", searchable: false),
  data_table.actions_column("Edit"),
]

pub view LinkTable() {
  live table = data_table.table(@rows, row => "{row.id}", @columns, default_sort: "from")

  <DataTable table={@table} label="Links">
    view cell(row, field) {
      id = LinkId(row.id)
      hop = notebook.web.link(id).as_hop(id)
      standing = notebook.audit.standing_of(id)
      match field {
        "from" => <Term id={hop.from}/>
        "to" => <Term id={hop.to}/>
        "relation" if standing != :cleared => <span>
          "{row.relation} " <span class="tag" data-tone={standing.tone}>{standing.name}</span>
        </span>
        "status" if not row.reason.is_empty() => <span class="aside">
          <span class="tag" data-tone="warning">{row.status}</span> " {row.reason}"
        </span>
        "actions" => <EditLink hop={hop}/>
        else => "{@table.cell_text(row, field)}"
      }
    }
  </DataTable>
}
