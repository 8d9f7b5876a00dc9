import unicode
import ../countries { Country }
import ../editing
import ../link { Filled, MeaningId }
import ../names { lookalikes_of }
import ../notebook
import ../web { Meaning }
import ../wording { listed }
import ./form_frame { FormFrame }
import ./suggesting { Suggesting }

data Entered { term: Text = "", country: Text = "", source: Text = "", definition: Text = "" }

fn entered_for(meaning: Meaning) -> Entered {
  Meaning { term, country, source, definition } = meaning
  Entered { term, country, source, definition }
}

fn Entered.meaning(self) -> Meaning? {
  Meaning {
    term: try Filled.of(unicode.trim(@term)),
    country: try Filled.of(unicode.trim(@country)),
    source: try Filled.of(unicode.trim(@source)),
    definition: unicode.trim(@definition),
  }
}

pub view MeaningForm(id: MeaningId?, on.add: MeaningId, on.close) {
  var original = if id is some(existing) { notebook.web.look_at_meaning(existing) } else { none }
  var as_opened = @original.map(seen => entered_for(seen.meaning)) else Entered {}
  var entered = @as_opened
  var problem: Text? = none
  var is_asking = false
  live recorded = notebook.web.meanings.values()
  live countries = @recorded.map(it => "{it.country}") + Country.all.map(it => "{it.english}")
  live sources = @recorded.reversed().map(it => "{it.source}")

  fn save() {
    meaning = @entered.meaning() else {
      @problem = "A meaning needs a term, a country and a source."
      return
    }

    if @original is some(seen) {
      editing.change_meaning(seen, meaning) catch refusal {
        @problem = editing.explain(refusal)
        return
      }
    } else {
      on.add(editing.add_meaning(meaning))
    }

    on.close()
  }

  action delete() {
    skip if running

    seen = copy (@original else return)
    is_deleted = await editing.remove_meaning(seen) catch refusal {
      @problem = "Nothing was deleted here. {editing.explain(refusal)}"
      return
    }

    if is_deleted { await on.close() }
  }

  <FormFrame
    title={if id is none { "Record a meaning" } else { "Edit this meaning" }}
    problem={@problem}
    is_changed={@entered != @as_opened}
    is_asking={edit @is_asking}
    can_delete={id is not none}
    on.save={save()}
    on.delete={delete()}
    on.close={on.close()}
  >
    <div class="pair">
      <label>
        "Term" <input autofocus placeholder="e.g. usufructo" value={edit @entered.term}/>
      </label>
      <Suggesting label="Country" text={edit @entered.country} known={@countries} example="Spain"/>
    </div>
    <Suggesting
      label="Source"
      text={edit @entered.source}
      known={@sources}
      example="Código Civil, art. 467"
    />
    <label>
      "What it covers (optional)" <textarea value={edit @entered.definition}></textarea>
    </label>
    <SameSpelling term={@entered.term} id={id}/>
  </FormFrame>
}

view SameSpelling(term: Str, id: MeaningId?) {
  others = lookalikes_of(notebook.names, term).filter(other => other != id)

  if not others.is_empty() {
    <p class="same-spelling muted">
      "Spelled like {listed(others.map(other => notebook.name(other).text()), "and")}. "
      "This is a separate meaning, and only a link can relate them."
    </p>
  }
}
