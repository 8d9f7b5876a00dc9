import icons { Icon }
import unicode
import ../editing { Subject }
import ../link { Filled, Link, LinkId, MeaningId }
import ../notebook
import ../relation { Relation }
import ../web { SeenLink, SeenMeaning }
import ./form_frame { FormFrame }
import ./meaning_form { MeaningForm }
import ./picker { Picker }
import ./reason_form { ReasonForm }
import ./suggesting { Suggesting }
import ./venn { Venn }

// No relation is chosen for her, so that none can be recorded by oversight.
data Entered {
  from: SeenMeaning?,
  to: SeenMeaning?,
  relation: Relation? = none,
  source: Text = "",
  remark: Text = "",
}

fn look_at(id: MeaningId?) -> SeenMeaning? { notebook.web.look_at_meaning(try id) }

fn entered_for(link: Link) -> Entered {
  Link { from, relation, to, source, remark, reason: _ } = link
  Entered { from: look_at(from), to: look_at(to), relation, source, remark }
}

fn Entered.link(self) -> Link? {
  Link {
    from: try @from?.id,
    relation: try @relation,
    to: try @to?.id,
    source: try Filled.of(unicode.trim(@source)),
    remark: unicode.trim(@remark),
  }
}

fn Entered.ends(self) -> List<SeenMeaning> { [@from, @to].filter_map(end => end) }

fn Entered.reading(self) -> Text? {
  (from, to) = (try notebook.names.get(try @from?.id), try notebook.names.get(try @to?.id))
  "{from.text()} {(try @relation).phrase} {to.text()}."
}

pub view LinkForm(id: LinkId? = none, from: MeaningId? = none, to: MeaningId? = none, on.close) {
  var original = if id is some(existing) { notebook.web.look_at_link(existing) } else { none }
  var as_opened = @original.map(seen => entered_for(seen.link))
    else Entered { from: look_at(from), to: look_at(to) }
  var entered = @as_opened
  var typed_from: Text? = none
  var typed_to: Text? = none
  var problem: Text? = none
  var is_asking = false
  var is_adding_meaning = false
  var setting_aside: Subject? = none
  live is_searching = (@typed_from else "") != "" or (@typed_to else "") != ""
  live is_changed = @entered != @as_opened or @is_searching
  live sources = notebook.web.links.values().reversed().map(it => "{it.source}")

  fn save() {
    link = @entered.link() else {
      @problem = "A link needs two meanings, a relation and a source."
      return
    }

    (if @original is some(seen) {
      editing.change_link(seen, link, @entered.ends())
    } else {
      editing.add_link(link, @entered.ends())
    }) catch refusal {
      @problem = editing.explain(refusal)
      return
    }

    on.close()
  }

  fn delete() {
    editing.remove_link(@original else return) catch refusal {
      @problem = editing.explain(refusal)
      return
    }

    on.close()
  }

  fn restore() {
    editing.restore(@original else return) catch refusal {
      @problem = editing.explain(refusal)
      return
    }

    note_new_reason()
  }

  action restore_source(source: Text) {
    skip if running

    is_restored = await editing.set_source_reason(source, none) catch refusal {
      @problem = editing.explain(refusal)
      return
    }

    if is_restored { note_new_reason() }
  }

  // Setting aside or restoring saves nothing that she has typed here, so the form stays open if
  // there's any. It takes up only the reason, so Save still notices another tab's edit.
  fn note_new_reason() {
    if not @is_changed { return on.close() }
    seen = copy (@original else return)
    now = notebook.web.links.get(seen.id) else return
    @original = SeenLink { ..seen, link: Link { ..seen.link, reason: now.reason } }
  }

  <FormFrame
    title={if id is none { "Link two meanings" } else { "Edit this link" }}
    problem={@problem}
    is_changed={@is_changed}
    is_asking={edit @is_asking}
    can_delete={id is not none}
    on.save={save()}
    on.delete={delete()}
    on.close={on.close()}
  >
    <div class="pair">
      <Picker
        label="This meaning"
        chosen={@entered.from?.id}
        typed={edit @typed_from}
        is_interrupted={@is_asking}
        on.pick={@entered.from = look_at(value)}
        on.type={@entered.from = none}
      />
      <Picker
        label="Compared with"
        chosen={@entered.to?.id}
        typed={edit @typed_to}
        is_interrupted={@is_asking}
        on.pick={@entered.to = look_at(value)}
        on.type={@entered.to = none}
      />
    </div>
    <button type="button" class="link unrecorded" on.click={@is_adding_meaning = true}>
      <Icon name={icons.plus}/>"Use a meaning that isn’t recorded yet"
    </button>
    <RelationChoice chosen={edit @entered.relation}/>
    <p class="reading" role="status">
      {@entered.reading() else "The link will be spelled out here."}
    </p>
    <Suggesting
      label="Who says so"
      text={edit @entered.source}
      known={@sources}
      example="a dictionary and page, or a judgment"
    />
    <label>
      "Where they differ (optional, quoted in notes)"
      <textarea value={edit @entered.remark}></textarea>
    </label>
    if @original is some(seen) {
      <InForce
        seen={seen}
        on.set_aside={@setting_aside = value}
        on.restore={restore()}
        on.restore_source={restore_source(seen.link.source)}
      />
    }
  </FormFrame>
  if @setting_aside is some(subject) {
    <ReasonForm subject={subject} on.save={note_new_reason()} on.close={@setting_aside = none}/>
  }
  if @is_adding_meaning {
    <MeaningForm
      id={none}
      on.add={
        if @entered.from is none {
          @entered.from = look_at(value)
        } else {
          @entered.to = look_at(value)
        }
      }
      on.close={@is_adding_meaning = false}
    />
  }
}

// Whether the link is in force, and the ways to change that.
view InForce(seen: SeenLink, on.set_aside: Subject, on.restore, on.restore_source) {
  live by_source = notebook.web.links_by(seen.link.source)

  link = seen.link

  <div class="standing">
    if link.reason is some(reason) {
      <p><span class="tag" data-tone="warning">"set aside"</span> " {reason}"</p>
    }
    <div class="row">
      <button type="button" class="small" on.click={on.set_aside(:link(seen))}>
        if link.is_aside() { "Change the reason" } else { "Set this link aside" }
      </button>
      if link.is_aside() {
        <button type="button" class="small" on.click={on.restore()}>"Restore this link"</button>
      }
      if @by_source.any((_, other) => not other.is_aside()) {
        <button type="button" class="small" on.click={on.set_aside(:source(link.source))}>
          "Set its whole source aside"
        </button>
      }
      if @by_source.any((_, other) => other.is_aside()) {
        <button type="button" class="small" on.click={on.restore_source()}>
          "Restore its whole source"
        </button>
      }
    </div>
  </div>
}

view RelationChoice(edit chosen: Relation?) {
  <fieldset>
    <legend>"Compared with the other (dashed), this meaning (solid) is"</legend>
    <div class="relations">
      for relation in Relation.all {
        <label>
          <Venn relation={relation}/>
          {relation.name}
          <input
            type="radio"
            name="relation"
            checked={@chosen == relation}
            on.change={@chosen = relation}
          />
        </label>
      }
    </div>
  </fieldset>
}
