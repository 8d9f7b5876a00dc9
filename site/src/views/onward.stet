// The meaning that the trail has reached, and where each of its links would lead.
import icons { Icon }
import ../chain { Chain }
import ../editing
import ../link { Hop, MeaningId }
import ../names { lookalikes_of }
import ../notebook
import ../support { judge }
import ../trail
import ./term { Term }

pub view Onward(chain: Chain) {
  live hops = trail.onward_hops(chain)

  meaning = notebook.web.meaning(chain.end)

  <section class="onward panel" aria-label="Where next" tabindex="-1">
    <header>
      <hgroup class="here">
        <h2>"Onward from " <Term id={chain.end}/></h2>
        <p>
          if not meaning.definition.is_empty() { "{meaning.definition} · " }
          <cite>{meaning.source}</cite>
        </p>
      </hgroup>
      <div class="row">
        <button class="ghost small" on.click={editing.open(:meaning(chain.end))}>
          <Icon name={icons.pencil}/>"Edit"
        </button>
        <button class="small" on.click={editing.open(:new_link(chain.end, none))}>
          <Icon name={icons.link}/>"Link this term"
        </button>
      </div>
    </header>
    if @hops.is_empty() {
      <p class="muted">
        if notebook.whole_network.hops_from(chain.end).all(hop => chain.visits(hop.to)) {
          "No recorded link leads on from here."
        } else {
          "Only set-aside links lead on from here."
        }
      </p>
    } else {
      <div class="choices">
        for hop in @hops key hop.link { <Choice chain={chain} hop={hop}/> }
      </div>
    }
    <Lookalikes id={chain.end}/>
  </section>
}

view Choice(chain: Chain, hop: Hop) {
  support = judge(chain.then(hop), notebook.audit)

  <button class="plain choice" on.click={trail.step(hop)}>
    <Term id={hop.to}/>
    <small>
      <strong>"{hop.relation.effect} the meaning"</strong>" · {notebook.web.link(hop.link).source}"
    </small>
    <span class="tag" data-tone={support.tone}>"Trail would be: {support.label}"</span>
  </button>
}

// The meanings that are spelled like this one, and that no link in force joins to it.
view Lookalikes(id: MeaningId) {
  live linked = notebook.network.hops_from(id).map(hop => hop.to)
  live alike = lookalikes_of(notebook.names, notebook.name(id).term)

  for other in @alike {
    if other == id or @linked.has(other) { continue }
    <p class="lookalike row">
      <span>
        <Term id={other}/>
        if notebook.whole_network.hops_from(id).any(hop => hop.to == other) {
          " is spelled alike, but only set-aside links join the two directly."
        } else {
          " is spelled alike, but no link joins the two directly."
        }
      </span>
      <button
        class="link"
        aria-label="Link them: {notebook.name(other).text()}"
        on.click={editing.open(:new_link(id, other))}
      >
        "Link them"
      </button>
    </p>
  }
}
