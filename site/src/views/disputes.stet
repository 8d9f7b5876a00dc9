// The contradictions among her sources, each with its two sides.
import icons { Icon }
import ../contradictions { Contradiction }
import ../doubts { doubts_among }
import ../link { Hop }
import ../notebook
import ../relation { Possible }
import ../wording { summary }
import ./grounds { DoubtedLinks, Grounds }
import ./term { Term }
import ./venn { Venn }

pub view Disputes() {
  live doubts = doubts_among(notebook.audit.contradictions, notebook.network.links)

  <div class="stack" tabindex="-1">
    if not @doubts.is_empty() {
      <section class="doubts panel">
        <h2>"Links to doubt first"</h2>
        <p class="muted">
          "One wrong link can dispute many others. These are in the most contradictions below, "
          "which doesn’t prove them wrong."
        </p>
        <DoubtedLinks doubts={@doubts}/>
      </section>
    }
    if notebook.audit.contradictions.is_empty() and notebook.audit.unchecked.is_empty() {
      is_any_aside = notebook.web.links.any((_, link) => link.is_aside())
      <div class="empty panel">
        <Icon name={icons.scale}/>
        <h2>
          if is_any_aside { "The links in force agree" } else { "Your sources agree" }
        </h2>
        <p>"If you record links that can’t all be true, they will be set side by side here."</p>
        if is_any_aside {
          <p>"That leaves out what you’ve set aside, which the Links screen lists."</p>
        }
      </div>
    }
    for contradiction in notebook.audit.contradictions key contradiction.link {
      <Dispute contradiction={contradiction}/>
    }
  </div>
}

pub view Dispute(contradiction: Contradiction) {
  against = contradiction.against
  direct = notebook.web.links.get(contradiction.link)?.as_hop(contradiction.link) else return

  <section class="dispute panel">
    <h2>"Sources disagree on " <Term id={against.start}/> " and " <Term id={against.end}/></h2>
    <div class="sides">
      <Side title="One link says" possible={Possible.only(direct.relation)} hops={[direct]}/>
      <Side
        title={if against.hops.size == 1 { "Another says" } else { "These together say" }}
        possible={against.possible}
        hops={against.hops}
      />
    </div>
    <p class="muted">"At least one of these links is wrong, or uses a term in another sense."</p>
  </section>
}

view Side(title: Str, possible: Possible, hops: [Hop]) {
  <div class="account">
    <header>
      <h3>"{title}: " <strong>{summary(possible)}</strong></h3>
      for relation in possible.list() { <Venn relation={relation}/> }
    </header>
    <Grounds hops={hops} offers_aside={true}/>
  </div>
}
