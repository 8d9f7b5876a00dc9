import icons { Icon }
import ../doubts { Doubt }
import ../editing
import ../link { Hop }
import ../notebook
import ../wording { statement }
import ./term { Term }

// The recorded links that a chain rests on.
pub view Grounds(hops: [Hop], offers_aside: Bool = false) {
  <ol class="grounds">
    for hop in hops key hop.link { <Ground hop={hop} offers_aside={offers_aside}/> }
  </ol>
}

// The links that are in several contradictions.
pub view DoubtedLinks(doubts: [Doubt]) {
  <ol class="grounds">
    for doubt in doubts {
      hop = notebook.web.link(doubt.link).as_hop(doubt.link)
      <Ground hop={hop} offers_aside={true}>
        <span class="tag" data-tone="danger">"in {doubt.count.with_commas()} contradictions"</span>
      </Ground>
    }
  </ol>
}

view Ground(hop: Hop, offers_aside: Bool, children: view()) {
  <li>
    <p class="statement">
      <Term id={hop.from}/>" {hop.relation.phrase} "<Term id={hop.to}/>" "
      <cite>{notebook.web.link(hop.link).source}</cite>
      children()
    </p>
    if offers_aside { <SetAside hop={hop}/> }
    <EditLink hop={hop}/>
  </li>
}

pub view EditLink(hop: Hop) {
  <button
    class="ghost icon small"
    aria-label="Edit: {statement(notebook.names, hop)}"
    data-tip="Edit this link"
    on.click={editing.open(:link(hop.link))}
  >
    <Icon name={icons.pencil}/>
  </button>
}

view SetAside(hop: Hop) {
  <button
    class="small"
    aria-label="Set aside: {statement(notebook.names, hop)}"
    on.click={editing.open(:reason(notebook.web.look_at_link(hop.link) else return))}
  >
    "Set aside"
  </button>
}
