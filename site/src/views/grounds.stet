import icons { Icon }
import ../editing
import ../link { Hop }
import ../notebook
import ../wording { statement }
import ./term { Term }

// The recorded links that a chain rests on.
pub view Grounds(hops: [Hop], offers_aside: Bool = false) {
  <ol class="grounds">
    for hop in hops key hop.link {
      <li>
        <p class="statement">
          <Term id={hop.from}/>" {hop.relation.phrase} "<Term id={hop.to}/>" "
          <cite>{notebook.web.link(hop.link).source}</cite>
        </p>
        if offers_aside { <SetAside hop={hop}/> }
        <EditLink hop={hop}/>
      </li>
    }
  </ol>
}

pub view EditLink(hop: Hop) {
  <button
    class="ghost icon small"
    aria-label="Edit: {statement(notebook.names, hop)}"
    data-tip="Edit this link"
    on.click={editing.open(:link(hop.link))}
  >
    <Icon name={icons.pencil}/>
  </button>
}

view SetAside(hop: Hop) {
  <button
    class="small"
    aria-label="Set aside: {statement(notebook.names, hop)}"
    on.click={editing.open(:reason(notebook.web.look_at_link(hop.link) else return))}
  >
    "Set aside"
  </button>
}
