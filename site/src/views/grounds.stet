import ../link { Hop }
import ../notebook
import ./term { Term }

// The recorded links that a chain rests on.
pub view Grounds(hops: [Hop]) {
  <ol class="grounds">
    for hop in hops key hop.link {
      <li>
        <p class="statement">
          <Term id={hop.from}/>" {hop.relation.phrase} "<Term id={hop.to}/>" "
          <cite>{notebook.web.link(hop.link).source}</cite>
        </p>
      </li>
    }
  </ol>
}
