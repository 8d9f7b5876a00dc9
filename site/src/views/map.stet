// The web around the trail, as cards that are joined by their links.
import extra/zoomable { Zoomable }
import ../chain { Chain }
import ../chart { chart_of, meanings_around }
import ../layout { Point, card_height, card_width, map_height, map_width }
import ../lettering { lettering_of, place_on_card, size_to_fit }
import ../link { MeaningId }
import ../notebook
import ../relation { Relation }
import ../trail

pub view WebMap(chain: Chain) {
  live shown = meanings_around(notebook.network, chain)
  live connected = notebook.network.reach(chain.end).size
  live drawing = chart_of(notebook.network.links, @shown)

  (width, height) = (map_width(@drawing.cards.values()), map_height(@drawing.cards.values()))

  // The key resets the zoom when other meanings are shown.
  <Zoomable label="Map of the web" most={4.0} key={@shown}>
    <svg
      viewBox="0 0 {width} {height}"
      class="web"
      class.broad={width > 800.0}
      style.max-height="{height * 1.05}px"
    >
      for line in @drawing.lines {
        <g
          class="line"
          class.walked={chain.link_ids().has(line.link)}
          class.disputed={notebook.audit.standing_of(line.link) == :disputed}
        >
          <path class="highlight" d={segment(line.from, line.to)}/>
          <Stroke relation={line.relation} from={line.from} to={line.to}/>
        </g>
      }
      for id, center in @drawing.cards { <Card id={id} center={center} chain={chain}/> }
    </svg>
  </Zoomable>
  <Legend/>
  if @connected > @shown.size {
    <p class="muted">
      "The map shows the nearest {@shown.size} of {@connected.with_commas()} connected meanings."
    </p>
  }
}

view Card(id: MeaningId, center: Point, chain: Chain) {
  name = notebook.name(id)
  lettering = lettering_of(name.term)
  place = place_on_card(name)
  (term_y, place_y) = if lettering.lines.size == 1 { (-1, 15) } else { (-10, 20) }

  <g
    class="meaning"
    class.visited={chain.visits(id)}
    class.first={id == chain.start}
    class.last={id == chain.end and id != chain.start}
    transform="translate({center.x} {center.y})"
    role="button"
    tabindex="0"
    aria-label="Go to {name.text()}"
    on.click={trail.go_to(id)}
    on.keydown.enter={trail.go_to(id)}
    on.keydown.space.prevent={trail.go_to(id)}
  >
    <rect
      x={-card_width / 2.0}
      y={-card_height / 2.0}
      width={card_width}
      height={card_height}
      rx="8"
    />
    <text class="word" font-size={lettering.size}>
      for i, line in lettering.lines key i { <tspan x="0" y={term_y + 15 * i}>{line}</tspan> }
    </text>
    <text class="country" font-size={size_to_fit(place, 11.0)} y={place_y}>{place}</text>
  </g>
}

view Stroke(relation: Relation, from: Point, to: Point) {
  match relation {
    :broader => <path class="wedge" d={wedge(from, to)}/>
    :narrower => <path class="wedge" d={wedge(to, from)}/>
    :equal => <g>
      <path class="equal" d={segment(from, to)}/><path class="gap" d={segment(from, to)}/>
    </g>
    :overlapping => <path class="overlapping" d={segment(from, to)}/>
    :distinct => <path class="distinct" d={segment(from, to)}/>
  }
}

fn segment(from: Point, to: Point) -> Text { "M {from.x} {from.y} L {to.x} {to.y}" }

fn wedge(base: Point, tip: Point) -> Text {
  (dx, dy) = (tip.x - base.x, tip.y - base.y)
  scale = min(9.0 / (dx * dx + dy * dy).sqrt(), 0.2)
  (x, y) = (-dy * scale, dx * scale)
  "M {base.x + x} {base.y + y} L {base.x - x} {base.y - y} L {tip.x} {tip.y} Z"
}

view Legend() {
  <ul class="legend" aria-label="Key to the map">
    <li><Sample relation={:equal}/>"equal"</li>
    <li>"broader"<Sample relation={:broader}/>"narrower"</li>
    <li><Sample relation={:overlapping}/>"overlapping"</li>
    <li><Sample relation={:distinct}/>"distinct"</li>
    <li class="disputed">"red: disputed"</li>
    <li class="hint">"Pick a term to move there."</li>
  </ul>
}

view Sample(relation: Relation) {
  <svg viewBox="0 0 30 14" width="30" aria-hidden="true">
    <Stroke relation={relation} from={Point { x: 1.0, y: 7.0 }} to={Point { x: 29.0, y: 7.0 }}/>
  </svg>
}
