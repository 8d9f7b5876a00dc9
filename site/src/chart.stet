// The part of the web that the map shows, and where its cards and lines go.
import ./chain { Chain }
import ./layout { Point, Tie, arrange }
import ./link { Link, LinkId, Links, MeaningId }
import ./relation { Relation }
import ./routes { Network }

const most_cards = 14
const line_gap = 16.0

// A line between a broader and a narrower meaning always starts at the broader.
pub data Line { key link: LinkId, relation: Relation, from: Point, to: Point }
pub data Chart { cards: Map<MeaningId, Point>, lines: List<Line> }

// The trail's stops, and the meanings nearest to its end. They're sorted, so that the map stands
// still for as long as the same ones are shown.
pub fn meanings_around(network: Network, trail: Chain) -> List<MeaningId> {
  var chosen = List<MeaningId>()
  for id in trail.stops().reversed() + network.reach(trail.end).map(chain => chain.end) {
    if chosen.size < most_cards and not chosen.has(id) { chosen.push(id) }
  }

  chosen.sorted_by(id => Int(id))
}

pub fn chart_of(links: Links, shown: [MeaningId]) -> Chart {
  var ties = Map<Tie, List<LinkId>>()
  for id, link in links {
    ties.get_or_insert(tie_for(link, shown) else continue, []).push(id)
  }

  points = arrange(shown.size, ties.keys())
  var chart = Chart { cards: Map(), lines: [] }
  for i, id in shown { chart.cards[id] = points[i] }
  for tie, ids in ties {
    for id in ids {
      relation: Relation = if tie.slopes { :broader } else { links[id].relation }
      chart.lines.push(Line { link: id, relation, from: points[tie.upper], to: points[tie.lower] })
    }
  }

  Chart { ..chart, lines: chart.lines.map(line => line.beside_its_twins(chart.lines)) }
}

fn tie_for(link: Link, shown: [MeaningId]) -> Tie? {
  (from, to) = (try shown.find(link.from), try shown.find(link.to))
  if link.relation == :narrower { return Tie { upper: to, lower: from, slopes: true } }
  Tie { upper: from, lower: to, slopes: link.relation == :broader }
}

// Several sources may link the same two meanings. Their lines are moved apart, so that all show.
fn Line.beside_its_twins(self, lines: [Line]) -> Line {
  twins = lines.filter(other => [(@from, @to), (@to, @from)].has((other.from, other.to)))
  place = twins.count(other => Int(other.link) < Int(@link))
  shift = (F64(place) - F64(twins.size - 1) / 2.0) * line_gap
  (dx, dy) = if @from.y == @to.y { (0.0, shift) } else { (1.5 * shift, 0.0) }
  Line {
    ..self,
    from: Point { x: @from.x + dx, y: @from.y + dy },
    to: Point { x: @to.x + dx, y: @to.y + dy },
  }
}
