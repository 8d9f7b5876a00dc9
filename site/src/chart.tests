import ./chain { follow }
import ./helpers { links_of }

test "a wedge starts at the broader meaning, whichever way its link was recorded" {
  ids = [MeaningId(0), MeaningId(1), MeaningId(2)]
  chart = chart_of(links_of([(0, :narrower, 1), (1, :broader, 2), (2, :equal, 3)]), ids)
  expect chart.lines.map(line => (line.relation, line.from, line.to)) == [
    (:broader, chart.cards[ids[1]], chart.cards[ids[0]]),
    (:broader, chart.cards[ids[1]], chart.cards[ids[2]]),
  ]
}

test "two links between the same meanings don't hide each other" {
  chart = chart_of(links_of([(0, :equal, 1), (1, :distinct, 0)]), [MeaningId(0), MeaningId(1)])
  expect chart.lines.size == 2 and chart.lines[0].from != chart.lines[1].to
}

test "a crowded map keeps the trail on it" {
  links = links_of(List.filled_by(40, i => (0, Relation.broader, i + 1)))
  shown = meanings_around(Network(links), follow(links, MeaningId(40), [LinkId(39)]))
  expect shown.size == 14 and shown.has(MeaningId(40)) and shown.has(MeaningId(0))
}
