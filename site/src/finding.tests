import ./chain { follow }
import ./contradictions { find_contradictions }
import ./helpers { links_of }
import ./link { LinkId, MeaningId }

test "a broken trail isn't rescued by a link that's disputed" {
  links = links_of([(0, :narrower, 1), (1, :broader, 2), (0, :equal, 2), (0, :distinct, 2)])
  network = Network(links)
  trail = follow(links, MeaningId(0), [LinkId(0), LinkId(1)])
  finding = Finding(trail, network, find_contradictions(network))
  expect finding.disputes.is_empty() and finding.possible() == Possible.anything()
}
