import ./contradictions { find_contradictions }
import ./helpers { links_of }
import ./path_model { Drawn, tangle }
import ./routes { Network }
import ./venn_model { facts_from }

test "the doubts are the first five links when they're read out by falling count" (
  drawn: Drawn,
  seed: u64,
) {
  links = links_of(each(facts_from(drawn), tangle(seed)))
  contradictions = find_contradictions(Network(links)).contradictions
  var expected = List<Doubt>()
  for count in reverse 2..contradictions.size + 2 {
    for link, _ in links {
      is_next = contradictions.count(found => found.link_ids().has(link)) == count
      if is_next and expected.size < 5 { expected.push(Doubt { link, count }) }
    }
  }

  expect doubts_among(contradictions, links) == expected
}
