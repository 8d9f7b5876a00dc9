import ./budget { Limits }
import ./helpers { links_of }
import ./link { LinkId, MeaningId }
import ./path_model { Drawn, is_in_an_impossible_loop, tangle }
import ./venn_model { facts_from }

// Each link is tried alone, since in a whole web another link's loop usually covers up a miss.
test "a link is rebutted just when it's in an impossible loop" (drawn: Drawn, seed: u64) {
  facts = each(facts_from(drawn), tangle(seed))
  network = Network(links_of(facts))
  for id, (from, relation, to) in facts {
    doubted = Hop { link: LinkId(id), from: MeaningId(from), relation, to: MeaningId(to) }
    var budget = Budget(Limits {}.full)
    found = rebuttal(network, doubted, edit budget)
    expect (found is not none) == is_in_an_impossible_loop(facts, facts[id])
  }
}
