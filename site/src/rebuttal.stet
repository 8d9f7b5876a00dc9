// Searching for a chain that rules a link out, without missing one.
//
// The quick search keeps one way to each meaning for each conclusion. Where contradictions are
// tangled, that way may use up a meaning that the rest of the loop needs, when another would have
// left it free. The full search tries the other ways, hop by hop. From each beginning it first
// surveys (survey.stet), and turns back if that finds no way, and then it tries the quick search.
// That can still be too much, so each search fails once it has spent its budget.
import ./budget { Budget }
import ./chain { Chain, hops_join }
import ./inquiry { Inquiry, Place, is_hopeless, is_unrebutted, rebuts, sets_out }
import ./link { Hop, Links }
import ./routes { Network }
import ./survey { split_surveys_find_a_way }

part proofs/rebuttal

// A chain that rules out what the hop says, if the quick search finds one.
pub fn quick_rebuttal(network: Network, doubted: Hop, edit budget: Budget) -> Chain? {
  claim if succeeds and result is some(found) { rebuts(found, doubted, network.links) }

  inquiry = Inquiry(network, doubted, edit budget)
  search_quickly(network, Chain(doubted.from), inquiry, edit budget)
}

// The same, if there's one at all.
pub fn rebuttal(network: Network, doubted: Hop, edit budget: Budget) -> Chain? {
  claim if succeeds and result is some(found) { rebuts(found, doubted, network.links) }
  claim if succeeds and result is none { is_unrebutted(doubted, network.links) }

  inquiry = Inquiry(network, doubted, edit budget)
  search_fully(network, Chain(doubted.from), inquiry, edit budget)
}

// The two searches look for a rebuttal that begins with `so_far`.
fn search_quickly(
  network: Network,
  so_far: Chain,
  inquiry: Inquiry,
  edit budget: Budget,
) -> Chain? {
  proved require sets_out(so_far, inquiry.doubted, network.links)
  claim if succeeds and result is some(found) { rebuts(found, inquiry.doubted, network.links) }
  claim if succeeds and rebuts(so_far, inquiry.doubted, network.links) { result is not none }

  doubted = inquiry.doubted
  if so_far.end == doubted.to {
    return if so_far.possible.has(doubted.relation) { none } else { so_far }
  }

  var chains: List<Chain> = [so_far], seen = Set<Place>(), next = 0
  while next < chains.size {
    invariant chains.all(found => sets_out(found, doubted, network.links))

    chain = copy chains[next]
    next += 1
    hops = network.hops_from(chain.end)
    budget.spend(hops.size)
    for hop in hops {
      onward = Place { meaning: hop.to, possible: chain.possible.then(hop.relation) }
      if not inquiry.is_worth_following(onward) or seen.has(onward) { continue }
      if hop.link == doubted.link or chain.visits(hop.to) { continue }
      seen.add(onward)
      if hop.to != doubted.to {
        chains.push(chain.then(hop))
      } else if not onward.possible.has(doubted.relation) {
        return chain.then(hop)
      }
    }
  }

  none
}

fn search_fully(network: Network, so_far: Chain, inquiry: Inquiry, edit budget: Budget) -> Chain? {
  spec doubted = inquiry.doubted
  proved require sets_out(so_far, doubted, network.links) and inquiry.misses_nothing(network.links)
  claim if succeeds and result is some(found) { rebuts(found, doubted, network.links) }
  claim if succeeds and result is none { is_hopeless(so_far, doubted, network.links) }

  if not split_surveys_find_a_way(network, so_far, inquiry, edit budget) { return none }
  if search_quickly(network, so_far, inquiry, edit budget) is some(found) { return found }

  hops = network.hops_from(so_far.end)
  for at, hop in hops {
    invariant every tried in hops[..at] { is_dead_end(so_far, tried, doubted, network.links) }

    if hop.link == inquiry.doubted.link or so_far.visits(hop.to) { continue }
    if search_fully(network, (copy so_far).then(hop), inquiry, edit budget) is some(found) {
      return found
    }
  }

  proof only_dead_ends_are_left(so_far, doubted, network.links)
  none
}
