// Finding the set-aside links that a note has to own up to.
import ./chain { Chain }
import ./link { Hop, LinkId }
import ./rebuttal { rebuttal }
import ./routes { Network }
import ./variations { variations }

// `whole` has the set-aside links too, and the links in force mustn't dispute the basis. Each
// impossible loop through the basis gives up all of its set-aside links, until no loop is left.
pub fn overruled_by(basis: [LinkId], whole: Network) -> List<LinkId> {
  aside = whole.links.filter((_, link) => link.is_aside()).keys()
  if aside.is_empty() { return [] }

  var rest = copy whole
  for id in basis {
    link = whole.links[id]
    doubted = Hop { link: id, from: link.from, relation: link.relation, to: link.to }
    while rebuttal(rest, Chain(doubted.from), doubted) is some(against) {
      if not against.hops.any(hop => aside.has(hop.link)) { panic("the basis is disputed") }
      give_up(edit rest, against)
      for other in variations(rest, doubted, against, aside) { give_up(edit rest, other) }
    }
  }

  aside.filter(id => not rest.links.has(id))
}

fn give_up(edit rest: Network, against: Chain) {
  for hop in against.hops {
    if rest.links.get(hop.link) is some(link) and link.is_aside() { rest.remove(hop.link) }
  }
}
