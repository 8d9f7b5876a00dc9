// Finding the set-aside links that a note has to own up to.
import ./chain { Chain }
import ./link { Hop, LinkId }
import ./rebuttal { rebuttal }
import ./routes { Network }

// `whole` has the set-aside links too, and the links in force mustn't dispute the basis. Each
// impossible loop through the basis gives up all of its set-aside links, until no loop is left.
pub fn overruled_by(basis: [LinkId], whole: Network) -> List<LinkId> {
  if not whole.links.any((_, link) => link.is_aside()) { return [] }

  var rest = copy whole
  for id in basis {
    link = whole.links[id]
    doubted = Hop { link: id, from: link.from, relation: link.relation, to: link.to }
    while rebuttal(rest, Chain(doubted.from), doubted) is some(against) {
      aside = against.link_ids().filter(other => whole.links[other].is_aside())
      if aside.is_empty() { panic("links in force dispute the basis") }
      for other in aside { rest.remove(other) }
    }
  }

  whole.links.keys().filter(id => not rest.links.has(id))
}
