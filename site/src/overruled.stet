// Finding the set-aside links that a note has to own up to.
import ./budget { Budget, Limits, OutOfSteps }
import ./chain { Chain }
import ./inquiry { rebuts }
import ./link { Hop, LinkId, Links }
import ./rebuttal { rebuttal }
import ./routes { Network }
import ./variations { variations }

// Whether the chain and this link make an impossible loop, which visits no meaning twice.
spec fn rebuts_link(chain: Chain, id: LinkId, links: Links) -> Bool {
  link = links.get(id) else return false
  rebuts(chain, Hop { link: id, from: link.from, relation: link.relation, to: link.to }, links)
}

spec fn is_aside(id: LinkId, links: Links) -> Bool {
  links.get(id) is some(link) and link.reason is not none
}

// Restoring all the set-aside links that aren't listed would close no loop through the basis.
pub spec fn is_enough(listed: [LinkId], basis: [LinkId], links: Links) -> Bool {
  every id in basis {
    every chain: Chain {
      if rebuts_link(chain, id, links) and chain.hops.any(hop => is_aside(hop.link, links)) {
        any hop in chain.hops { listed.has(hop.link) }
      }
    }
  }
}

// Each listed link is aside, and in a loop through the basis whose set-aside links are all listed.
pub spec fn has_nothing_idle(listed: [LinkId], basis: [LinkId], links: Links) -> Bool {
  every member in listed {
    is_aside(member, links) and any chain: Chain {
      chain.goes_by(member)
        and (any id in basis { rebuts_link(chain, id, links) })
        and every hop in chain.hops {
          if is_aside(hop.link, links) { listed.has(hop.link) }
        }
    }
  }
}

// If the search stopped at its limit, any link that's aside might be owed, so they're all listed.
pub data Overruled { links: List<LinkId> = [], has_stopped: Bool = false }

// `whole` has the set-aside links too, and the links in force mustn't dispute the basis.
pub fn overruled_by(basis: [LinkId], whole: Network, limits: Limits = Limits {}) -> Overruled {
  claim is_enough(result.links, basis, whole.links)
  claim result.has_stopped or has_nothing_idle(result.links, basis, whole.links)
  claim every id in result.links { is_aside(id, whole.links) }

  aside = whole.links.keys().filter(id => whole.links[id].is_aside())
  if aside.is_empty() { return Overruled {} }

  var budget = Budget(limits.not_followed)
  loops = impossible_loops(basis, whole, aside, edit budget) catch OutOfSteps(_) {
    return Overruled { links: aside, has_stopped: true }
  }

  listed = given_up_by(loops, whole.links)
  proof what_is_given_up_will_do(listed, loops, basis, whole.links)
  Overruled { links: listed }
}

// Once each, in the order recorded.
fn given_up_by(loops: [Chain], links: Links) -> List<LinkId> {
  claim result == links.keys().filter(id => is_given_up(id, loops, links))
  claim every id: LinkId { result.has(id) == is_given_up(id, loops, links) }

  in_a_loop = Set.of(loops.flat_map(chain => chain.link_ids()))
  prove every id: LinkId {
    in_a_loop.has(id) == any chain in loops { chain.goes_by(id) }
  }

  links.keys().filter(id => in_a_loop.has(id) and links[id].is_aside())
}

proof fn what_is_given_up_will_do(listed: [LinkId], loops: [Chain], basis: [LinkId], links: Links) {
  require every id: LinkId { listed.has(id) == is_given_up(id, loops, links) }
  require every chain in loops {
    any id in basis { rebuts_link(chain, id, links) }
  }

  require every id in basis { has_no_loop_left(id, loops, links) }
  claim is_enough(listed, basis, links) and has_nothing_idle(listed, basis, links)
}

spec fn is_given_up(id: LinkId, loops: [Chain], links: Links) -> Bool {
  is_aside(id, links) and any chain in loops { chain.goes_by(id) }
}

// Each loop that's found gives up all of its set-aside links, until no loop is left.
fn impossible_loops(
  basis: [LinkId],
  whole: Network,
  aside: [LinkId],
  edit budget: Budget,
) -> List<Chain> {
  claim if succeeds {
    every chain in result {
      any id in basis { rebuts_link(chain, id, whole.links) }
    }
  }

  claim if succeeds {
    every id in basis { has_no_loop_left(id, result, whole.links) }
  }

  var loops = List<Chain>(), rest = copy whole
  for at, id in basis {
    invariant is_what_is_left(rest.links, loops, whole.links)
    invariant every chain in loops {
      any other in basis { rebuts_link(chain, other, whole.links) }
    }

    invariant every done in basis[..at] { has_no_loop_left(done, loops, whole.links) }

    doubted = whole.links[id].as_hop(id)
    while rebuttal(rest, doubted, edit budget) is some(against) {
      invariant is_what_is_left(rest.links, loops, whole.links)
      invariant every chain in loops {
        any other in basis { rebuts_link(chain, other, whole.links) }
      }

      invariant every done in basis[..at] { has_no_loop_left(done, loops, whole.links) }

      if not against.hops.any(hop => aside.has(hop.link)) { panic("the basis is disputed") }
      give_up(edit rest, [against])
      others = variations(rest, doubted, against, aside, edit budget)
      give_up(edit rest, others)
      loops += [against] + others
    }
  }

  loops
}

// Whether every impossible loop through this link has lost a link that was given up.
spec fn has_no_loop_left(id: LinkId, loops: [Chain], links: Links) -> Bool {
  every chain: Chain {
    if rebuts_link(chain, id, links) {
      any hop in chain.hops { is_given_up(hop.link, loops, links) }
    }
  }
}

spec fn is_what_is_left(rest: Links, loops: [Chain], links: Links) -> Bool {
  every id: LinkId {
    rest.get(id) == if is_given_up(id, loops, links) { none } else { links.get(id) }
  }
}

fn give_up(edit rest: Network, loops: [Chain]) {
  claim is_what_is_left(rest.links, loops, (old rest).links)

  ids = loops.flat_map(chain => chain.link_ids())
  for at, id in ids {
    invariant every other: LinkId {
      rest.links.get(other)
        == if ids[..at].has(other) and is_aside(other, (old rest).links) {
          none
        } else {
          (old rest).links.get(other)
        }
    }

    if rest.links.get(id) is some(link) and link.is_aside() { rest.remove(id) }
  }
}
