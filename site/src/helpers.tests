import ./chain { Chain, follow }
import ./link { Filled, Link, LinkId, Links, MeaningId }
import ./relation { Relation }
import ./venn_model { Fact }
import ./web { Meaning, SeenLink, Web }

// Each link's id is its position.
pub fn links_of(facts: [Fact]) -> Links {
  var links: Links = Map()
  for id, (from, relation, to) in facts {
    links[LinkId(id)] = Link {
      from: MeaningId(from),
      relation,
      to: MeaningId(to),
      source: "A book",
    }
  }

  links
}

// A web of these terms and countries. `source_of` is given each link's position.
pub fn web_sourced(named: [(Filled, Filled)], facts: [Fact], source_of: fn(Int) -> Filled) -> Web {
  var web = Web()
  ids = named.map(((term, country)) => web.add_meaning(Meaning { term, country, source: "Code" }))
  for at, (from, relation, to) in facts {
    _ = web.add_link(Link { from: ids[from], relation, to: ids[to], source: source_of(at) })
  }

  web
}

// The same, with every link from one Book.
pub fn web_named(named: [(Filled, Filled)], facts: [Fact]) -> Web {
  web_sourced(named, facts, _ => "Book")
}

// A web of the terms t0, t1 and so on, whose links come from Book 0, Book 1 and so on.
pub fn web_of(size: Int, facts: [Fact]) -> Web {
  web_sourced(List.filled_by(size, i => ("t{i}", "Quebec")), facts, at => "Book {at}")
}

// Links from meaning 0 to 1, from 1 to 2 and so on.
pub fn in_a_row(steps: [Relation]) -> List<Fact> {
  List.filled_by(steps.size, i => (i, steps[i], i + 1))
}

// A chain through the meanings 0, 1, 2 and so on.
pub fn chain_of(steps: [Relation]) -> Chain {
  links = links_of(in_a_row(steps))
  follow(links, MeaningId(0), links.keys())
}

pub fn numbers(ids: [LinkId]) -> List<Int> { ids.map(id => Int(id)) }

// The web with the links at these positions set aside, for Reason 0, Reason 1 and so on.
pub fn with_aside(web: Web, positions: [Int]) -> Web {
  var changed = copy web
  ids = web.links.keys()
  for at in positions {
    changed.set_reason(SeenLink { id: ids[at], link: changed.link(ids[at]) }, "Reason {at}")
  }

  changed
}

// A code's headings, each with `branches` under it that are distinct from one another. Every
// country has them all, and links each to the first country's.
pub fn legal_codes(size: Int, branches: Int, countries: Int) -> List<Fact> {
  var facts = List<Fact>()
  for meaning in 0..size {
    (heading, country) = (meaning / countries, meaning % countries)
    if country > 0 { facts.push((meaning - country, :equal, meaning)) }
    if heading == 0 { continue }
    facts.push(((heading - 1) / branches * countries + country, :broader, meaning))
    if country == 0 and (heading - 1) % branches > 0 {
      facts.push((meaning - countries, :distinct, meaning))
    }
  }

  facts
}

// Six more meanings, numbered from `next`, that hang off two meanings which are equal. The last of
// these links is wrong. Every way through them from the rest of the web would rule a link out if it
// could visit a meaning twice, though it's not always the same one.
pub fn knot(first: Int, second: Int, next: Int) -> List<Fact> {
  (p, a, b, c, d, e) = (next, next + 1, next + 2, next + 3, next + 4, next + 5)
  [
    (p, :narrower, second), (p, :narrower, a), (first, :narrower, a), (a, :narrower, b),
    (c, :narrower, d), (first, :overlapping, d), (e, :equal, c), (e, :distinct, b),
    (b, :narrower, c),
  ]
}

// Each meaning is linked to each later one.
pub fn all_equal(size: Int) -> List<Fact> {
  var facts = List<Fact>()
  for earlier in 0..size {
    for later in earlier + 1..size { facts.push((earlier, :equal, later)) }
  }

  facts
}

// Equal meanings with a knot on every two, which is `count * 8` meanings in all. The links of the
// knots come first.
pub fn knots(count: Int) -> List<Fact> {
  List.filled_by(count, i => knot(2 * i, 2 * i + 1, 2 * count + 6 * i)).flat_map(facts => facts)
    + all_equal(2 * count)
}
