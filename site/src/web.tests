fn robo(country: Filled) -> Meaning { Meaning { term: "robo", country, source: "Código Penal" } }

fn two_robos() -> Web {
  var web = Web()
  from = web.add_meaning(robo("Spain"))
  to = web.add_meaning(robo("Mexico"))
  _ = web.add_link(Link { from, relation: :narrower, to, source: "A handbook" })
  web
}

test "a link needs two different meanings that are both recorded" {
  var web = two_robos()
  link = copy web.link(LinkId(3))
  expect web.add_link(Link { ..link, to: link.from }) fails :linked_to_itself
  expect web.change_link(
    SeenLink { id: LinkId(3), link },
    Link { ..link, to: MeaningId(9) },
  ) fails :meaning_is_gone
  expect web.change_link(SeenLink { id: LinkId(9), link }, link) fails :link_is_gone
  expect web == two_robos()
}

test "removing a meaning removes its links, and its id isn't used again" {
  var web = two_robos()
  seen = SeenMeaning { id: MeaningId(2), meaning: robo("Mexico") }
  expect web.remove_meaning(seen, Map()) fails :its_links_have_changed
  web.remove_meaning(seen, two_robos().links)
  expect web.links.is_empty()
  expect web.add_meaning(robo("Mexico")) == MeaningId(4)
}

test "a web reads back from JSON, unless that was damaged" {
  saved = json.encode(two_robos())
  expect json.try_decode<Web>(saved) == two_robos()

  (good, bad) = each(
    (`"to":2`, `"to":7`),
    (`"to":2`, `"to":1`),
    (`"next_id":4`, `"next_id":3`),
    ("Spain", " "),
    ("narrower", "similar"),
  )
  expect json.try_decode<Web>(saved.replace(good, bad)) is none
}
