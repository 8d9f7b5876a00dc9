fn robo(country: Filled) -> Meaning { Meaning { term: "robo", country, source: "Código Penal" } }

fn two_robos() -> Web {
  var web = Web()
  from = web.add_meaning(robo("Spain"))
  to = web.add_meaning(robo("Mexico"))
  _ = web.add_link(Link { from, relation: :narrower, to, source: "A handbook" })
  web
}

test "a link needs two different meanings that are both recorded" {
  var web = two_robos()
  link = copy web.link(LinkId(3))
  expect web.add_link(Link { ..link, to: link.from }) fails :linked_to_itself
  expect web.change_link(
    SeenLink { id: LinkId(3), link },
    Link { ..link, to: MeaningId(9) },
  ) fails :meaning_is_gone
  expect web.change_link(SeenLink { id: LinkId(9), link }, link) fails :link_is_gone
  expect web == two_robos()
}

test "removing a meaning removes its links, and its id isn't used again" {
  var web = two_robos()
  seen = SeenMeaning { id: MeaningId(2), meaning: robo("Mexico") }
  expect web.remove_meaning(seen, Map()) fails :its_links_have_changed
  web.remove_meaning(seen, two_robos().links)
  expect web.links.is_empty()
  expect web.add_meaning(robo("Mexico")) == MeaningId(4)
}

test "a web reads back from JSON, unless that was damaged" {
  saved = json.encode(two_robos())
  expect json.try_decode<Web>(saved) == two_robos()

  (good, bad) = each(
    (`"to":2`, `"to":7`),
    (`"to":2`, `"to":1`),
    (`"next_id":4`, `"next_id":3`),
    ("Spain", " "),
    ("narrower", "similar"),
  )
  expect json.try_decode<Web>(saved.replace(good, bad)) is none
}

test "a link keeps its reason through an edit and a backup, and is as it was once it's restored" {
  var web = two_robos()
  (id, link) = (LinkId(3), copy web.link(LinkId(3)))
  web.set_reason(SeenLink { id, link }, "Out of date")
  aside = Link { ..link, reason: "Out of date" }
  expect web.set_reason(SeenLink { id, link }, "Wrong") fails :link_has_changed

  saved = json.encode(web)
  expect json.try_decode<Web>(saved) == web
  expect json.try_decode<Web>(saved.replace("Out of date", each("", "   ", "\u{a0}"))) is none

  var edited = copy web
  edited.change_link(SeenLink { id, link: aside }, Link { ..link, remark: "See p. 4." })
  expect edited.link(id) == Link { ..aside, remark: "See p. 4." }

  web.set_reason(SeenLink { id, link: aside }, none)
  expect web == two_robos()
}

test "a web that was saved before links had reasons opens with every link in force" {
  saved = [
    `{"meanings":[[1,{"term":"robo","country":"Spain","source":"Código Penal","definition":""}],`,
    `[2,{"term":"robo","country":"Mexico","source":"Código Penal","definition":""}]],`,
    `"links":[[3,{"from":1,"relation":"narrower","to":2,"source":"A handbook","remark":""}]],`,
    `"next_id":4}`,
  ].join("")
  expect json.try_decode<Web>(saved) == two_robos()
  expect json.encode(two_robos()) == saved
}

test "whatever next id a web was saved with, it takes new records, each under an id of its own" (
  drawn: Int,
) {
  next_id = each(max(drawn, 4), Int.max_value(), Int.max_value() - 1, 1 << 53, (1 << 53) - 1)
  saved = json.encode(two_robos()).replace(`"next_id":4`, "\"next_id\":{next_id}")
  var web = json.try_decode<Web>(saved) else panic("a web that used to open doesn't")
  for _ in 0..3 {
    to = web.add_meaning(robo("Peru"))
    _ = web.add_link(Link { from: MeaningId(1), relation: :equal, to, source: "A book" })
  }

  expect web.meanings.size == 5 and web.links.size == 4
  expect json.try_decode<Web>(json.encode(web)) == web
}
