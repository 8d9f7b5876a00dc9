// Everything that the translator has recorded.
import json { Json }
import ./link { Filled, Link, LinkId, Links, MeaningId }

// One sense of a term in one country's law. The definition may be empty.
pub data Meaning { term: Filled, country: Filled, source: Filled, definition: Text = "" }

pub type Web {
  pub readonly meanings: Map<MeaningId, Meaning>,
  pub readonly links: Links,
  next_id: Int,
}
  // A link always joins two different meanings, both of which are recorded.
  claim every _, link in @links {
    link.from != link.to and @meanings.has(link.from) and @meanings.has(link.to)
  }
  claim every id, _ in @meanings { Int(id) < @next_id }
  claim every id, _ in @links { Int(id) < @next_id }

pub Web is Json

// A record as she was shown it. An id alone won't do to ask for a change, since another tab may
// have edited that record since, or given its id to another after an Undo or from a backup.
pub data SeenMeaning { id: MeaningId, meaning: Meaning }
pub data SeenLink { id: LinkId, link: Link }

pub type Refusal =
  | meaning_is_gone
  | link_is_gone
  | meaning_has_changed
  | link_has_changed
  | its_links_have_changed
  | source_has_changed
  | end_has_changed
  | web_has_changed
  | linked_to_itself

pub fn Web.new() -> Web { Web { meanings: Map(), links: Map(), next_id: 1 } }

// `agreed` is the web as it was when she was asked.
pub fn Web.replace(edit self, agreed: Web, replacement: Web) {
  claim succeeds == (old self == agreed)
  claim identical(self, if fails { old self } else { replacement })

  if self != agreed { fail Refusal.web_has_changed }
  self = copy replacement
}

pub fn Web.meaning(self, id: MeaningId) -> read Meaning {
  @meanings.get(id) else panic("no meaning has this id")
}

pub fn Web.link(self, id: LinkId) -> read Link { @links.get(id) else panic("no link has this id") }

// The links that anything may be concluded from, in the order recorded.
pub fn Web.links_in_force(self) -> Links {
  claim every id, link in result { @links.get(id) == link and link.reason is none }
  claim every id, link in @links {
    if link.reason is none { result.get(id) == link }
  }

  @links.filter((_, link) => not link.is_aside())
}

pub fn Web.look_at_meaning(self, id: MeaningId) -> SeenMeaning? {
  SeenMeaning { id, meaning: try @meanings.get(id) }
}

pub fn Web.look_at_link(self, id: LinkId) -> SeenLink? { SeenLink { id, link: try @links.get(id) } }

pub fn Web.check_meaning(self, seen: SeenMeaning) {
  recorded = @meanings.get(seen.id) else fail Refusal.meaning_is_gone
  if recorded != seen.meaning { fail Refusal.meaning_has_changed }
}

fn Web.check_link(self, seen: SeenLink) {
  recorded = @links.get(seen.id) else fail Refusal.link_is_gone
  if recorded != seen.link { fail Refusal.link_has_changed }
}

// A link is about the meanings as she chose them, and says nothing of what has taken their place.
pub fn Web.check_chosen(self, ends: [SeenMeaning]) {
  claim succeeds == every end in ends { @meanings.get(end.id) == end.meaning }

  for end in ends {
    recorded = @meanings.get(end.id) else fail Refusal.meaning_is_gone
    if recorded != end.meaning { fail Refusal.end_has_changed }
  }
}

// No one records this many, so a backup whose next id is higher has been damaged.
const highest_next_id = 1 << 53

pub fn Web.has_plausible_next_id(self) -> Bool { @next_id <= highest_next_id }

// The count stops at its highest, and goes on with the ids below that aren't in use. So it can't
// overflow, and a web whose backup opens never grows into one whose backup doesn't.
fn Web.take_id(edit self) -> Int {
  claim result < @next_id
    and not @meanings.has(MeaningId(result))
    and not @links.has(LinkId(result))
  claim identical(@meanings, old @meanings) and identical(@links, old @links)
  claim @next_id <= max(old @next_id, highest_next_id)

  if @next_id < highest_next_id { @next_id += 1 }
  var id = @next_id - 1
  while @meanings.has(MeaningId(id)) or @links.has(LinkId(id)) { id -= 1 }
  id
}

// However it's spelled, a new meaning replaces no other, and is linked to none.
pub fn Web.add_meaning(edit self, meaning: Meaning) -> MeaningId {
  claim not (old @meanings).has(result) and @meanings.get(result) == meaning
  claim every other: MeaningId {
    other == result or @meanings.get(other) == (old @meanings).get(other)
  }

  claim identical(@links, old @links)
  claim every _, link in @links { link.from != result and link.to != result }

  id = MeaningId(@take_id())
  @meanings[id] = meaning
  id
}

// Respelling a meaning doesn't merge it with another or link it, either.
pub fn Web.change_meaning(edit self, seen: SeenMeaning, meaning: Meaning) {
  claim succeeds == ((old @meanings).get(seen.id) == seen.meaning)
  claim if fails { identical(self, old self) } else { @meanings.get(seen.id) == meaning }
  claim every other: MeaningId {
    other == seen.id or @meanings.get(other) == (old @meanings).get(other)
  }

  claim identical(@links, old @links)

  @check_meaning(seen)
  @meanings[seen.id] = meaning
}

pub fn Web.links_of(self, meaning: MeaningId) -> Links {
  claim every id, link in result {
    @links.get(id) == link and (link.from == meaning or link.to == meaning)
  }

  claim every id, link in @links {
    if link.from == meaning or link.to == meaning { result.get(id) == link }
  }

  @links.filter((_, link) => link.touches(meaning))
}

// The meaning's own links go with it, and nothing else does. `agreed` has those that she was told
// of.
pub fn Web.remove_meaning(edit self, seen: SeenMeaning, agreed: Links) {
  claim succeeds
    == ((old @meanings).get(seen.id) == seen.meaning and (old self).links_of(seen.id) == agreed)

  // She never loses a link that she wasn't told of, or that has been edited since.
  claim every link_id, link in old @links {
    @links.get(link_id) == link or agreed.get(link_id) == link
  }

  claim if fails { identical(self, old self) } else { not @meanings.has(seen.id) }
  claim every other: MeaningId {
    other == seen.id or @meanings.get(other) == (old @meanings).get(other)
  }

  claim every link_id, link in @links { (old @links).get(link_id) == link }
  claim every link_id, link in old @links {
    link.from == seen.id or link.to == seen.id or @links.get(link_id) == link
  }

  @check_meaning(seen)
  if @links_of(seen.id) != agreed { fail Refusal.its_links_have_changed }
  @links.retain((_, link) => not link.touches(seen.id))
  @meanings.retain((id, _) => id != seen.id)
}

fn Web.check_ends(self, link: Link) {
  if link.from == link.to { fail Refusal.linked_to_itself }
  if not @meanings.has(link.from) or not @meanings.has(link.to) { fail Refusal.meaning_is_gone }
}

spec fn joins_two_meanings(link: Link, web: Web) -> Bool {
  link.from != link.to and web.meanings.has(link.from) and web.meanings.has(link.to)
}

// Whether the two webs have the same meanings, and the same links apart from this one.
spec fn differ_only_in(web: Web, earlier: Web, id: LinkId) -> Bool {
  identical(web.meanings, earlier.meanings) and every other: LinkId {
    other == id or web.links.get(other) == earlier.links.get(other)
  }
}

// A link is accepted even if it contradicts others, since real sources do.
pub fn Web.add_link(edit self, link: Link) -> LinkId {
  claim succeeds == joins_two_meanings(link, self)
  claim if fails { identical(self, old self) } else { @links.get(result) == link }
  claim if succeeds {
    not (old @links).has(result) and differ_only_in(self, old self, result)
  }

  @check_ends(link)
  id = LinkId(@take_id())
  @links[id] = link
  id
}

// A link that's aside stays aside, for the same reason, and one that's in force stays in force.
pub fn Web.change_link(edit self, seen: SeenLink, link: Link) {
  claim succeeds == ((old @links).get(seen.id) == seen.link and joins_two_meanings(link, self))
  claim if fails {
    identical(self, old self)
  } else {
    @links.get(seen.id) == Link { ..link, reason: seen.link.reason }
  }

  claim differ_only_in(self, old self, seen.id) and @next_id == old @next_id

  // The links' order says which is newest, and so from which side a contradiction is shown.
  claim @links.keys() == (old @links).keys()

  @check_link(seen)
  @check_ends(link)
  @links[seen.id] = Link { ..link, reason: seen.link.reason }
}

// Whether the two webs differ in nothing but which links are aside, and why.
spec fn say_the_same(web: Web, earlier: Web) -> Bool {
  identical(web.meanings, earlier.meanings)
    and web.next_id == earlier.next_id
    and web.links.keys() == earlier.links.keys()
    and every id, link in earlier.links {
      web.links.get(id) is some(now) and Link { ..now, reason: link.reason } == link
    }
}

// Sets the link aside, or changes its reason. With no reason, it restores the link.
pub fn Web.set_reason(edit self, seen: SeenLink, reason: Filled?) {
  claim succeeds == ((old @links).get(seen.id) == seen.link)
  claim if fails { identical(self, old self) } else { @links[seen.id].reason == reason }
  claim say_the_same(self, old self) and differ_only_in(self, old self, seen.id)

  @check_link(seen)
  @links[seen.id] = Link { ..seen.link, reason }
}

pub fn Web.links_by(self, source: Str) -> Links {
  claim every id, link in result { @links.get(id) == link and link.source == source }
  claim every id, link in @links {
    if link.source == source { result.get(id) == link }
  }

  @links.filter((_, link) => link.source == source)
}

// Sets aside each of the source's links that's in force. With no reason, it restores them all.
// `agreed` has the source's links as they were when she was asked.
pub fn Web.set_source_reason(edit self, source: Str, agreed: Links, reason: Filled?) {
  claim succeeds == ((old self).links_by(source) == agreed)
  claim if fails { identical(self, old self) }
  claim say_the_same(self, old self)
  claim every id, link in old @links {
    if succeeds and link.source == source and (link.reason is none or reason is none) {
      @links[id].reason == reason
    } else {
      @links[id] == link
    }
  }

  // No link changes that she wasn't asked about, or that has been edited since.
  claim every id, link in old @links { @links.get(id) == link or agreed.get(id) == link }

  if @links_by(source) != agreed { fail Refusal.source_has_changed }
  for id, link in agreed {
    invariant every other, was in old @links {
      is_done = agreed.has(other) and not _rest.has(other)
      @links.get(other)
        == if is_done and (was.reason is none or reason is none) {
          Link { ..was, reason }
        } else {
          was
        }
    }

    if not link.is_aside() or reason is none { @links[id] = Link { ..link, reason } }
  }
}

pub fn Web.remove_link(edit self, seen: SeenLink) {
  claim succeeds == ((old @links).get(seen.id) == seen.link)
  claim if fails { identical(self, old self) } else { not @links.has(seen.id) }
  claim differ_only_in(self, old self, seen.id) and @next_id == old @next_id
  claim if succeeds {
    @links.keys() == (old @links).keys().filter(other => other != seen.id)
  }

  @check_link(seen)
  @links.retain((id, _) => id != seen.id)
}
