// Links, which are all that the reasoning sees. They name a meaning by its id alone, so no
// inference can depend on how a term is spelled.
import ./relation { Relation }

pub type MeaningId = distinct Int
pub type LinkId = distinct Int

pub type Filled = Text where not it.is_blank(), "must not be blank"

// What one source says about two meanings. The remark says where they differ, and may be empty.
pub data Link {
  from: MeaningId,
  relation: Relation,
  to: MeaningId,
  source: Filled,
  remark: Text = "",
  // Why she has set the link aside. It's none while the link is in force.
  reason: Filled? = none,
}

pub type Links = Map<LinkId, Link>

pub fn Link.touches(self, meaning: MeaningId) -> Bool { @from == meaning or @to == meaning }

pub fn Link.is_aside(self) -> Bool { @reason is not none }

// A link, read in the direction that it's being followed.
pub data Hop { link: LinkId, from: MeaningId, relation: Relation, to: MeaningId }

// The link as a hop, in the direction that she recorded it.
pub fn Link.as_hop(self, id: LinkId) -> Hop {
  Hop { link: id, from: @from, relation: @relation, to: @to }
}

pub fn Hop.reversed(self) -> Hop {
  Hop { link: @link, from: @to, relation: @relation.reversed(), to: @from }
}

// Whether the hop says just what the link that it names says.
pub fn Hop.is_recorded_in(self, links: Links) -> Bool {
  link = links.get(@link) else return false
  (link.from == @from and link.to == @to and link.relation == @relation)
    or (link.from == @to and link.to == @from and link.relation == @relation.reversed())
}

// The hop that leaves a meaning by this link, or none if the link doesn't touch that meaning.
pub fn hop_from(links: Links, from: MeaningId, id: LinkId) -> Hop? {
  claim (result is not none) == (links.get(id) is some(link) and link.touches(from))
  claim if result is some(hop) {
    hop.link == id and hop.from == from and hop.is_recorded_in(links)
  }

  link = try links.get(id)
  if link.from == from { return link.as_hop(id) }
  if link.to == from { link.as_hop(id).reversed() } else { none }
}
