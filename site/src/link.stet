// Links, which are all that the reasoning sees. They name a meaning by its id alone, so no
// inference can depend on how a term is spelled.
import ./relation { Relation }

pub type MeaningId = distinct Int
pub type LinkId = distinct Int

pub type Filled = Text where not it.is_blank(), "must not be blank"

// What one source says about two meanings. The remark says where they differ, and may be empty.
pub data Link {
  from: MeaningId,
  relation: Relation,
  to: MeaningId,
  source: Filled,
  remark: Text = "",
}

pub type Links = Map<LinkId, Link>

pub fn Link.touches(self, meaning: MeaningId) -> Bool { @from == meaning or @to == meaning }
