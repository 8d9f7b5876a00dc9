// Pointing to the links that are most worth doubting, since one wrong link can dispute hundreds.
import ./contradictions { Contradiction }
import ./link { LinkId, Links }

const most_doubts = 5

// A link, and how many contradictions it's in.
pub data Doubt { key link: LinkId, count: Int }

// The links that are in several of the contradictions, with the most first. Ties stay in the order
// recorded.
pub fn doubts_among(contradictions: [Contradiction], links: Links) -> List<Doubt> {
  var counts = Map<LinkId, Int>()
  for contradiction in contradictions {
    for id in contradiction.link_ids() { counts.get_or_insert(id, 0) += 1 }
  }

  var doubts = links.map((id, _) => Doubt { link: id, count: counts.get(id) else 0 })
  doubts.retain(doubt => doubt.count >= 2)
  doubts.sort_by(doubt => -doubt.count)
  doubts.truncate(most_doubts)
  doubts
}
