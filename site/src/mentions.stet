// Where a short note can leave out the brackets after a term.
import ./link { MeaningId }
import ./names { Names }

// The two meanings that one statement of a note is about.
pub type Ends = (MeaningId, MeaningId)

// For each meaning whose term alone will do, the position of the statement that introduces it. Two
// that are spelled alike have none, since “robo” is narrower than “robo” would say nothing.
pub fn introductions(statements: [Ends], names: Names) -> Map<MeaningId, Int> {
  firsts = first_mentions(statements)
  shared = shared_spellings(firsts.keys(), names)
  firsts.filter((id, _) => not shared.has(names[id].spelling()))
}

fn first_mentions(statements: [Ends]) -> Map<MeaningId, Int> {
  var firsts = Map<MeaningId, Int>()
  for at, (from, to) in statements {
    if not firsts.has(from) { firsts[from] = at }
    if not firsts.has(to) { firsts[to] = at }
  }

  firsts
}

fn shared_spellings(meanings: [MeaningId], names: Names) -> Set<Text> {
  var owners = Map<Text, MeaningId>(), shared = Set<Text>()
  for id in meanings {
    spelling = names[id].spelling()
    if owners.get_or_insert(spelling, id) != id { shared.add(spelling) }
  }

  shared
}
