// Where a short note can leave out the brackets after a term.
import ./link { MeaningId }

// The two meanings that one statement of a note is about.
pub type Ends = (MeaningId, MeaningId)

// For each meaning, the position of the statement that first mentions it.
pub fn introductions(statements: [Ends]) -> Map<MeaningId, Int> {
  var firsts = Map<MeaningId, Int>()
  for at, (from, to) in statements {
    if not firsts.has(from) { firsts[from] = at }
    if not firsts.has(to) { firsts[to] = at }
  }

  firsts
}
