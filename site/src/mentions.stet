// Where a short note can leave out the brackets after a term.
import ./link { MeaningId }
import ./names { Names }

// The two meanings that one statement of a note is about.
pub type Ends = (MeaningId, MeaningId)

// Whether one of the first `made` statements mentions the meaning.
spec fn is_mentioned(id: MeaningId, statements: [Ends], made: Int) -> Bool {
  any at, (from, to) in statements { at < made and (from == id or to == id) }
}

spec fn are_namesakes(id: MeaningId, other: MeaningId, names: Names) -> Bool {
  id != other
    and names.has(id)
    and names.has(other)
    and names[id].namesake_key() == names[other].namesake_key()
}

// The reader has met this meaning, and no other in the whole note could be taken for it.
pub spec fn can_stand_alone(id: MeaningId, statements: [Ends], made: Int, names: Names) -> Bool {
  is_mentioned(id, statements, made) and every other: MeaningId {
    not (is_mentioned(other, statements, statements.size) and are_namesakes(id, other, names))
  }
}

// For each meaning whose term alone will do, the position of the statement that introduces it. Two
// that are spelled alike have none, since “robo” is narrower than “robo” would say nothing.
pub fn introductions(statements: [Ends], names: Names) -> Map<MeaningId, Int> {
  claim every id: MeaningId {
    every made: Int {
      (result.get(id) is some(at) and at < made) == can_stand_alone(id, statements, made, names)
    }
  }

  firsts = first_mentions(statements)
  shared = shared_keys(firsts.keys(), names)
  prove every id, _ in firsts {
    shared.has(names[id].namesake_key())
      == any other: MeaningId { firsts.has(other) and are_namesakes(id, other, names) }
  }

  firsts.filter((id, _) => not shared.has(names[id].namesake_key()))
}

fn first_mentions(statements: [Ends]) -> Map<MeaningId, Int> {
  claim every id: MeaningId {
    result.has(id) == is_mentioned(id, statements, statements.size)
  }

  claim every id: MeaningId {
    every made: Int {
      (result.get(id) is some(at) and at < made) == is_mentioned(id, statements, made)
    }
  }

  var firsts = Map<MeaningId, Int>()
  for at, (from, to) in statements {
    invariant every id, first in firsts {
      0 <= first < at and (statements[first].0 == id or statements[first].1 == id)
    }

    invariant every i in 0..at {
      every id in [statements[i].0, statements[i].1] { firsts.has(id) and firsts[id] <= i }
    }

    if not firsts.has(from) { firsts[from] = at }
    if not firsts.has(to) { firsts[to] = at }
  }

  firsts
}

fn shared_keys(meanings: [MeaningId], names: Names) -> Set<Text> {
  claim every id in meanings {
    names.has(id)
      and result.has(names[id].namesake_key())
        == meanings.any(other => are_namesakes(id, other, names))
  }

  var owners = Map<Text, MeaningId>(), shared = Set<Text>()
  for at, id in meanings {
    invariant every spelled, owner in owners {
      meanings.has(owner) and names.has(owner) and names[owner].namesake_key() == spelled
    }

    invariant every done in meanings[..at] {
      names.has(done)
        and owners.has(names[done].namesake_key())
        and (owners[names[done].namesake_key()] == done or shared.has(names[done].namesake_key()))
    }

    invariant every spelled in shared {
      owners.has(spelled) and meanings.any(other => are_namesakes(owners[spelled], other, names))
    }

    namesake_key = names[id].namesake_key()
    if owners.get_or_insert(namesake_key, id) != id { shared.add(namesake_key) }
  }

  shared
}
