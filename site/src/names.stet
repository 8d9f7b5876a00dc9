// How meanings are told apart on the page. A term is always shown with its country, and if a
// country has several senses of one term, they're numbered.
import text_search
import ./link { MeaningId }
import ./web { Web }

pub data Name { term: Text, place: Text }
pub type Names = Map<MeaningId, Name>

pub fn Name.text(self) -> Text { "{@term} ({@place})" }

pub fn names_in(web: Web) -> Names {
  var senses = Map<(Text, Text), List<MeaningId>>()
  for id, meaning in web.meanings {
    senses.get_or_insert((meaning.term, meaning.country), []).push(id)
  }

  var names: Names = Map()
  for (term, country), ids in senses {
    for i, id in ids {
      names[id] = Name {
        term,
        place: if ids.size == 1 { country } else { "{country}, sense {i + 1}" },
      }
    }
  }

  names
}

// The number in one meaning's name, if it has one.
pub fn sense_number(web: Web, id: MeaningId) -> Int? {
  meaning = web.meaning(id)
  var senses = List<MeaningId>()
  for other_id, other in web.meanings {
    if other.term == meaning.term and other.country == meaning.country { senses.push(other_id) }
  }

  if senses.size == 1 { none } else { (try senses.find(id)) + 1 }
}

// The meanings that are spelled like this term, ignoring case and accents.
pub fn spelled_like(names: Names, term: Str) -> List<MeaningId> {
  spelling = text_search.fold(term.trim())
  names.keys().filter(id => text_search.fold(names[id].term) == spelling)
}

// The meanings whose names have every word that was typed, ignoring case and accents. Those whose
// terms begin that way come first.
pub fn search(names: Names, typed: Str) -> List<MeaningId> {
  query = text_search.fold(typed.trim())
  words = query.split(' ').list()
  var found = List<(Bool, Text, Int)>()
  for id, name in names {
    (term, whole) = (text_search.fold(name.term), text_search.fold(name.text()))
    if words.all(word => whole.contains(word)) {
      found.push((not term.starts_with(query), term, Int(id)))
    }
  }

  found.sorted().map(((_, _, id)) => MeaningId(id))
}
