// How meanings are told apart on the page. A term is always shown with its country, and if a
// country has several senses of one term, they're numbered.
//
// Terms are compared in three ways. Two meanings are:
// - senses of one term, which are numbered, if their terms and countries read the same;
// - namesakes, which keep their countries in a short note, if their terms read the same but for
//   capitals and apostrophes;
// - lookalikes, which the page points out, if their terms are the same but for capitals and
//   accents.
import text_search
import unicode
import ./countries { country_named }
import ./link { MeaningId }
import ./web { Meaning, Web }

pub data Name { term: Text, country: Text, sense: Int? = none }
pub type Names = Map<MeaningId, Name>

pub fn Name.sense_suffix(self) -> Text { @sense.map(number => ", sense {number}") else "" }

pub fn Name.place(self) -> Text { "{@country}{@sense_suffix()}" }

pub fn Name.text(self) -> Text { "{@term} ({@place()})" }

// The text without what a reader can't see, such as a soft hyphen or how an accent was typed.
fn as_read(text: Str) -> Text {
  visible = unicode.split_where(text, unicode.is_default_ignorable).join("")
  unicode.words(unicode.nfc(visible)).join(" ")
}

// Namesakes have the same key. Turkish pairs i with İ and ı with I, so all four count as one
// letter.
pub fn Name.namesake_key(self) -> Text {
  folded = unicode.nfc(unicode.fold_full(as_read(@term))).replace("i\u{307}", "i").replace("ı", "i")
  unicode.split_where(folded, c => c is '’' | '‘' | 'ʼ').join("'")
}

// Senses of one term have the same key. A note translates a country's name, so Spain and
// España have to count as one.
fn sense_key(meaning: Meaning) -> (Text, Text) {
  country = as_read(meaning.country)
  (as_read(meaning.term), country_named(country)?.english else country)
}

pub fn names_in(web: Web) -> Names {
  var senses = Map<(Text, Text), List<MeaningId>>()
  for id, meaning in web.meanings { senses.get_or_insert(sense_key(meaning), []).push(id) }

  var names: Names = Map()
  for _, ids in senses {
    for i, id in ids {
      Meaning { term, country, .. } = web.meaning(id)
      names[id] = Name { term, country, sense: if ids.size == 1 { none } else { i + 1 } }
    }
  }

  names
}

pub fn lookalikes_of(names: Names, term: Str) -> List<MeaningId> {
  folded = text_search.fold(term.trim())
  names.keys().filter(id => text_search.fold(names[id].term) == folded)
}

// The meanings whose names have every word that was typed, ignoring case and accents. Those whose
// terms begin that way come first.
pub fn search(names: Names, typed: Str) -> List<MeaningId> {
  query = text_search.fold(typed.trim())
  words = query.split(' ').list()
  var found = List<(Bool, Text, Int)>()
  for id, name in names {
    (term, whole) = (text_search.fold(name.term), text_search.fold(name.text()))
    if words.all(word => whole.contains(word)) {
      found.push((not term.starts_with(query), term, Int(id)))
    }
  }

  found.sorted().map(((_, _, id)) => MeaningId(id))
}
