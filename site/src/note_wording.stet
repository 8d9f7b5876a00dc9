// How the full note and the short one both write a term, a link and a reason.
import ./countries { country_named }
import ./direction { kept_in_place }
import ./link { Link }
import ./names { Name }
import ./note_phrases { Language, in_quotes, link_phrase, reason_label }

pub fn term_alone(name: Name, language: Language) -> Text { in_quotes(language, name.term) }

pub fn term_with_country(name: Name, language: Language) -> Text {
  country = country_named(name.country)
  sense = name.sense.map(number => ", {language.sense} {number}") else ""
  term = term_alone(name, language)
  match language {
    :english => "{term} ({country?.english else kept_in_place(name.country)}{sense})"
    :spanish => "{term} ({country?.spanish else kept_in_place(name.country)}{sense})"
  }
}

// What a link says of its two terms, and who says so.
pub fn sourced(link: Link, from: Str, to: Str, language: Language) -> Text {
  "{from} {link_phrase(language, link.relation)} {to} [{kept_in_place(link.source)}]"
}

pub fn stated_reason(link: Link, language: Language) -> Text {
  reason = link.reason else panic("a link that's in force was overruled")
  "{reason_label(language)} {with_full_stop(reason)}"
}

// Her own words, as the end of a sentence.
pub fn with_full_stop(words: Str) -> Text {
  has_one = [".", "?", "!"].any(stop => words.ends_with(stop))
  if has_one { kept_in_place(words) } else { "{kept_in_place(words)}." }
}
