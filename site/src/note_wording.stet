// How the full note and the short one both write a term, a link and a reason.
import ./note_phrases { Language, in_quotation_marks, link_phrase, reason_label }
import ./quotes { QuotedLink, QuotedMeaning }

pub fn term_alone(meaning: QuotedMeaning, language: Language) -> Text {
  in_quotation_marks(language, meaning.term.text())
}

pub fn term_with_country(meaning: QuotedMeaning, language: Language) -> Text {
  known = meaning.country.as_country()
  sense = meaning.sense.map(number => ", {language.sense} {number}") else ""
  term = term_alone(meaning, language)
  match language {
    :english => "{term} ({known?.english else meaning.country.text()}{sense})"
    :spanish => "{term} ({known?.spanish else meaning.country.text()}{sense})"
  }
}

// What a link says of its two terms, and who says so.
pub fn sourced(link: QuotedLink, from: Str, to: Str, language: Language) -> Text {
  "{from} {link_phrase(language, link.relation)} {to} [{link.source.text()}]"
}

pub fn stated_reason(link: QuotedLink, language: Language) -> Text {
  reason = link.reason else panic("a link that's in force was overruled")
  "{reason_label(language)} {reason.with_full_stop()}"
}
