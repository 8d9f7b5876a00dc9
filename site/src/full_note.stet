// A translator's note in full, with her definitions and remarks and a numbered line for each link.
import ./finding { Finding }
import ./link { LinkId }
import ./names { Names }
import ./note { cited_links, stance_on }
import ./note_phrases { Language, OpeningTerm, defines, not_followed_heading, opening }
import ./note_wording { sourced, stated_reason, term_with_country }
import ./overruled { Overruled }
import ./quotes { QuotedMeaning, QuotedWeb }
import ./web { Web }

// The basis has a line for each recorded link that the note rests on.
pub data FullNote {
  language: Language,
  opening: Text,
  definitions: Text,
  basis: List<Text>,
  not_followed_heading: Text,
  not_followed: List<Text>,
}

pub fn draft_full_note(
  web: Web,
  names: Names,
  finding: Finding,
  overruled: Overruled,
  language: Language,
) -> FullNote {
  spec words = QuotedWeb(web, names)
  claim result.opening == opening(
    language,
    stance_on(finding),
    always_with_country(words.meaning(finding.trail.start), language),
    always_with_country(words.meaning(finding.trail.end), language),
  )
  claim result.basis == cited_links(finding).map(id => citation(words, id, language))
  claim result.not_followed == overruled.links.map(id => overruling(words, id, language))

  quoted = QuotedWeb(web, names)
  (first, last) = (quoted.meaning(finding.trail.start), quoted.meaning(finding.trail.end))
  FullNote {
    language,
    opening: opening(
      language,
      stance_on(finding),
      always_with_country(first, language),
      always_with_country(last, language),
    ),
    definitions: "{definition(first, language)} {definition(last, language)}",
    basis: cited_links(finding).map(id => citation(quoted, id, language)),
    not_followed_heading: not_followed_heading(language, overruled.has_stopped),
    not_followed: overruled.links.map(id => overruling(quoted, id, language)),
  }
}

pub fn FullNote.text(self) -> Text {
  var text = "{@language.heading} {@opening} {@definitions}\n\n{@language.basis}"
  for i, line in @basis { text.add("\n{i + 1}. {line}") }
  if not @not_followed.is_empty() { text.add("\n\n{@not_followed_heading}") }
  for i, line in @not_followed { text.add("\n{i + 1}. {line}") }
  text
}

fn always_with_country(meaning: QuotedMeaning, language: Language) -> OpeningTerm {
  term = term_with_country(meaning, language)
  OpeningTerm { introduced: term, repeated: term }
}

fn definition(meaning: QuotedMeaning, language: Language) -> Text {
  account = if meaning.definition is some(words) {
    "{meaning.source.text()}: {words.with_full_stop()}"
  } else {
    meaning.source.with_full_stop()
  }

  defines(language, term_with_country(meaning, language), account)
}

// A remark is about its own link's two meanings, which needn't be the note's, so it stays with
// them.
fn citation(web: QuotedWeb, id: LinkId, language: Language) -> Text {
  link = web.link(id)
  from = term_with_country(web.meaning(link.from), language)
  to = term_with_country(web.meaning(link.to), language)
  line = "{sourced(link, from, to, language)}."
  if link.remark is some(remark) { "{line} {remark.with_full_stop()}" } else { line }
}

fn overruling(web: QuotedWeb, id: LinkId, language: Language) -> Text {
  "{citation(web, id, language)} {stated_reason(web.link(id), language)}"
}
