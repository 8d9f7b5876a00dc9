// A translator's note in full, with her definitions and remarks and a numbered line for each link.
import ./direction { kept_in_place }
import ./finding { Finding }
import ./link { LinkId }
import ./names { Name, Names }
import ./note { cited_links, stance_on }
import ./note_phrases { Language, OpeningTerm, defines, not_followed_heading, opening }
import ./note_wording { sourced, stated_reason, term_with_country, with_full_stop }
import ./overruled { Overruled }
import ./web { Meaning, Web }

// The basis has a line for each recorded link that the note rests on.
pub data FullNote {
  language: Language,
  opening: Text,
  definitions: Text,
  basis: List<Text>,
  not_followed_heading: Text,
  not_followed: List<Text>,
}

pub fn draft_full_note(
  web: Web,
  names: Names,
  finding: Finding,
  overruled: Overruled,
  language: Language,
) -> FullNote {
  claim result.opening == opening(
    language,
    stance_on(finding),
    always_with_country(names[finding.trail.start], language),
    always_with_country(names[finding.trail.end], language),
  )
  claim result.basis == cited_links(finding).map(id => citation(web, names, id, language))
  claim result.not_followed == overruled.links.map(id => overruling(web, names, id, language))

  (first, last) = (finding.trail.start, finding.trail.end)
  stance = stance_on(finding)
  FullNote {
    language,
    opening: opening(
      language,
      stance,
      always_with_country(names[first], language),
      always_with_country(names[last], language),
    ),
    definitions: [first, last]
      .map(id => definition(web.meaning(id), names[id], language))
      .join(" "),
    basis: cited_links(finding).map(id => citation(web, names, id, language)),
    not_followed_heading: not_followed_heading(language, overruled.has_stopped),
    not_followed: overruled.links.map(id => overruling(web, names, id, language)),
  }
}

pub fn FullNote.text(self) -> Text {
  var text = "{@language.heading} {@opening} {@definitions}\n\n{@language.basis}"
  for i, line in @basis { text.add("\n{i + 1}. {line}") }
  if not @not_followed.is_empty() { text.add("\n\n{@not_followed_heading}") }
  for i, line in @not_followed { text.add("\n{i + 1}. {line}") }
  text
}

fn always_with_country(name: Name, language: Language) -> OpeningTerm {
  term = term_with_country(name, language)
  OpeningTerm { introduced: term, repeated: term }
}

fn definition(meaning: Meaning, name: Name, language: Language) -> Text {
  account = if meaning.definition.is_blank() {
    with_full_stop(meaning.source)
  } else {
    "{kept_in_place(meaning.source)}: {with_full_stop(meaning.definition)}"
  }

  defines(language, term_with_country(name, language), account)
}

// A remark is about its own link's two meanings, which needn't be the note's, so it stays with
// them.
fn citation(web: Web, names: Names, id: LinkId, language: Language) -> Text {
  link = web.link(id)
  (from, to) =
    (term_with_country(names[link.from], language), term_with_country(names[link.to], language))
  line = "{sourced(link, from, to, language)}."
  if link.remark.is_blank() { line } else { "{line} {with_full_stop(link.remark)}" }
}

fn overruling(web: Web, names: Names, id: LinkId, language: Language) -> Text {
  "{citation(web, names, id, language)} {stated_reason(web.link(id), language)}"
}
