// A translator's note as one paragraph, for the foot of a page.
import unicode
import ./finding { Finding }
import ./link { LinkId, MeaningId }
import ./mentions { Ends, can_stand_alone, introductions }
import ./names { Names }
import ./note { cited_links, stance_on }
import ./note_phrases { Language, OpeningTerm, not_followed_heading, opening }
import ./note_wording { sourced, stated_reason, term_alone, term_with_country }
import ./overruled { Overruled }
import ./quotes { QuotedLink, QuotedMeaning, QuotedWeb }
import ./web { Web }

pub data ShortNote {
  language: Language,
  opening: Text,
  basis: List<Text>,
  not_followed_heading: Text,
  not_followed: List<Text>,
}

pub fn draft_short_note(
  web: Web,
  names: Names,
  finding: Finding,
  overruled: Overruled,
  language: Language,
) -> ShortNote {
  // It takes the full note's stance and cites its links, in the same order.
  spec all = statements_of(web, finding, overruled.links)
  spec basis = cited_links(finding)
  spec words = QuotedWeb(web, names)
  claim result.opening == opening(
    language,
    stance_on(finding),
    due_opening_term(words, finding.trail.start, all, names, language),
    due_opening_term(words, finding.trail.end, all, names, language),
  )
  claim result.basis.size == basis.size and result.not_followed.size == overruled.links.size
  claim every i, id in basis {
    result.basis[i] == due_line(words, id, all, 1 + i, names, language)
  }

  claim every i, id in overruled.links {
    result.not_followed[i] == with_reason(
      due_line(words, id, all, 1 + basis.size + i, names, language),
      words.link(id),
      language,
    )
  }

  quoted = QuotedWeb(web, names)
  cited = cited_links(finding)
  introduced = introductions(statements_of(web, finding, overruled.links), names)
  ShortNote {
    language,
    opening: opening(
      language,
      stance_on(finding),
      opening_term(quoted, finding.trail.start, introduced, language),
      opening_term(quoted, finding.trail.end, introduced, language),
    ),
    basis: List.filled_by(cited.size, i => line(quoted, cited[i], 1 + i, introduced, language)),
    not_followed_heading: not_followed_heading(language, overruled.has_stopped),
    not_followed: List.filled_by(overruled.links.size, i => {
      id = overruled.links[i]
      statement = line(quoted, id, 1 + cited.size + i, introduced, language)
      with_reason(statement, quoted.link(id), language)
    }),
  }
}

// The opening is the first statement, and each link is another.
fn statements_of(web: Web, finding: Finding, overruled: [LinkId]) -> List<Ends> {
  spec basis = cited_links(finding)
  claim result.size == 1 + basis.size + overruled.size
  claim result[0] == (finding.trail.start, finding.trail.end)
  claim every i, id in basis { result[1 + i] == (web.link(id).from, web.link(id).to) }
  claim every i, id in overruled {
    result[1 + basis.size + i] == (web.link(id).from, web.link(id).to)
  }

  links = (cited_links(finding) + overruled).map(id => (web.link(id).from, web.link(id).to))
  [(finding.trail.start, finding.trail.end)] + links
}

// A term of the opening as it ought to read. The opening has introduced it when it comes again.
spec fn due_opening_term(
  web: QuotedWeb,
  id: MeaningId,
  statements: [Ends],
  names: Names,
  language: Language,
) -> OpeningTerm {
  OpeningTerm {
    introduced: term_with_country(web.meaning(id), language),
    repeated: term_alone_if(can_stand_alone(id, statements, 1, names), web.meaning(id), language),
  }
}

// A link's line as it ought to read, once this many of the statements have been made.
spec fn due_line(
  web: QuotedWeb,
  id: LinkId,
  statements: [Ends],
  made: Int,
  names: Names,
  language: Language,
) -> Text {
  link = web.link(id)
  is_from_alone = can_stand_alone(link.from, statements, made, names)
  is_to_alone = can_stand_alone(link.to, statements, made, names)
  from = term_alone_if(is_from_alone, web.meaning(link.from), language)
  to = term_alone_if(is_to_alone, web.meaning(link.to), language)
  sourced(link, from, to, language)
}

fn opening_term(
  web: QuotedWeb,
  id: MeaningId,
  introduced: Map<MeaningId, Int>,
  language: Language,
) -> OpeningTerm {
  OpeningTerm {
    introduced: term_with_country(web.meaning(id), language),
    repeated: mention(web, id, 1, introduced, language),
  }
}

fn line(
  web: QuotedWeb,
  id: LinkId,
  made: Int,
  introduced: Map<MeaningId, Int>,
  language: Language,
) -> Text {
  link = web.link(id)
  from = mention(web, link.from, made, introduced, language)
  to = mention(web, link.to, made, introduced, language)
  sourced(link, from, to, language)
}

fn with_reason(statement: Str, link: QuotedLink, language: Language) -> Text {
  "{statement}. {stated_reason(link, language)}"
}

// A term as it's written once this many statements have been made.
fn mention(
  web: QuotedWeb,
  id: MeaningId,
  made: Int,
  introduced: Map<MeaningId, Int>,
  language: Language,
) -> Text {
  term_alone_if(introduced.get(id) is some(at) and at < made, web.meaning(id), language)
}

fn term_alone_if(is_enough: Bool, meaning: QuotedMeaning, language: Language) -> Text {
  if is_enough { term_alone(meaning, language) } else { term_with_country(meaning, language) }
}

// All that follows the heading.
pub fn ShortNote.body(self) -> Text {
  var body = "{@opening} {@language.basis} {@basis.join("; ")}."
  if not @not_followed.is_empty() {
    body.add(" {@not_followed_heading} {@not_followed.join(" ")}")
  }

  on_one_line(body)
}

pub fn ShortNote.text(self) -> Text { "{@language.heading} {@body()}" }

// Her own words may have line breaks, if they were pasted or came from a backup.
fn on_one_line(text: Str) -> Text {
  lines = unicode.split_where(text, c => c is '\n'..='\r' | '\u{85}' | '\u{2028}' | '\u{2029}')
  lines.map(piece => piece.trim()).filter(piece => not piece.is_empty()).join(" ")
}
