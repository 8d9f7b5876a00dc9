// A translator's note as one paragraph, for the foot of a page.
import unicode
import ./finding { Finding }
import ./link { LinkId, MeaningId }
import ./mentions { Ends, introductions }
import ./names { Names }
import ./note { cited_links, quoted, sourced, stance_on, stated_reason }
import ./note_phrases { Language, in_quotes, not_followed_heading, opening }
import ./web { Web }

pub data ShortNote {
  language: Language,
  opening: Text,
  basis: List<Text>,
  not_followed: List<Text>,
}

pub fn draft_short_note(
  web: Web,
  names: Names,
  finding: Finding,
  overruled: [LinkId],
  language: Language,
) -> ShortNote {
  (first, last) = (finding.trail.start, finding.trail.end)
  cited = cited_links(finding)
  links = (cited + overruled).map(id => web.link(id))

  // The opening is statement 0, and the links follow it.
  statements: List<Ends> = [(first, last)] + links.map(link => (link.from, link.to))
  introduced = introductions(statements, names)
  lines = List.filled_by(
    links.size,
    i => sourced(
      links[i],
      mention(links[i].from, i + 1, introduced, names, language),
      mention(links[i].to, i + 1, introduced, names, language),
      language,
    ),
  )

  again = [first, last].map(id => mention(id, 1, introduced, names, language))
  ShortNote {
    language,
    opening: opening(
      language,
      stance_on(finding),
      quoted(names[first], language),
      quoted(names[last], language),
      again: (again[0], again[1]),
    ),
    basis: lines[..cited.size],
    not_followed: List.filled_by(
      overruled.size,
      i => "{lines[cited.size + i]}. {stated_reason(web.link(overruled[i]), language)}",
    ),
  }
}

// A term as it's written once this many statements have been made.
fn mention(
  id: MeaningId,
  made: Int,
  introduced: Map<MeaningId, Int>,
  names: Names,
  language: Language,
) -> Text {
  if introduced.get(id) is some(at) and at < made { return in_quotes(language, names[id].term) }
  quoted(names[id], language)
}

// All that follows the heading.
pub fn ShortNote.body(self) -> Text {
  var body = "{@opening} {@language.basis} {@basis.join("; ")}."
  if not @not_followed.is_empty() {
    body.add(" {not_followed_heading(@language)} {@not_followed.join(" ")}")
  }

  on_one_line(body)
}

pub fn ShortNote.text(self) -> Text { "{@language.heading} {@body()}" }

// Her own words may have line breaks, if they were pasted or came from a backup.
fn on_one_line(text: Str) -> Text {
  lines = unicode.split_where(text, c => c is '\n'..='\r' | '\u{85}' | '\u{2028}' | '\u{2029}')
  lines.map(line => line.trim()).filter(line => not line.is_empty()).join(" ")
}
