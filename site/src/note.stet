// Drafting a translator's note from what has been found.
import ./budget { Limits }
import ./chain { Chain }
import ./contradictions {
  Audit, Contradiction, disputed_links, find_contradictions, is_as_recorded, is_disputed,
}
import ./countries { country_named }
import ./coverage {
  World, covers_something, is_true, share_a_case, the_listed_links_are_enough, true_relation,
}
import ./direction { kept_in_place }
import ./finding { Finding }
import ./link { Hop, Link, LinkId, Links }
import ./names { Name, Names }
import ./note_phrases {
  Excess, Language, Stance, defines, in_quotes, link_phrase, not_followed_heading, opening,
  reason_label,
}
import ./overruled { Overruled, has_nothing_idle, is_enough, overruled_by }
import ./rebuttal { is_unrebutted }
import ./relation { Possible, Relation }
import ./routes { Network }
import ./web { Meaning, Web }

part proofs/note

// The basis has a line for each recorded link that the note rests on.
pub data Note {
  language: Language,
  opening: Text,
  definitions: Text,
  basis: List<Text>,
  not_followed_heading: Text,
  not_followed: List<Text>,
}

pub fn stance_on(finding: Finding) -> Stance {
  // A note never vouches for a relation while the trail is in doubt, or another is still possible.
  claim if result is :established(relation) {
    finding.is_cleared() and finding.possible() == Possible.only(relation)
  }

  claim if result == :related { not finding.possible().has(:distinct) }

  // Nor does it hold back what's known.
  claim (result == :disputed) == not finding.disputes.is_empty()
  claim (result == :unchecked) == (finding.standing == :unchecked)
  claim if finding.is_cleared() and finding.possible().settled() is some(relation) {
    result == :established(relation)
  }

  claim if result == :unknown { finding.possible().has(:distinct) }
  claim (result is :different(_, _))
    == (finding.is_cleared()
      and finding.possible().list().size > 1
      and not finding.possible().has(:equal))

  claim if result is :different(excess, shares_cases) {
    (excess == :last) == finding.possible().has(:narrower)
      and (excess == :first) == finding.possible().has(:broader)
      and shares_cases == not finding.possible().has(:distinct)
  }

  if finding.standing == :disputed { return :disputed }
  if finding.standing == :unchecked { return :unchecked }
  possible = finding.possible()
  if possible.settled() is some(relation) { return :established(relation) }
  shares_cases = not possible.has(:distinct)
  if possible.list().size > 1 and not possible.has(:equal) {
    return :different(excess_in(possible), shares_cases)
  }

  if shares_cases { :related } else { :unknown }
}

fn excess_in(possible: Possible) -> Excess {
  if possible.has(:narrower) { :last } else if possible.has(:broader) { :first } else { :each }
}

// The set-aside links that the note owns up to. One on a disputed or unchecked trail asserts
// nothing, so it has overruled nothing.
pub fn links_not_followed(finding: Finding, whole: Network) -> Overruled {
  claim if finding.is_cleared() {
    is_enough(result.links, cited_links(finding), whole.links)
      and (result.has_stopped or has_nothing_idle(result.links, cited_links(finding), whole.links))
  } else {
    result.links.is_empty()
  }

  if finding.is_cleared() { overruled_by(cited_links(finding), whole) } else { Overruled {} }
}

pub fn draft_note(
  web: Web,
  names: Names,
  finding: Finding,
  overruled: Overruled,
  language: Language,
) -> Note {
  claim result.opening == opening(
    language,
    stance_on(finding),
    quoted(names[finding.trail.start], language),
    quoted(names[finding.trail.end], language),
  )
  claim result.basis == cited_links(finding).map(id => citation(web, names, id, language))
  claim result.not_followed == overruled.links.map(id => overruling(web, names, id, language))

  (first, last) = (finding.trail.start, finding.trail.end)
  stance = stance_on(finding)
  Note {
    language,
    opening: opening(
      language,
      stance,
      quoted(names[first], language),
      quoted(names[last], language),
    ),
    definitions: [first, last]
      .map(id => definition(web.meaning(id), names[id], language))
      .join(" "),
    basis: cited_links(finding).map(id => citation(web, names, id, language)),
    not_followed_heading: not_followed_heading(language, overruled.has_stopped),
    not_followed: overruled.links.map(id => overruling(web, names, id, language)),
  }
}

pub fn Note.text(self) -> Text {
  var text = "{@language.heading} {@opening} {@definitions}\n\n{@language.basis}"
  for i, line in @basis { text.add("\n{i + 1}. {line}") }
  if not @not_followed.is_empty() { text.add("\n\n{@not_followed_heading}") }
  for i, line in @not_followed { text.add("\n{i + 1}. {line}") }
  text
}

// The hops of the routes that the note relies on and both sides of each dispute, once each.
pub fn cited_links(finding: Finding) -> List<LinkId> {
  claim every id: LinkId {
    result.has(id) == is_called_for(id, finding.grounds(), finding.disputes)
  }

  claim every later in 0..result.size {
    every earlier in 0..later { result[earlier] != result[later] }
  }

  Set.of(links_along(finding.grounds()) + disputed_links(finding.disputes).keys()).keys()
}

fn links_along(routes: [Chain]) -> List<LinkId> {
  claim every id: LinkId {
    result.has(id) == any route in routes { route.goes_by(id) }
  }

  routes.flat_map(route => route.link_ids())
}

spec fn is_called_for(id: LinkId, grounds: [Chain], disputes: [Contradiction]) -> Bool {
  is_disputed(id, disputes) or any route in grounds { route.goes_by(id) }
}

pub fn quoted(name: Name, language: Language) -> Text {
  country = country_named(name.country)
  sense = name.sense.map(number => ", {language.sense} {number}") else ""
  term = in_quotes(language, name.term)
  match language {
    :english => "{term} ({country?.english else kept_in_place(name.country)}{sense})"
    :spanish => "{term} ({country?.spanish else kept_in_place(name.country)}{sense})"
  }
}

fn definition(meaning: Meaning, name: Name, language: Language) -> Text {
  account = if meaning.definition.is_blank() {
    with_full_stop(meaning.source)
  } else {
    "{kept_in_place(meaning.source)}: {with_full_stop(meaning.definition)}"
  }

  defines(language, quoted(name, language), account)
}

// A remark is about its own link's two meanings, which needn't be the note's, so it stays with
// them.
fn citation(web: Web, names: Names, id: LinkId, language: Language) -> Text {
  link = web.link(id)
  (from, to) = (quoted(names[link.from], language), quoted(names[link.to], language))
  line = "{sourced(link, from, to, language)}."
  if link.remark.is_blank() { line } else { "{line} {with_full_stop(link.remark)}" }
}

fn overruling(web: Web, names: Names, id: LinkId, language: Language) -> Text {
  "{citation(web, names, id, language)} {stated_reason(web.link(id), language)}"
}

// What a link says of its two terms, and who says so.
pub fn sourced(link: Link, from: Str, to: Str, language: Language) -> Text {
  "{from} {link_phrase(language, link.relation)} {to} [{kept_in_place(link.source)}]"
}

pub fn stated_reason(link: Link, language: Language) -> Text {
  reason = link.reason else panic("a link that's in force was overruled")
  "{reason_label(language)} {with_full_stop(reason)}"
}

// Her own words, as the end of a sentence.
fn with_full_stop(words: Str) -> Text {
  has_one = [".", "?", "!"].any(stop => words.ends_with(stop))
  if has_one { kept_in_place(words) } else { "{kept_in_place(words)}." }
}
