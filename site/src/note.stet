// Drafting a translator's note from what has been found.
import ./chain { Chain }
import ./contradictions { Contradiction, is_undisputed }
import ./countries { country_named }
import ./finding { Finding }
import ./link { LinkId, MeaningId }
import ./names { sense_number }
import ./note_phrases { Language, Stance, defines, link_phrase, opening }
import ./relation { Possible, Relation }
import ./routes { Network }
import ./web { Web }

// The basis has a line for each recorded link that the note rests on.
pub data Note { language: Language, opening: Text, details: Text, basis: List<Text> }

pub fn stance_on(finding: Finding) -> Stance {
  // A note never vouches for a relation while the trail is disputed, or another is still possible.
  claim if result is :established(relation) {
    finding.disputes.is_empty() and finding.possible() == Possible.only(relation)
  }

  claim if result == :related { not finding.possible().has(:distinct) }

  // Nor does it hold back what's known.
  claim (result == :disputed) == not finding.disputes.is_empty()
  claim if finding.disputes.is_empty() and finding.possible().settled() is some(relation) {
    result == :established(relation)
  }

  claim if result == :unknown { finding.possible().has(:distinct) }

  if not finding.disputes.is_empty() { return :disputed }
  if finding.possible().settled() is some(relation) { return :established(relation) }
  if finding.possible().has(:distinct) { :unknown } else { :related }
}

// Whenever a note asserts anything, even just some shared cases, that follows from routes between
// its two terms whose every hop is recorded, and is on neither side of any contradiction.
pub proof fn a_note_never_vouches_through_a_disputed_link(
  trail: Chain,
  network: Network,
  contradictions: [Contradiction],
) {
  require trail.rests_on(network.links)
  claim if Finding(trail, network, contradictions) returns finding {
    if stance_on(finding) != :disputed and finding.grounds() returns grounds {
      follows_from(stance_on(finding), grounds) and every route in grounds {
        route.start == trail.start and route.end == trail.end
          and route.rests_on(network.links) and is_undisputed(route, contradictions)
      }
    }
  }
}

// Whether a note that takes this stance would be true of two meanings that are really so related.
spec fn is_true_of(stance: Stance, truth: Relation) -> Bool {
  match stance {
    :established(relation) => truth == relation
    :related => truth != :distinct
    :unknown | :disputed => true
  }
}

spec fn follows_from(stance: Stance, routes: [Chain]) -> Bool {
  every truth: Relation {
    is_true_of(stance, truth) or any route in routes { not route.possible.has(truth) }
  }
}

pub fn draft_note(web: Web, finding: Finding, language: Language) -> Note {
  (first, last) = (finding.trail.start, finding.trail.end)
  stance = stance_on(finding)
  cited = cited_links(finding)

  var details: List<Text> = [definition(web, first, language), definition(web, last, language)]
  if stance is :established(_) {
    remarks = cited.map(id => web.link(id).remark).filter(remark => not remark.is_blank())
    details.extend(remarks.map(remark => with_full_stop(remark)))
  }

  Note {
    language,
    opening: opening(language, stance, quoted(web, first, language), quoted(web, last, language)),
    details: details.join(" "),
    basis: cited.map(id => citation(web, id, language)),
  }
}

pub fn Note.text(self) -> Text {
  var text = "{@language.heading} {@opening} {@details}\n\n{@language.basis}"
  for i, line in @basis { text.add("\n{i + 1}. {line}") }
  text
}

fn cited_links(finding: Finding) -> List<LinkId> {
  claim every route in finding.grounds() {
    every hop in route.hops { result.has(hop.link) }
  }

  grounds = finding.grounds().flat_map(route => route.link_ids())
  Set.of(grounds + finding.disputes.flat_map(dispute => dispute.link_ids())).keys()
}

fn quoted(web: Web, id: MeaningId, language: Language) -> Text {
  meaning = web.meaning(id)
  country = country_named(meaning.country)
  sense = sense_number(web, id).map(number => ", {language.sense} {number}") else ""
  match language {
    :english => "“{meaning.term}” ({country?.english else meaning.country}{sense})"
    :spanish => "«{meaning.term}» ({country?.spanish else meaning.country}{sense})"
  }
}

fn definition(web: Web, id: MeaningId, language: Language) -> Text {
  meaning = web.meaning(id)
  var sentence = defines(language, quoted(web, id, language), meaning.source)
  if not meaning.definition.is_blank() { sentence.add(": {meaning.definition}") }
  with_full_stop(sentence)
}

fn citation(web: Web, id: LinkId, language: Language) -> Text {
  link = web.link(id)
  (from, to) = (quoted(web, link.from, language), quoted(web, link.to, language))
  "{from} {link_phrase(language, link.relation)} {to} [{link.source}]."
}

fn with_full_stop(sentence: Str) -> Text {
  if [".", "?", "!"].any(stop => sentence.ends_with(stop)) { sentence } else { "{sentence}." }
}
