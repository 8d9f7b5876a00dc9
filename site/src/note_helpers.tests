// The steps from a web to its notes, as the page takes them. A path is the trail that leaves the
// first meaning by the links at these positions, among those in force.
import ./budget { Limits }
import ./chain { follow }
import ./contradictions { find_contradictions }
import ./finding { Finding }
import ./full_note { FullNote, draft_full_note }
import ./names { names_in }
import ./note { links_not_followed }
import ./note_phrases { Language }
import ./overruled { Overruled }
import ./routes { Network }
import ./short_note { draft_short_note }
import ./web { Web }

fn found_on(web: Web, path: [Int], limits: Limits) -> (Finding, Overruled) {
  network = Network(web.links_in_force())
  trail = follow(network.links, web.meanings.keys()[0], path.map(at => network.links.keys()[at]))
  finding = Finding(trail, network, find_contradictions(network, limits: limits))
  overruled = links_not_followed(finding, Network(web.links))
  (finding, overruled)
}

pub fn full_note_on(
  web: Web,
  path: [Int],
  language: Language,
  limits: Limits = Limits {},
) -> FullNote {
  (finding, overruled) = found_on(web, path, limits)
  draft_full_note(web, names_in(web), finding, overruled, language)
}

pub fn short_note_on(web: Web, path: [Int], language: Language) -> Text {
  (finding, overruled) = found_on(web, path, Limits {})
  draft_short_note(web, names_in(web), finding, overruled, language).text()
}
