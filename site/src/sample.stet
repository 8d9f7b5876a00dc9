// The web that a first visit opens with. Its definitions are loose paraphrases of real provisions,
// and the sources of its links are invented, which their names and the page both say.
import ./link { Filled, Link, MeaningId }
import ./relation { Relation }
import ./web { Meaning, Web }

const handbook = "Sample handbook"
const dictionary = "Sample dictionary"
const glossary = "Sample agency glossary"

table Entry   | term: Filled           | country: Filled     | source: Filled {
  hurto       | "hurto"                | "Spain"             | "Código Penal, art. 234"
  robo        | "robo"                 | "Spain"             | "Código Penal, art. 237"
  violencia   | "robo con violencia"   | "Spain"             | "Código Penal, art. 242"
  fuerza      | "robo con fuerza"      | "Spain"             | "Código Penal, art. 238"
  apropiacion | "apropiación indebida" | "Spain"             | "Código Penal, art. 253"
  robo_mx     | "robo"                 | "Mexico"            | "Código Penal Federal, art. 367"
  robo_ar     | "robo"                 | "Argentina"         | "Código Penal, art. 164"
  vol         | "vol"                  | "France"            | "Code pénal, art. 311-1"
  abus        | "abus de confiance"    | "France"            | "Code pénal, art. 314-1"
  theft       | "theft"                | "England and Wales" | "Theft Act 1968, s. 1"
  robbery     | "robbery"              | "England and Wales" | "Theft Act 1968, s. 8"
  burglary    | "burglary"             | "England and Wales" | "Theft Act 1968, s. 9"
  notario     | "notario"              | "Spain"             | "Ley del Notariado, art. 1"
  notaire     | "notaire"              | "France"            | "Ordonnance n° 45-2590, art. 1"
  notary      | "notary public"        | "United States"     | "Revised Uniform Law on Notarial Acts"
}

table definition_of(entry: Entry) -> Str {
  :hurto       => "taking another’s movable property for gain, without force or violence"
  :robo        => "taking another’s movable property by force on things, violence or intimidation"
  :violencia   => "taking property by violence against a person, or by intimidation"
  :fuerza      => "taking property by climbing in, breaking in or using false keys"
  :apropiacion => "keeping property that was received under a duty to return it"
  :robo_mx     => "taking another’s movable property without right or consent, by any means"
  :robo_ar     => "taking another’s movable property by force on things or physical violence"
  :vol         => "fraudulently taking a thing that belongs to another"
  :abus        => "misappropriating property that was handed over for a set purpose"
  :theft       => "dishonestly appropriating another’s property, meaning to deprive them of it for good"
  :robbery     => "stealing with the use or threat of force against a person"
  :burglary    => "entering a building as a trespasser to steal, or to do injury or damage"
  :notario     => "a public official and jurist who gives contracts and other acts public faith"
  :notaire     => "a public officer and jurist who draws up authentic instruments"
  :notary      => "a person commissioned by a state to witness signatures and administer oaths"
}

const links: List<(Entry, Relation, Entry, Filled, Text)> = [
  (
    :hurto,
    :narrower,
    :robo_mx,
    handbook,
    "Mexican robo covers takings both with and without force.",
  ),
  (:robo_mx, :equal, :vol, dictionary, ""),
  (
    :theft,
    :broader,
    :vol,
    handbook,
    "Theft also covers property that was first received lawfully.",
  ),
  (
    :robo,
    :narrower,
    :robo_mx,
    handbook,
    "In Spain, robo requires force, violence or intimidation.",
  ),
  (:hurto, :distinct, :robo, handbook, "Force or violence turns a hurto into a robo."),
  (:robo, :broader, :violencia, handbook, ""),
  (:robo, :broader, :fuerza, handbook, ""),
  (:violencia, :equal, :robbery, dictionary, ""),
  (
    :theft,
    :broader,
    :robbery,
    handbook,
    "Robbery is a theft in which force is used or threatened.",
  ),
  (
    :fuerza,
    :overlapping,
    :burglary,
    dictionary,
    "Burglary needs a building, but nothing need be taken.",
  ),
  (:apropiacion, :narrower, :theft, dictionary, ""),
  (:apropiacion, :equal, :abus, dictionary, ""),
  (:notario, :equal, :notaire, handbook, "Both are civil-law notaries."),
  (:notaire, :overlapping, :notary, dictionary, "A notary public need not be a jurist."),
  (:notario, :equal, :notary, glossary, ""),
]

pub fn sample_web() -> Web {
  var web = Web(), ids = Map<Entry, MeaningId>()
  for entry in Entry.all {
    ids[entry] = web.add_meaning(Meaning {
      term: entry.term,
      country: entry.country,
      source: entry.source,
      definition: definition_of(entry),
    })
  }

  for (from, relation, to, source, remark) in links {
    link = Link { from: ids[from], relation, to: ids[to], source, remark }
    _ = web.add_link(link) catch _ { panic("the sample links a meaning to itself") }
  }

  web
}

pub fn has_sample_links(web: Web) -> Bool {
  web.links.any(
    (_, link) => link.source == handbook or link.source == dictionary or link.source == glossary
  )
}
