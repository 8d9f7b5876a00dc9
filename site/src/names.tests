import ./helpers { web_named }
import ./link { Filled }
import ./sample { sample_web }
import ./web { Meaning }

fn found(web: Web, typed: Str) -> List<Text> {
  names = names_in(web)
  search(names, typed).map(id => names[id].text())
}

expect found(sample_web(), "APROPIACION") == ["apropiación indebida (Spain)"]
expect found(sample_web(), " mex  robo") == ["robo (Mexico)"]
expect found(sample_web(), "v") == ["vol (France)", "robo con violencia (Spain)"]

test "two senses of a term in one country are numbered" {
  var web = sample_web()
  _ = web.add_meaning(Meaning { term: "vol", country: "France", source: "Code des transports" })
  expect found(web, "vol") == ["vol (France, sense 1)", "vol (France, sense 2)"]
}

test "a capital or an apostrophe doesn't make two terms senses of one" {
  terms: List<Filled> = ["droit d'auteur", "Droit d'auteur", "droit d’auteur"]
  web = web_named(terms.map(term => (term, "France")), [])
  expect names_in(web).all((_, name) => name.sense is none)
}

test "senses, namesakes and lookalikes each overlook their own differences" {
  (other, answers): (Filled, (Bool, Bool, Bool)) = each(
    ("de\u{301}lit d'initié", (true, true, true)),
    ("Délit d'initié", (false, true, true)),
    ("delit d'initie", (false, false, true)),
    ("délit", (false, false, false)),
  )
  names = names_in(web_named([("délit d'initié", "France"), (other, "Francia")], []))
  [first, second] = names.values() else panic("the web has two meanings")
  are_senses = first.sense is not none
  are_namesakes = first.namesake_key() == second.namesake_key()
  are_lookalikes = lookalikes_of(names, first.term).size == 2
  expect (are_senses, are_namesakes, are_lookalikes) == answers
}
