// She may type any country or legal system. These are the ones that the page suggests, and whose
// names it knows in both languages.
import text_search

pub table Country | english: Str        | spanish: Str {
  spain           | "Spain"             | "España"
  argentina       | "Argentina"         | "Argentina"
  belgium         | "Belgium"           | "Bélgica"
  brazil          | "Brazil"            | "Brasil"
  canada          | "Canada"            | "Canadá"
  chile           | "Chile"             | "Chile"
  colombia        | "Colombia"          | "Colombia"
  england         | "England and Wales" | "Inglaterra y Gales"
  european_union  | "European Union"    | "Unión Europea"
  france          | "France"            | "Francia"
  germany         | "Germany"           | "Alemania"
  ireland         | "Ireland"           | "Irlanda"
  italy           | "Italy"             | "Italia"
  mexico          | "Mexico"            | "México"
  morocco         | "Morocco"           | "Marruecos"
  peru            | "Peru"              | "Perú"
  portugal        | "Portugal"          | "Portugal"
  scotland        | "Scotland"          | "Escocia"
  switzerland     | "Switzerland"       | "Suiza"
  united_kingdom  | "United Kingdom"    | "Reino Unido"
  united_states   | "United States"     | "Estados Unidos"
}

const by_name = Map.of(
  Country.all.flat_map(country => [(country.english, country), (country.spanish, country)]),
  ((name, country)) => (text_search.fold(name), country),
)

pub fn country_named(name: Str) -> Country? { by_name.get(text_search.fold(name)) }

expect country_named("espana") == :spain and country_named("SPAIN") == :spain
expect country_named("Louisiana") is none
