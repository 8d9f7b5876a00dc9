// She may type any country or legal system. These are the ones that the page suggests, and whose
// names it knows in both languages.
import text_search

pub table Country | english: Str        | spanish: Str {
  spain           | "Spain"             | "España"
  argentina       | "Argentina"         | "Argentina"
  belgium         | "Belgium"           | "Bélgica"
  brazil          | "Brazil"            | "Brasil"
  canada          | "Canada"            | "Canadá"
  chile           | "Chile"             | "Chile"
  colombia        | "Colombia"          | "Colombia"
  england         | "England and Wales" | "Inglaterra y Gales"
  european_union  | "European Union"    | "Unión Europea"
  france          | "France"            | "Francia"
  germany         | "Germany"           | "Alemania"
  ireland         | "Ireland"           | "Irlanda"
  italy           | "Italy"             | "Italia"
  mexico          | "Mexico"            | "México"
  morocco         | "Morocco"           | "Marruecos"
  peru            | "Peru"              | "Perú"
  portugal        | "Portugal"          | "Portugal"
  scotland        | "Scotland"          | "Escocia"
  switzerland     | "Switzerland"       | "Suiza"
  united_kingdom  | "United Kingdom"    | "Reino Unido"
  united_states   | "United States"     | "Estados Unidos"
}

pub fn country_named(name: Str) -> Country? {
  folded = text_search.fold(name)
  Country.all.first_where(
    country => text_search.fold(country.english) == folded
      or text_search.fold(country.spanish) == folded
  )
}

expect country_named("espana") == :spain and country_named("SPAIN") == :spain
expect country_named("Louisiana") is none
