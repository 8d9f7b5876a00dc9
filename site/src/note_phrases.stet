// The fixed words of a translator's note, in each language.
import json { Json }
import ./note { Stance }
import ./relation { Relation }

pub table Language | label: Str | code: Literal | heading: Str         | basis: Str    | sense: Str {
  english          | "English"  | "en"          | "Translator’s note:" | "Basis:"      | "sense"
  spanish          | "Español"  | "es"          | "N. de la T.:"       | "Fundamento:" | "acepción"
}

pub Language is Json

// Some openings mention a term twice, and a note needn't write it the same way both times.
pub data OpeningTerm { introduced: Text, repeated: Text }

pub fn opening(language: Language, stance: Stance, first: OpeningTerm, last: OpeningTerm) -> Text {
  match language {
    :english => english_opening(stance, first, last)
    :spanish => spanish_opening(stance, first, last)
  }
}

fn english_opening(stance: Stance, first_term: OpeningTerm, last_term: OpeningTerm) -> Text {
  (first, last) = (first_term.introduced, last_term.introduced)
  match stance {
    :established(:equal) => "{first} and {last} are equivalent: they cover the same cases."
    :established(:broader) => "{first} is broader than {last}, which covers only some of its cases."
    :established(:narrower) => "{first} is narrower than {last}, which also covers other cases."
    :established(:overlapping) =>
      "{first} and {last} match only in part: each covers cases that the other does not."
    :established(:distinct) =>
      "{first} must not be confused with {last}: they have no case in common."
    :different(excess, shares_cases) => {
      difference = match excess {
        :first => "{first_term.repeated} covers cases that {last_term.repeated} does not"
        :last => "{last_term.repeated} covers cases that {first_term.repeated} does not"
        :each => "each covers cases that the other does not"
      }

      "{first} and {last} are not equivalent: {difference}. {shared(:english, shares_cases)}."
    }
    :related => "{first} and {last} share some cases, but the sources cited do not establish that they are equivalent."
    :unknown => "The sources cited do not establish any correspondence between {first} and {last}."
    :disputed =>
      "The sources that connect {first} with {last} conflict, so no correspondence is asserted."
    :unchecked => "The sources that connect {first} with {last} could not all be checked against the others, so no correspondence is asserted."
  }
}

fn spanish_opening(stance: Stance, first_term: OpeningTerm, last_term: OpeningTerm) -> Text {
  (first, last) = (first_term.introduced, last_term.introduced)
  match stance {
    :established(:equal) => "{first} y {last} son equivalentes: abarcan los mismos supuestos."
    :established(:broader) =>
      "{first} es un concepto más amplio que {last}, que solo abarca algunos de sus supuestos."
    :established(:narrower) =>
      "{first} es un concepto más restringido que {last}, que abarca además otros supuestos."
    :established(:overlapping) =>
      "{first} y {last} solo coinciden en parte: cada término abarca supuestos ajenos al otro."
    :established(:distinct) =>
      "{first} no debe confundirse con {last}: no comparten ningún supuesto."
    :different(excess, shares_cases) => {
      difference = match excess {
        :first => "{first_term.repeated} abarca supuestos ajenos a {last_term.repeated}"
        :last => "{last_term.repeated} abarca supuestos ajenos a {first_term.repeated}"
        :each => "cada término abarca supuestos ajenos al otro"
      }

      "{first} y {last} no son equivalentes: {difference}. {shared(:spanish, shares_cases)}."
    }
    :related => "{first} y {last} comparten algunos supuestos, pero las fuentes citadas no acreditan su equivalencia."
    :unknown => "Las fuentes citadas no acreditan correspondencia alguna entre {first} y {last}."
    :disputed => "Las fuentes que relacionan {first} con {last} se contradicen, por lo que no se afirma correspondencia alguna."
    :unchecked => "No todas las fuentes que relacionan {first} con {last} han podido cotejarse con las demás, por lo que no se afirma correspondencia alguna."
  }
}

table shared(language: Language, shares_cases: Bool) -> Str {
  :english | true  => "They share some cases"
  :english | false => "The sources cited do not establish that they share any case"
  :spanish | true  => "Comparten algunos supuestos"
  :spanish | false => "Las fuentes citadas no acreditan que compartan supuesto alguno"
}

pub fn in_quotation_marks(language: Language, term: Str) -> Text {
  match language {
    :english => "“{term}”"
    :spanish => "«{term}»"
  }
}

pub fn defines(language: Language, term: Str, source: Str) -> Text {
  match language {
    :english => "The term {term} is taken in the sense of {source}"
    :spanish => "El término {term} se entiende según {source}"
  }
}

pub table link_phrase(language: Language, relation: Relation) -> Str {
  :english | _            => relation.phrase
  :spanish | :equal       => "equivale a"
  :spanish | :broader     => "es más amplio que"
  :spanish | :narrower    => "es más restringido que"
  :spanish | :overlapping => "coincide en parte con"
  :spanish | :distinct    => "es distinto de"
}

pub table not_followed_heading(language: Language, has_stopped: Bool) -> Str {
  :english | false => "Sources not followed:"
  :english | true  => "Sources not followed (all that were set aside, since the search for those that conflict was not completed):"
  :spanish | false => "Fuentes no seguidas:"
  :spanish | true  => "Fuentes no seguidas (todas las descartadas, pues no se completó la búsqueda de las discordantes):"
}

pub table reason_label(language: Language) -> Str {
  :english => "Reason:"
  :spanish => "Motivo:"
}
