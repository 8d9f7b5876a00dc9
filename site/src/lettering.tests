test "a term of up to 40 characters is kept whole, on one line or two" (term: Text) {
  lines = lettering_of(term).lines
  expect 1 <= lines.size <= 2
  expect lines.join("") == term or unicode.grapheme_count(term) > 40
}

test "a term takes two lines only where it needs them, and breaks between words if it can" {
  expect lettering_of("robo con violencia").lines == ["robo con violencia"]
  expect lettering_of("Geschäftsführungsbefugnis").lines == ["Geschäftsführungsbefugnis"]
  expect lettering_of("sociedad de responsabilidad limitada").lines
    == ["sociedad de ", "responsabilidad limitada"]
  expect lettering_of("Rechtsschutzversicherungsgesellschaften").lines.size == 2
}

test "a term is cut only past 40 characters, however its accents were typed" {
  letter = each("e", "e\u{301}", "法")
  expect lettering_of(letter.repeat(40)).lines.join("") == letter.repeat(40)
  expect lettering_of(letter.repeat(41)).lines.join("") == "{letter.repeat(39)}…"
}
