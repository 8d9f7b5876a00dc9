test "a text with no right-to-left writing is left exactly as it is" {
  text = each("", "daño, p. 12", "кража", "盗窃", "\u{feff}robo\u{200e}", "\u{202a}robo\u{202c}")
  expect kept_in_place(text) == text
}

test "a direction that a pasted text leaves open is closed, and one that it closes isn't" {
  (text, closers) = each(
    ("\u{202b}نصب\u{202c}", ""),
    ("\u{202c}\u{2069}نصب", ""),
    ("\u{202b}نصب", "\u{202c}"),
    ("\u{2067}\u{202b}نصب\u{2069}", ""),
    ("\u{202e}\u{2068}robo\u{202c}", "\u{2069}\u{202c}"),
  )
  expect kept_in_place(text) == "\u{200e}{text}{closers}\u{200e}"
}
