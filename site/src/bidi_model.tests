// A slow model of how a left-to-right line is laid out, after Unicode's bidirectional algorithm.
// It knows Latin, Hebrew and Arabic, and leaves out paired brackets and embeddings.

fn is_right_to_left(c: Char) -> Bool { c is 'א'..='ת' | 'ء'..='ي' | '٠'..='٩' }

fn is_left_to_right(c: Char) -> Bool { c is 'a'..='z' | 'A'..='Z' | 'À'..='ÿ' | '\u{200e}' | '\n' }

// The characters that show, from left to right. A run of right-to-left writing is turned round,
// along with the spaces and punctuation inside it and any digits that follow.
pub fn as_displayed(text: Str) -> Text {
  var chars = List<Char>()
  for c in text.chars { chars.push(c) }

  var at = 0
  while chars[at..].find_where(is_right_to_left) is some(offset) {
    start = at + offset
    at = start + (chars[start..].find_where(is_left_to_right) else chars.size - start)
    last = chars[start..at].find_last_where(c => is_right_to_left(c) or c.is_digit()) else 0
    chars[start..start + last + 1].reverse()
  }

  chars.filter(c => c != '\u{200e}').map(c => "{c}").join("")
}

expect as_displayed("a «אב» [גד]; b") == "a «דג[ »בא]; b"
expect as_displayed("a «אב» c [גד]") == "a «בא» c [דג]"
