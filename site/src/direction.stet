// Keeping right-to-left writing in its place in an English or Spanish sentence.

const left_to_right_mark = '\u{200e}'
const end_of_embedding = '\u{202c}'
const end_of_isolate = '\u{2069}'

// Two such texts with only punctuation between them would be laid out as one, each in the other's
// place. An invisible mark on each side stops that, and goes with the text when it's copied.
// Unicode's isolates would too, but some word processors draw them as boxes.
pub fn kept_in_place(text: Str) -> Text {
  for c in text.chars {
    if is_right_to_left(c) {
      return "{left_to_right_mark}{text}{closers_for(text)}{left_to_right_mark}"
    }
  }

  text
}

// Unicode's blocks for right-to-left scripts, and its controls that turn text that way.
fn is_right_to_left(c: Char) -> Bool {
  c is '\u{590}'..='\u{8ff}' | '\u{fb1d}'..='\u{fdff}' | '\u{fe70}'..='\u{fefc}'
    or c is '\u{10800}'..='\u{10fff}' | '\u{1e800}'..='\u{1efff}'
    or c is '\u{200f}' | '\u{202b}' | '\u{202e}' | '\u{2067}'
}

// Pasted text may have a control that sets a direction, without the one that ends it.
fn closers_for(text: Str) -> Text {
  var owed = List<Char>()
  for c in text.chars {
    if c is '\u{202a}' | '\u{202b}' | '\u{202d}' | '\u{202e}' { owed.push(end_of_embedding) }
    if c is '\u{2066}'..='\u{2068}' { owed.push(end_of_isolate) }
    if c == end_of_embedding and owed.last() == c { owed.pop() }
    if c == end_of_isolate and owed.find_last_where(it => it == c) is some(at) { owed.truncate(at) }
  }

  owed.reversed().map(c => "{c}").join("")
}
