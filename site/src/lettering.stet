// Fitting words on a card of the map, which can't wrap or shrink them by itself.
import unicode
import ./layout { card_width }
import ./names { Name }

const most_characters = 40
const most_columns_for_a_place = 26
const room = card_width - 10.0

// Font sizes, in the map's units.
const large = 17.0
const medium = 14.0
const smallest_for_one_line = 12.5
const smallest_for_whole_words = 8.0

// One line or two, which join up to give the term.
pub data Lettering { lines: List<Text>, size: F64 }

pub fn lettering_of(term: Str) -> Lettering {
  shown = shortened(term)
  if size_to_fit(shown, large) == large { return Lettering { lines: [shown], size: large } }

  var best = Lettering { lines: [shown], size: size_to_fit(shown, medium) }
  if best.size >= smallest_for_one_line { return best }
  for may_split_a_word in [false, true] {
    if may_split_a_word and best.size >= smallest_for_whole_words { break }
    for count in 1..unicode.grapheme_count(shown) {
      first = unicode.first_graphemes(shown, count)
      if not (may_split_a_word or first.ends_with(" ") or first.ends_with("-")) { continue }
      second = shown[first.size..]
      size = min(size_to_fit(first, medium), size_to_fit(second, medium))
      if size > best.size { best = Lettering { lines: [first, second], size } }
    }
  }

  best
}

fn shortened(term: Str) -> Text {
  if unicode.grapheme_count(term) <= most_characters { return term }
  "{unicode.first_graphemes(term, most_characters - 1)}…"
}

// Only the country is cut, since the number may be all that tells two cards apart.
pub fn place_on_card(name: Name) -> Text {
  sense = name.sense_suffix()
  "{unicode.truncate(name.country, most_columns_for_a_place - sense.size)}{sense}"
}

pub fn size_to_fit(line: Str, largest: F64) -> F64 {
  var width = 0.0
  for letter in unicode.nfd(line).chars { width += width_of(letter) }
  if width * largest <= room { largest } else { room / width }
}

// A generous guess in ems, since the font depends on her device.
fn width_of(letter: Char) -> F64 {
  match letter {
    ' ' | 'i' | 'j' | 'l' | '.' | ',' => 0.33
    'f' | 'r' | 't' | 'I' | '-' => 0.45
    'c' | 'e' | 's' => 0.52
    'm' | 'w' => 0.95
    'M' | 'W' => 1.1
    'a'..='z' | '0'..='9' => 0.62
    'A'..='Z' => 0.8
    _ if unicode.is_upper(letter) or unicode.char_width(letter) == 2 => 1.1
    else => 0.7 * F64(unicode.char_width(letter))
  }
}
