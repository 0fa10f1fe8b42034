// The words on the map, and the room that each is given.
import unicode
import ../words

pub const tag_size = 15.0

// There's only room under a figure for the start of a long name.
pub fn tag(name: Str) -> Text {
  if words.is_short(name) { return name }
  "{unicode.first_graphemes(name, words.longest_short_name - 1).trim()}…"
}

pub fn tag_width(name: Str) -> F64 { width(tag(name), tag_size) }

// It's about right for a serif face. One that's broader is squeezed into this width, so the layout
// doesn't depend on which fonts there are.
fn width(line: Str, size: F64) -> F64 {
  var ems = 0.0
  for letter in unicode.graphemes(line) { ems += ems_of(letter) }
  ems * size
}

fn ems_of(letter: Str) -> F64 {
  match letter[0] {
    'f' | 'i' | 'j' | 'l' | 'r' | 't' | 'I' | ' ' | '.' | ',' | '-' | '\'' => 0.33
    'm' | 'w' => 0.8
    'M' | 'W' => 0.95
    'A'..='Z' => 0.7
    0..=127 => 0.5
    else => 0.6 * F64(unicode.display_width(letter))
  }
}

expect [tag("Christopher"), tag("Christophe")] == ["Christopher", "Christophe"]
expect [tag("Émilienne"), tag("Marie-Émilienne")] == ["Émilienne", "Marie-Émili…"]

test "any name of up to 12 letters is shown whole" (name: Text) {
  short = unicode.first_graphemes(name, 12)
  expect tag(short) == short
}
