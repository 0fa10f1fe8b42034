// The words on the map, and the room that each is given.
import unicode
import ../direction
import ../words
import ./room { Rect }
import ./sheet { Point }

const tag_size = 15.0
const sign_size = 19.0
const bold_stretch = 1.05
const widest_sign = 480.0
const side_margin = 4.0
pub const line_spacing = 1.25

// `at` is the middle of its last line's baseline.
pub data Label { lines: List<Text>, at: Point, size: F64, width: F64 }

// It takes in the halo.
pub fn Label.extent(self) -> Rect {
  half = @width / 2.0 + @size / 8.0
  rise = 0.95 + line_spacing * F64(@lines.size - 1)
  Rect { left: -half, top: -rise * @size, right: half, bottom: 0.35 * @size }.stamped(@at)
}

// The sign of the homes at one address. It's moved in where the sheet's side would cut it off.
pub fn sign_over(door: Point, names: [Text], is_raised: Bool, scale: F64) -> Label {
  lines = wrap(words.together(names))
  widest = (lines.map(sign_width).max() else panic("a sign has a line")) * scale
  half = widest / 2.0 + side_margin
  rise = if is_raised { 66.0 } else { 54.0 }
  at = Point { x: door.x.clamp(half, sheet.width - half), y: door.y - rise * scale }
  Label { lines, at, size: sign_size * scale, width: widest }
}

fn sign_width(line: Text) -> F64 { width(line, sign_size * bold_stretch) }

fn wrap(sign: Str) -> List<Text> {
  var lines = List<Text>()
  for word in sign.split(' ') {
    if lines.last() is some(line) and sign_width("{line} {word}") <= widest_sign {
      lines[lines.size - 1].add(" {word}")
    } else if lines.last() is some(line) and direction.is_left_open(line) {
      lines.push("{direction.opening}{word}")
    } else {
      lines.push(word)
    }
  }

  lines
}

pub fn tag_under(feet: Point, name: Str, scale: F64) -> Label {
  Label {
    lines: [direction.isolated(tag(name))],
    at: feet.shifted(0.0, 17.0 * scale),
    size: tag_size * scale,
    width: tag_width(name) * scale,
  }
}

// There's only room under a figure for the start of a long name.
fn tag(name: Str) -> Text {
  if words.is_short(name) { return name }
  "{unicode.first_graphemes(name, words.longest_short_name - 1).trim()}…"
}

pub fn tag_width(name: Str) -> F64 { width(tag(name), tag_size) }

// It's about right for a serif face. One that's broader is squeezed into this width, so the layout
// doesn't depend on which fonts there are.
fn width(line: Str, size: F64) -> F64 {
  var ems = 0.0
  for letter in unicode.graphemes(line) { ems += ems_of(letter) }
  ems * size
}

fn ems_of(letter: Str) -> F64 {
  if letter == direction.opening or letter == direction.closing { return 0.0 }
  match letter[0] {
    'f' | 'i' | 'j' | 'l' | 'r' | 't' | 'I' | ' ' | '.' | ',' | '-' | '\'' => 0.33
    'm' | 'w' => 0.8
    'M' | 'W' => 0.95
    'A'..='Z' => 0.7
    0..=127 => 0.5
    else => if unicode.display_width(letter) > 1 { 1.05 } else { 0.6 }
  }
}

expect [tag("Christopher"), tag("Christophe")] == ["Christopher", "Christophe"]
expect [tag("Émilienne"), tag("Marie-Émilienne")] == ["Émilienne", "Marie-Émili…"]

test "any name of up to 12 letters is shown whole" (name: Text) {
  short = unicode.first_graphemes(name, 12)
  expect tag(short) == short
}

test "each name on a sign is isolated, even over two lines, and takes no more room for that" {
  names: List<Text> = ["כפר סבא הירוקה", "רמת השרון הצפונית", "קרית שמונה על ההר"]
  sign = sign_over(Point { x: 500.0, y: 300.0 }, names, false, 1.0)
  expect sign.lines.map(
    line => line.replace(direction.opening, "<").replace(direction.closing, ">")
  ) == ["<{names[0]}>, <{names[1]}> & <קרית", "<שמונה על ההר>"]
  expect sign.width == sign_width("{names[0]}, {names[1]} & קרית")
}
