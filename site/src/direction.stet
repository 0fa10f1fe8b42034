// A name that runs from right to left draws the figures and punctuation near it into its own order.
// So a name goes into a sentence by `isolated`, and stands alone in a <bdi>.

// Unicode's marks for text that finds its own direction, and leaves what's around it alone. They
// don't show, and take no room.
pub const opening = "\u{2068}"
pub const closing = "\u{2069}"

// A name that can't disturb its sentence is left as it is.
pub fn isolated(name: Str) -> Text {
  var inside = "", can_disturb = false
  for char in name.chars {
    if can_turn_text(char) { can_disturb = true }
    match char {
      '\u{2066}'..='\u{2069}' => {}  // Its own isolating marks could pair with ours.
      '\u{2029}' => inside.add(" ")  // The end of a paragraph would close ours early.
      else => inside.push_char(char)
    }
  }

  if can_disturb { "{opening}{inside}{closing}" } else { name }
}

// These are the blocks that Unicode keeps for right-to-left scripts, and its marks of direction.
fn can_turn_text(char: Char) -> Bool {
  char is '\u{590}'..='\u{8ff}' | '\u{fb1d}'..='\u{fdff}' | '\u{fe70}'..='\u{feff}'
    or char is '\u{10800}'..='\u{10fff}' | '\u{1e800}'..='\u{1efff}'
    or char is '\u{200f}' | '\u{2029}'..='\u{202e}' | '\u{2066}'..='\u{2069}'
}

// Whether this line ends in the middle of an isolated name.
pub fn is_left_open(line: Str) -> Bool {
  line.split_text(opening).size > line.split_text(closing).size
}
