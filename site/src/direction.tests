import unicode

expect ["Zoë’s", "山田", "No. 12"].all(name => isolated(name) == name)
expect isolated("12 הרצל") == "\u{2068}12 הרצל\u{2069}"
expect isolated("Al\u{202e}") == "\u{2068}Al\u{202e}\u{2069}"

test "every letter of a right-to-left script is isolated" {
  scripts: List<unicode.Script> = [
    :hebrew, :arabic, :syriac, :thaana, :nko, :adlam, :hanifi_rohingya,
  ]
  for code in 0..0x20000 {
    char = Char.of(code) else continue
    if unicode.is_letter(char) and scripts.has(unicode.script(char)) { expect can_turn_text(char) }
  }
}

type Piece = Int where 0 <= it < 7

test "nothing in a name can end its isolation early, or keep that open" (picks: List<Piece>) {
  pieces = ["ד", "a", "\u{2066}", "\u{2067}", opening, closing, "\u{2029}"]
  shown = isolated("ד{picks.map(at => Text(pieces[at])).join("")}")
  inside = shown.strip_prefix(opening)?.strip_suffix(closing) else panic("it isn't isolated")
  expect pieces[2..].all(mark => not inside.contains(mark))
}
