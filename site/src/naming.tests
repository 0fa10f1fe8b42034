// Names that are written from right to left.
import test_tabs { BrowserTab, css }
import ./cases { family_of, with_reunions }
import ./helpers { go_to, open_page, show_family }

with test_tabs

// Whether these parts of a line are drawn one after another from the left, and not mixed up.
fn runs_left_to_right(tab: BrowserTab, parts: Str) -> Bool {
  boxes = tab.bounding_boxes(css(parts))
  List
    .filled_by(boxes.size - 1, at => (boxes[at], boxes[at + 1]))
    .all(((left, right)) => left.x + left.width <= right.x + 0.5 and (left.y - right.y).abs() < 4.0)
}

test "a Hebrew or Arabic name leaves the host card's figures in their places" {
  home = each("חיפה", "حيفا")
  homes: List<(Str, Int, Int, Str)> = [
    (home, 100, 100, "Al Bea Cy"),
    ("Elm", 400, 100, "Di"),
    ("Fir", 400, 500, "דוד"),
  ]
  tab = open_page()
  tab.resize(900, 900)  // The card is wide enough here for each note to take one line.
  show_family(tab, with_reunions(family_of(homes, since: 1990), [(2026, home)]))
  expect runs_left_to_right(tab, "#book-note > *")
  go_to(tab, 2026)
  expect runs_left_to_right(tab, "#book-note > *") and runs_left_to_right(tab, "#cars-note > *")
}
