// How names are shown: from right to left, and as a list for a shared address.
import test_tabs { BrowserTab, css, role }
import ../families { family_of, shared_address, with_reunions }
import ../map/scene { Scene, setting_in }
import ../rules/family { Family, Reunion }
import ../rules/person { Person, Stay }
import ./helpers { book_note, cars_note, edit_from, go_to, kept_family, open_page, show_family }

with test_tabs

// Whether these parts of a line are drawn one after another from the left, and not mixed up.
fn runs_left_to_right(tab: BrowserTab, parts: Str) -> Bool {
  boxes = tab.bounding_boxes(css(parts))
  List
    .filled_by(boxes.size - 1, at => (boxes[at], boxes[at + 1]))
    .all(((left, right)) => left.x + left.width <= right.x + 0.5 and (left.y - right.y).abs() < 4.0)
}

test "a Hebrew or Arabic name leaves the host card's figures in their places" {
  home = each("חיפה", "حيفا")
  homes: List<(Str, Int, Int, Str)> = [
    (home, 100, 100, "Al Bea Cy"),
    ("Elm", 400, 100, "Di"),
    ("Fir", 400, 500, "דוד"),
  ]
  tab = open_page()
  tab.resize(900, 900)  // The card is wide enough here for each note to take one line.
  show_family(tab, with_reunions(family_of(homes, since: 1990), [(2026, home)]))
  expect book_note(tab)
    == "Taking turns: Fir, for {set_apart("דוד")}. 1,900 km in all, 1,100 km more."
  expect runs_left_to_right(tab, "#book-note > *")
  go_to(tab, 2026)
  expect book_note(tab) == "Reunion at {set_apart(home)}: 5 came, 800 km in all."
  expect cars_note(tab) == "By car to {set_apart(home)}: 2 cars, 800 km driven."
  expect runs_left_to_right(tab, "#book-note > *") and runs_left_to_right(tab, "#cars-note > *")
}

// Between these two marks, as in a <bdi>, text has its own direction and can't move what's outside.
fn set_apart(name: Str) -> Text { "\u{2068}{name}\u{2069}" }

const homes_named: List<Text> = ["חיפה", "حيفا 2", "12 הרצל", "עכו!"]
const people_named: List<Text> = ["דוד", "سلمى", "רות (א)", "نور", "גל"]

// It has a shared address, a tie for the host and for the turn, and each kind of news.
fn family_with_such_names() -> Family {
  var family =
    family_of([0, 1, 2, 3].map(at => (homes_named[at][..], [100, 100, 700, 400][at], 100, "")))
  for at, name in people_named[..4] {
    _ = family.add_person(Person(name, Stay { from: 2020, home: [0, 1, 2, 2][at] }))
  }

  moves = [Stay { from: 2022, home: 3 }, Stay { from: 2023, home: 3 }]
  first = Stay { from: 2021, home: 0 }
  _ = family.add_person(
    Person(people_named[4], first, moves: moves, last_year: 2024, arrival: :joined)
  )
  family.record_reunion(2026, Reunion { home: 2, stayed_away: Set.of([4]) })
  family
}

// It reads all of the page's text, so it covers a sentence that's added later.
fn expect_names_set_apart(tab: BrowserTab) {
  var text = tab.texts(css("body")).join("")
  alone = tab.texts(css("bdi, dialog select"))
  for name in homes_named + people_named {
    text = text.replace(set_apart(name), "NAME")
    expect (name, text.split_text(name).size - 1) == (name, alone.count(shown => shown == name))
  }

  expect tab.count(css("dialog option:not([dir=auto], [value=born], [value=joined])")) == 0
}

test "wherever the page shows a name that runs from right to left, that's set apart" {
  set_time_limit(180s)
  tab = open_page()
  show_family(tab, family_with_such_names())
  for year in 2020..=2027 {
    go_to(tab, year)
    expect_names_set_apart(tab)
  }

  for name in [people_named[0], people_named[2]] {
    tab.click("Lift {name} away")
    expect_names_set_apart(tab)
  }

  for (table, what) in [("Reunions", "the reunion of 2026"), ("Homes", homes_named[0])] {
    edit_from(tab, table, what)
    expect_names_set_apart(tab)
    tab.click("Cancel")
  }

  tab.click(role(:tab, "Balances"))
  expect_names_set_apart(tab)
  edit_from(tab, "Homes", homes_named[0])
  tab.type("Name", homes_named[1])
  tab.click("Save")
  expect tab.has_text(css(".problem"), "Another home is called ")
  expect_names_set_apart(tab)

  // It's saved just as it was typed.
  tab.type("Name", "צפת")
  tab.click("Save")
  expect kept_family(tab).homes[0].name == "צפת"
}

test "three homes at one address are named as a list, and host" {
  tab = open_page()
  show_family(tab, shared_address())
  expect tab.texts(css(".host h2")) == ["Ash, Cedar & Dell should host in 2027"]
  tab.click("Lift Christopher away")
  expect tab.texts(css(".report p"))[0].ends_with(". Ash, Cedar & Dell still host.")
}

// Far has as many people as the whole row. The row wins the tie, since it's in the west.
test "any number of homes at one address read well, on their sign, the card and the report" {
  (count, row, verb) = each(
    (1, "A", "hosts"),
    (2, "A & B", "host"),
    (3, "A, B & C", "host"),
    (4, "A, B, C & D", "host"),
  )
  homes: List<(Str, Int, Int, Str)> = [
    ("A", 200, 300, "Al"), ("B", 200, 300, "Bo"), ("C", 200, 300, "Cy"), ("D", 200, 300, "Di"),
  ]
  far = ["Ed", "Flo", "Gus", "Hal"][..count].join(" ")
  family = family_of(homes[..count] + [("Far", 800, 300, far[..])])
  expect Scene(setting_in(2027, family: family)).houses[0].sign?.lines.join(" ") == row

  tab = open_page()
  show_family(tab, family)
  expect tab.texts(css(".host h2")) == ["{row} should host in 2027"]
  tab.click("Lift Ed away")
  expect tab.texts(css(".report p"))[0].ends_with(". {row} still {verb}.")
  tab.click("Lift Al away")
  expect tab.texts(css(".report p"))[0].ends_with(". Far hosts instead of {row}.")
  tab.click("Put back")

  show_family(tab, family_of(homes[..count] + [("Far", 0, 300, far[..])]))
  expect tab.texts(css(".host p"))[0].ends_with(" It ties with {row}.")
  tab.click("Lift Ed away")
  expect tab.texts(css(".report p"))[0].ends_with(". {row} {verb} instead of Far.")
}
