import test_tabs { css }
import ../families { family_of, oak_elm_and_fir, shared_address, with_reunions }
import ../page_tests/helpers { book_note, cars_note, go_to, open_page, show_family }
import ../rules/family { Reunion }

with test_tabs

test "in the sample it's June's turn, but not before the first reunion or in the year of one" {
  tab = open_page()
  expect book_note(tab) == "Taking turns: Port Ember, for June. 4,999 km in all, 1,848 km more."
  go_to(tab, 2022)
  expect book_note(tab) == "Reunion at Millbrook: 8 came, 2,468 km in all."
  tab.click("Lift June away")
  expect book_note(tab) == "Reunion at Millbrook: 8 came, 2,468 km in all."
  go_to(tab, 2014)
  expect book_note(tab) == ""
}

test "a turn names every lived-in home at its address, and leaves out an excess of 0" {
  family = family_of([
    ("Oak", 100, 100, "Al Bea"),
    ("Ash", 100, 100, "Cy"),
    ("Shed", 100, 100, ""),
    ("Elm", 400, 100, "Di"),
    ("Fir", 400, 500, "Ed"),
  ])
  tab = open_page()
  show_family(tab, with_reunions(family, [(2026, "Fir"), (2020, "Ash")]))
  go_to(tab, 2020)
  expect book_note(tab) == "Reunion at Ash: 5 came, 800 km in all."

  var cy_away = with_reunions(family, [])
  cy_away.record_reunion(2026, Reunion { home: 4, stayed_away: Set.of([2]) })
  show_family(tab, cy_away)
  go_to(tab, 2027)
  expect book_note(tab) == "Taking turns: Oak & Ash, for Al and Bea. 800 km in all."
}

// Al is at +249.85 km and Bo at +250.45 km, and Al is nearer to Cy and Di.
test "balances that show alike tie" {
  tab = open_page()
  family = family_of([("A", 500, 0, "Al"), ("B", 301, 400, "Bo"), ("C", 0, 0, "Cy Di")])
  show_family(tab, with_reunions(family, [(2026, "C")]))
  expect book_note(tab).starts_with("Taking turns: A, for Al.")
}

test "a reunion is told even if nobody is there to meet" {
  tab = open_page()
  show_family(tab, oak_elm_and_fir([(1980, "Oak")]))
  expect book_note(tab) == ""
  go_to(tab, 1980)
  expect tab.is_visible("Nobody to meet in 1980") and tab.count(css(".host")) == 0
  expect book_note(tab) == "Reunion at Oak: 0 came, 0 km in all."
}

test "the cars go to all the hosts at an address, but to just the reunion's home" {
  tab = open_page()
  show_family(tab, with_reunions(shared_address(), [(2026, "Cedar")]))
  expect cars_note(tab) == "By car to Ash, Cedar & Dell: 1 car, 400 km driven."
  tab.click("Lift Bea away")
  expect cars_note(tab) == "By car to Ash & Dell: 1 car, 400 km driven."
  go_to(tab, 2026)
  expect cars_note(tab) == "By car to Cedar: 1 car, 400 km driven."
}

// Each of the four drives 1.41 km.
test "only the cars' total is rounded" {
  tab = open_page()
  show_family(tab, family_of([
    ("Hub", 1, 1, "Al"), ("A", 0, 0, "Bo"), ("B", 2, 0, "Cy"), ("C", 0, 2, "Di"), ("D", 2, 2, "Ed"),
  ]))
  expect cars_note(tab) == "By car to Hub: 4 cars, 6 km driven."
}

test "the only person there still drives to a reunion when they're lifted" {
  tab = open_page()
  family = family_of([("Oak", 100, 100, "Al"), ("Barn", 100, 500, "")])
  show_family(tab, with_reunions(family, [(2026, "Barn")]))
  tab.click("Lift Al away")
  expect tab.is_visible("Nobody to meet in 2027") and cars_note(tab) == ""
  go_to(tab, 2026)
  expect tab.is_visible("Nobody to meet in 2026")
  expect cars_note(tab) == "By car to Barn: 1 car, 400 km driven."
}
