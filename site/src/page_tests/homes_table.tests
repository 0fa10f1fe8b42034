// The list of homes. Its figures for cars are in cars.tests.
import test_tabs { css }
import ../families { family_of }
import ./helpers { column, open_page, show_family }

with test_tabs

// The totals were worked out apart from this program.
test "the homes are listed from the best host down, and an empty one has no total" {
  tab = open_page()
  tab.click("Homes")
  expect column(tab, 1)
    == ["Millbrook", "Highfell", "Applegarth", "Saltby", "Port Ember", "Far Skerry", "Lark Rise"]
  expect column(tab, 2) == ["2", "2", "2", "1", "1", "1", "0"]
  expect column(tab, 3)
    == ["3,151 km", "3,297 km", "3,438 km", "4,081 km", "4,999 km", "5,118 km", ""]
}

test "the list can be sorted by its cars" {
  tab = open_page()
  show_family(tab, family_of([
    ("Hub", 0, 0, "Al ".repeat(8)[..]),
    ("One", 9, 0, "Bo"),
    ("Two", 0, 450, "Cy ".repeat(6)[..]),
  ]))
  tab.click("Homes")
  for _ in 0..2 { tab.click("Cars") }
  expect tab.texts(css("#homes .name")) == ["Two", "One", "Hub"]
}
