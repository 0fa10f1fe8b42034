import test_tabs
import ../colors
import ../helpers { open_page, paint_at }

with test_tabs

// Four people live at (150, 430) in 1980, and one at (480, 90). A pot's belly is above its place.
test "each pot is painted at its own place" {
  tab = open_page()
  tab.type("Year", "1980")

  // It stands beside the house that it's at.
  expect paint_at(tab, 210, 422) == colors.of_pot(:gold)
  expect paint_at(tab, 216, 355) == colors.of_pot(:silver)
  expect paint_at(tab, 315, 253) == colors.of_pot(:copper)
}

test "a person is painted at their home of that year" {
  tab = open_page()
  tab.type("Year", "1979")
  expect paint_at(tab, 480, 132) == colors.of_person(2)
  tab.type("Year", "1978")
  expect paint_at(tab, 480, 132) == ""
}
