// Recording, editing and removing a reunion.
import test_tabs { css, role }
import ../families { family_of, oak_elm_and_fir }
import ./helpers { book_note, go_to, open_page, rows_of, show_family }

with test_tabs

test "a new reunion is offered the year that's showing and the recommended host" {
  tab = open_page()
  go_to(tab, 1980)
  tab.click("Record a reunion")
  expect tab.value("Held in") == "1980"
  expect tab.texts(css(".marks label")) == ["Nell", "Tom", "Rosa", "Felix", "June"]
  for (typed, listed) in [("196", 5), ("1960", 3), ("", 3), ("1980", 5)] {
    tab.type("Held in", typed)
    expect tab.count(css(".marks label")) == listed
  }

  tab.click("Save")
  expect book_note(tab) == "Reunion at Applegarth: 5 came, 474 km in all."
  tab.click("Undo")
  expect book_note(tab) == ""

  // Highfell hosts without Mei, but she still comes.
  go_to(tab, 2027)
  tab.click("Lift Mei away")
  tab.click("Record a reunion")
  tab.click("Save")
  expect book_note(tab) == "Reunion at Highfell: 9 came, 3,297 km in all."
}

test "an empty home at the host's address isn't the one that's offered" {
  tab = open_page()
  show_family(tab, family_of([("Shed", 100, 100, ""), ("Oak", 100, 100, "Al")]))
  tab.click("Record a reunion")
  tab.click("Save")
  expect book_note(tab) == "Reunion at Oak: 1 came, 0 km in all."
}

test "a reunion needs a year from 1850 to 2100, and a map with a home on it" {
  tab = open_page()
  show_family(tab, family_of([]))
  expect not tab.is_visible("Record a reunion")
  show_family(tab, family_of([("Barn", 100, 500, "")]))
  tab.click("Record a reunion")
  for year in ["", "1849", "2101"] {
    tab.type("Held in", year)
    tab.click("Save")
    expect tab.count(role(:dialog)) == 1
  }

  tab.type("Held in", "2100")
  tab.click("Save")
  expect rows_of(tab, "Reunions") == ["2100 | Barn | 0 | 0 km"]
}

test "a reunion is edited and removed by keyboard, and both are undone" {
  tab = open_page()
  show_family(tab, oak_elm_and_fir([(2024, "Oak")]))
  tab.press_in(role(:tab, "People"), "right")
  tab.press("right")
  tab.press_in("Edit the reunion of 2024", "enter")
  expect tab.is_focused("Held in")
  tab.type("Held in", "2020")
  for key in ["tab", "tab", "space"] { tab.press(key) }
  tab.press_in("Held in", "enter")
  expect rows_of(tab, "Reunions") == ["2020 | Oak | 4 | 800 km"]
  tab.press_in("Edit the reunion of 2020", "enter")
  tab.press_in("Remove", "enter")
  expect tab.is_visible("No reunion has been recorded yet.")
  for _ in 0..2 { tab.press("ctrl+z") }
  expect rows_of(tab, "Reunions") == ["2024 | Oak | 5 | 800 km"]
}

test "a mark goes with its reunion to a year that its person isn't in, and can be taken off" {
  tab = open_page()
  tab.click(role(:tab, "Reunions"))
  tab.click("Edit the reunion of 2022")
  expect tab.is_checked("Otto") and not tab.is_checked("Kit")
  tab.click("Save")
  expect tab.is_disabled("Undo")
  tab.click("Edit the reunion of 2022")
  tab.type("Held in", "1960")
  tab.click("Save")
  tab.click("Edit the reunion of 1960")
  expect tab.texts(css(".marks label")) == ["Nell", "Tom", "Rosa", "Otto (not present)"]
  tab.click(css(".marks input:checked"))
  tab.type("Held in", "2022")
  tab.click("Save")
  expect rows_of(tab, "Reunions")[2] == "2022 | Millbrook | 9 | 2,979 km"
}
