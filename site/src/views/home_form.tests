import test_tabs { css, role }
import ../helpers { column, open_page }

with test_tabs

// The totals were worked out apart from this program.
test "the homes are listed from the best host down, and an empty one has no total" {
  tab = open_page()
  tab.click("Homes")
  expect column(tab, 1)
    == ["Millbrook", "Highfell", "Applegarth", "Saltby", "Port Ember", "Far Skerry", "Lark Rise"]
  expect column(tab, 2) == ["2", "2", "2", "1", "1", "1", "0"]
  expect column(tab, 3)
    == ["3,151 km", "3,297 km", "3,438 km", "4,081 km", "4,999 km", "5,118 km", ""]
}

test "a new home needs a name of its own and a place, and is there after a reload" {
  tab = open_page()
  tab.click("Add a home")
  tab.click("Save")
  expect tab.texts(css(".problem")) == ["Give the home a name."]
  tab.type("Name", " Saltby ")
  tab.click("Save")
  expect tab.texts(css(".problem")) == ["Another home is called Saltby."]
  tab.type("Name", "Fernside")
  tab.type("Km from the west", "")
  tab.click("Save")
  expect tab.texts(css(".problem")) == ["Say where the home is."]
  tab.type("Km from the west", "1001")
  tab.click("Save")
  expect tab.count(role(:dialog)) == 1
  tab.type("Km from the west", "640")
  tab.click("Save")
  tab.reload()
  tab.click("Homes")
  tab.click("Edit Fernside")
  expect tab.value("Km from the west") == "640"
}

test "two homes at one address host as one household, and Undo parts them" {
  tab = open_page()
  tab.click("Homes")
  tab.click("Edit Saltby")
  tab.type("Km from the west", "480")
  tab.type("Km from the north", "90")
  tab.click("Save")
  expect tab.is_visible("Saltby & Highfell should host in 2027")
  tab.click("Undo")
  expect tab.is_visible("Millbrook should host in 2027") and tab.is_disabled("Undo")
  tab.click("Redo")
  expect tab.is_visible("Saltby & Highfell should host in 2027") and tab.is_disabled("Redo")
}

test "a home that someone has lived in can't be removed, and saving it as it was is no step" {
  tab = open_page()
  tab.click("Homes")
  tab.click("Edit Lark Rise")
  tab.click("Remove")
  expect tab.has_text(css(".problem"), "Someone lives here in some year.")
  tab.click("Save")
  expect tab.is_disabled("Undo")
}

test "another tab's change shows here, and can't be undone or saved over" {
  set_time_limit(120s)
  (first, second) = (open_page(), open_page())
  for (tab, from, to) in [(first, "Saltby", "Saltney"), (second, "Highfell", "Lowfell")] {
    tab.click("Homes")
    tab.click("Edit {from}")
    tab.type("Name", to)
    tab.click("Save")
  }

  expect column(first, 1)[..4] == ["Millbrook", "Lowfell", "Applegarth", "Saltney"]
  expect first.is_disabled("Undo")

  for tab in [first, second] { tab.click("Edit Lowfell") }
  second.type("Name", "Midfell")
  second.click("Save")
  expect first.is_disabled("Save") and first.has_text(css(".problem"), "changed in another tab")
}
