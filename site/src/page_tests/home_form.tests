// Adding, editing and removing a home.
import test_tabs { css, role }
import ./helpers { open_page }

with test_tabs

test "a new home needs a name of its own and a place, and is there after a reload" {
  tab = open_page()
  tab.click("Add a home")
  tab.click("Save")
  expect tab.texts(css(".problem")) == ["Give the home a name."]
  tab.type("Name", " Saltby ")
  tab.click("Save")
  expect tab.texts(css(".problem")) == ["Another home is called Saltby."]
  tab.type("Name", "Fernside")
  tab.type("Km from the west", "")
  tab.click("Save")
  expect tab.texts(css(".problem")) == ["Say where the home is."]
  tab.type("Km from the west", "1001")
  tab.click("Save")
  expect tab.count(role(:dialog)) == 1
  tab.type("Km from the west", "640")
  tab.click("Save")
  tab.reload()
  tab.click("Homes")
  tab.click("Edit Fernside")
  expect tab.value("Km from the west") == "640"
}

test "two homes at one address host as one household, and Undo parts them" {
  tab = open_page()
  tab.click("Homes")
  tab.click("Edit Saltby")
  tab.type("Km from the west", "480")
  tab.type("Km from the north", "90")
  tab.click("Save")
  expect tab.is_visible("Saltby & Highfell should host in 2027")
  tab.click("Undo")
  expect tab.is_visible("Millbrook should host in 2027") and tab.is_disabled("Undo")
  tab.click("Redo")
  expect tab.is_visible("Saltby & Highfell should host in 2027") and tab.is_disabled("Redo")
}

test "a home that someone has lived in can't be removed, and saving it as it was is no step" {
  tab = open_page()
  tab.click("Homes")
  tab.click("Edit Lark Rise")
  tab.click("Remove")
  expect tab.has_text(css(".problem"), "Someone lives here in some year.")
  tab.click("Save")
  expect tab.is_disabled("Undo")
}
