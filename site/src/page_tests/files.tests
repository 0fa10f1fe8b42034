// Saving a family to a file, opening one, and starting a new one.
import json
import test_tabs { BrowserTab, css }
import ../rules/sample { sample_family }
import ./helpers { go_to, open_file, open_page }

with test_tabs

fn start_my_own(tab: BrowserTab) {
  tab.click("New family")
  tab.click("Start my own")
}

test "a family is built up from a blank map, and isn't replaced without asking" {
  set_time_limit(120s)
  tab = open_page()
  start_my_own(tab)
  expect tab.is_visible("Mark your first home") and tab.is_disabled("Add a person")
  for (home, east) in [("West", "100"), ("East", "700")] {
    tab.click("Add a home")
    tab.type("Name", home)
    tab.type("Km from the west", east)
    tab.type("Km from the north", "300")
    tab.click("Save")
  }

  expect tab.is_visible("Who lives here?")
  for (name, home) in [("Ada", "West"), ("Ben", "East")] {
    tab.click("Add a person")
    tab.type("Name", name)
    tab.type("First home", home)
    tab.click("Save")
  }

  expect tab.texts(css(".host h2, .host p")) == [
    "West should host in 2027",
    "600 km in all, as little as at the gold. It ties with East.",
    "By car to West: 1 car, 600 km driven.",
  ]
  expect tab.texts(css(".longest b")) == ["300 km", "300 km", "300 km"]
  expect tab.has_text(css("#who-pulls"), "anywhere on the shaded stretch is as good")
  go_to(tab, 2026)
  expect tab.is_visible("Nobody to meet in 2026")

  start_my_own(tab)
  tab.click("Cancel")
  expect tab.is_visible("Ada")
  start_my_own(tab)
  tab.click("Replace")
  expect tab.is_visible("Mark your first home")
}

test "a saved file opens again, and one that breaks a rule is turned away" {
  tab = open_page()
  tab.click("Save to a file")
  saved = tab.downloads()[0].text()
  start_my_own(tab)
  open_file(tab, saved.replace(`"from":1979`, `"from":1986`))
  expect tab.is_visible("That isn’t a family that was saved from this page.")
  expect tab.is_visible("Mark your first home")
  open_file(tab, saved)
  expect tab.is_visible("Millbrook should host in 2027")
}

test "undoing the opening of a file doesn't lift someone from the family before" {
  tab = open_page()
  open_file(tab, json.encode(sample_family()).replace("Rosa", "Ada"))
  tab.click("Lift Ada away")
  expect tab.has_text(css(".report"), "Without Ada")
  tab.click("Undo")
  expect tab.count(css(".report")) == 0 and tab.is_visible("Millbrook should host in 2027")
}

test "some other JSON isn't taken for an empty family" {
  tab = open_page()
  open_file(tab, `{"name": "a package"}`)
  expect tab.is_visible("That isn’t a family that was saved from this page.")
  expect tab.is_visible("Millbrook should host in 2027")
}
