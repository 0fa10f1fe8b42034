// Two tabs that have the same family open.
import test_tabs { BrowserTab, css }
import ./helpers { answer_to, column, open_page }

with test_tabs

test "another tab's change shows here, and can't be undone or saved over" {
  set_time_limit(120s)
  (first, second) = (open_page(), open_page())
  for (tab, from, to) in [(first, "Saltby", "Saltney"), (second, "Highfell", "Lowfell")] {
    tab.click("Homes")
    tab.click("Edit {from}")
    tab.type("Name", to)
    tab.click("Save")
  }

  expect column(first, 1)[..4] == ["Millbrook", "Lowfell", "Applegarth", "Saltney"]
  expect first.is_disabled("Undo")

  for tab in [first, second] { tab.click("Edit Lowfell") }
  second.type("Name", "Midfell")
  second.click("Save")
  expect first.is_disabled("Save") and first.has_text(css(".problem"), "changed in another tab")
}

test "a form can't save over a person who was removed in another tab" {
  set_time_limit(120s)
  (first, second) = (open_page(), open_page())
  for tab in [first, second] { tab.click("Edit Wren") }
  second.click("Remove")
  expect first.is_disabled("Save") and first.is_disabled("Remove")
}

test "a mark that isn't saved yet can't pass to someone whom another tab adds" {
  set_time_limit(120s)
  (first, second) = (open_page(), open_page())
  first.click("Record a reunion")
  first.click("Kit")
  expect not first.is_disabled("Save")
  second.click("Edit Kit")
  second.click("Remove")
  second.click("Add a person")
  second.type("Name", "Flo")
  second.click("Save")
  expect first.is_disabled("Save") and first.has_text(css(".problem"), "changed in another tab")
}

fn rename_kit(tab: BrowserTab) {
  tab.click("Edit Kit")
  expect answer_to(tab, "Name", "Kat") == "saved"
}

test "a person's form still saves after another tab has changed someone else" {
  set_time_limit(120s)
  (first, second) = (open_page(), open_page())
  first.click("Edit Rosa")
  rename_kit(second)
  expect answer_to(first, "Name", "Rose") == "saved"
  expect ["Rose", "Kat"].all(name => column(first, 1).has(name) and column(second, 1).has(name))
}

test "a reunion's form doesn't save after any change in another tab" {
  set_time_limit(120s)
  (first, second) = (open_page(), open_page())
  first.click("Record a reunion")
  rename_kit(second)
  expect first.is_disabled("Save")
  expect first.texts(css(".problem"))
    == ["This was just changed in another tab. Cancel, and open it again."]
}
