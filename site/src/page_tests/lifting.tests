// Lifting someone away, and the report of what that changes.
import json
import test_tabs { css }
import ../colors
import ../rules/sample { sample_family }
import ./helpers { carry, go_to, home_of, open_page, paint_at, set_kept_text }

with test_tabs

test "lifting someone shows how much they mattered, until they are put back" {
  tab = open_page()
  go_to(tab, 1980)
  tab.click("Lift Rosa away")
  expect tab.texts(css(".report p")) == [
    "Without Rosa, gold stays put, silver moves 95 km and copper moves 237 km. Applegarth still hosts.",
  ]
  expect tab.texts(css(".total b")) == ["0 km", "0 km", "0 km"]
  expect paint_at(tab, 480, 132) == ""
  tab.click("Put back")
  expect tab.count(css(".report")) == 0
  expect paint_at(tab, 480, 132) == colors.of_person(2)
}

test "a lift can change the host, and lasts through years that the person isn't in" {
  tab = open_page()
  tab.click("Lift Mei away")
  expect tab.has_text(css(".report p"), "Highfell hosts instead of Millbrook.")
  go_to(tab, 1980)
  expect tab.texts(css(".report p"))
    == ["Without Mei, nothing changes in 1980, when they aren’t present anyway."]
}

// README.md has this as its example.
test "without Mei, the report and the card both turn to Highfell" {
  tab = open_page()
  expect tab.texts(css(".host h2")) == ["Millbrook should host in 2027"]
  expect tab.texts(css(".host p"))[0].starts_with("3,151 km in all")
  tab.click("Lift Mei away")
  expect tab.texts(css(".report p")) == [
    "Without Mei, gold moves 85 km, silver moves 27 km and copper stays put. Highfell hosts instead of Millbrook.",
  ]
  expect tab.texts(css(".host h2, .host p")) == [
    "Highfell should host in 2027",
    "2,844 km in all, 144 km more than at the gold.",
    "Taking turns: Far Skerry, for Kit. 4,465 km in all, 1,621 km more.",
    "By car to Highfell: 5 cars, 2,370 km driven.",
  ]
}

test "a lift outlasts a drag that's called off, but not a change of name" {
  tab = open_page()
  tab.click("Lift Mei away")
  carry(tab, (100, 188), (250, 300))
  expect tab.texts(css(".report strong")) == ["Without Otto,"]
  tab.press("escape")
  tab.pointer_up()
  expect tab.texts(css(".report strong")) == ["Without Mei,"]
  expect tab.is_visible("Highfell should host in 2027") and tab.is_disabled("Undo")
  tab.click("Edit Mei")
  tab.type("Name", "May")
  tab.click("Save")
  expect tab.count(css(".report")) == 0 and tab.is_visible("Millbrook should host in 2027")
}

test "someone who is removed while lifted doesn't pass the balloon to the next newcomer" {
  tab = open_page()
  tab.click("Lift Wren away")
  tab.click("Edit Wren")
  tab.click("Remove")
  expect home_of(tab, "Wren", 2027) == "nobody"
  tab.click("Add a person")
  tab.type("Name", "Pip")
  tab.click("Save")
  expect home_of(tab, "Pip", 2027) == "Applegarth" and tab.count(css(".report")) == 0
}

type Way = by_undo | by_redo | by_another_tab | by_a_file

// The family changes in one name, which is Rosa's or someone else's.
test "however the family is swapped, nobody is lifted but the person who was" {
  set_time_limit(120s)
  (way, is_rosa_gone) = (each(Way.all), each(true, false))
  swapped = json.encode(sample_family()).replace(if is_rosa_gone { "Rosa" } else { "Kit" }, "Ada")
  tab = open_page()
  tab.add_file("swapped.json", "application/json", swapped.bytes)
  tab.add_file("sample.json", "application/json", json.encode(sample_family()).bytes)
  if way is :by_undo | :by_redo { tab.type(css("input[type=file]"), "swapped.json") }
  if way == :by_redo { tab.click("Undo") }
  if way == :by_undo {
    tab.type(css("input[type=file]"), "sample.json")
    tab.click("Replace")
  }

  tab.click("Lift Rosa away")
  match way {
    :by_undo => tab.click("Undo")
    :by_redo => tab.click("Redo")
    :by_another_tab => set_kept_text(tab, swapped)
    :by_a_file => tab.type(css("input[type=file]"), "swapped.json")
  }

  // Opening a file always puts them back.
  is_put_back = is_rosa_gone or way == :by_a_file
  expect tab.is_visible("Ada")
  expect tab.texts(css(".report strong")) == if is_put_back { [] } else { ["Without Rosa,"] }
}
