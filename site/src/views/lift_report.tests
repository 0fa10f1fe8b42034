import test_tabs { css }
import ../families
import ../page_tests/helpers { carry, open_page, show_family }
import ../map/scene { Scene, setting_in }

with test_tabs

test "three homes at one address are named as a list, and host" {
  tab = open_page()
  show_family(tab, families.shared_address())
  expect tab.texts(css(".host h2")) == ["Ash, Cedar & Dell should host in 2027"]
  tab.click("Lift Christopher away")
  expect tab.texts(css(".report p"))[0].ends_with(". Ash, Cedar & Dell still host.")
}

// Far has as many people as the whole row. The row wins the tie, since it's in the west.
test "any number of homes at one address read well, on their sign, the card and the report" {
  (count, row, verb) = each(
    (1, "A", "hosts"),
    (2, "A & B", "host"),
    (3, "A, B & C", "host"),
    (4, "A, B, C & D", "host"),
  )
  homes: List<(Str, Int, Int, Str)> = [
    ("A", 200, 300, "Al"), ("B", 200, 300, "Bo"), ("C", 200, 300, "Cy"), ("D", 200, 300, "Di"),
  ]
  far = ["Ed", "Flo", "Gus", "Hal"][..count].join(" ")
  family = families.family_of(homes[..count] + [("Far", 800, 300, far[..])])
  expect Scene(setting_in(2027, family: family)).houses[0].sign?.lines.join(" ") == row

  tab = open_page()
  show_family(tab, family)
  expect tab.texts(css(".host h2")) == ["{row} should host in 2027"]
  tab.click("Lift Ed away")
  expect tab.texts(css(".report p"))[0].ends_with(". {row} still {verb}.")
  tab.click("Lift Al away")
  expect tab.texts(css(".report p"))[0].ends_with(". Far hosts instead of {row}.")
  tab.click("Put back")

  show_family(tab, families.family_of(homes[..count] + [("Far", 0, 300, far[..])]))
  expect tab.texts(css(".host p"))[0].ends_with(" It ties with {row}.")
  tab.click("Lift Ed away")
  expect tab.texts(css(".report p"))[0].ends_with(". {row} {verb} instead of Far.")
}

// README.md has this as its example.
test "without Mei, the report and the card both turn to Highfell" {
  tab = open_page()
  expect tab.texts(css(".host h2")) == ["Millbrook should host in 2027"]
  expect tab.texts(css(".host p"))[0].starts_with("3,151 km in all")
  tab.click("Lift Mei away")
  expect tab.texts(css(".report p")) == [
    "Without Mei, gold moves 85 km, silver moves 27 km and copper stays put. Highfell hosts instead of Millbrook.",
  ]
  expect tab.texts(css(".host h2, .host p")) == [
    "Highfell should host in 2027",
    "2,844 km in all, 144 km more than at the gold.",
    "Taking turns: Far Skerry, for Kit. 4,465 km in all, 1,621 km more.",
    "By car to Highfell: 5 cars, 2,370 km driven.",
  ]
}

test "a lift outlasts a drag that's called off, but not a change of name" {
  tab = open_page()
  tab.click("Lift Mei away")
  carry(tab, (100, 188), (250, 300))
  expect tab.texts(css(".report strong")) == ["Without Otto,"]
  tab.press("escape")
  tab.pointer_up()
  expect tab.texts(css(".report strong")) == ["Without Mei,"]
  expect tab.is_visible("Highfell should host in 2027") and tab.is_disabled("Undo")
  tab.click("Edit Mei")
  tab.type("Name", "May")
  tab.click("Save")
  expect tab.count(css(".report")) == 0 and tab.is_visible("Millbrook should host in 2027")
}
