import test_tabs { css }
import ../cases
import ../helpers { open_page, show_family }
import ../map/scene { Scene, setting_in }

with test_tabs

test "three homes at one address are named as a list, and host" {
  tab = open_page()
  show_family(tab, cases.shared_address())
  expect tab.texts(css(".host h2")) == ["Ash, Cedar & Dell should host in 2027"]
  tab.click("Lift Christopher away")
  expect tab.texts(css(".report p"))[0].ends_with(". Ash, Cedar & Dell still host.")
}

// Far has as many people as the whole row. The row wins the tie, since it's in the west.
test "any number of homes at one address read well, on their sign, the card and the report" {
  (count, row, verb) = each(
    (1, "A", "hosts"),
    (2, "A & B", "host"),
    (3, "A, B & C", "host"),
    (4, "A, B, C & D", "host"),
  )
  homes: List<(Str, Int, Int, Str)> = [
    ("A", 200, 300, "Al"), ("B", 200, 300, "Bo"), ("C", 200, 300, "Cy"), ("D", 200, 300, "Di"),
  ]
  far = ["Ed", "Flo", "Gus", "Hal"][..count].join(" ")
  family = cases.family_of(homes[..count] + [("Far", 800, 300, far[..])])
  expect Scene(setting_in(2027, family: family)).houses[0].sign?.lines.join(" ") == row

  tab = open_page()
  show_family(tab, family)
  expect tab.texts(css(".host h2")) == ["{row} should host in 2027"]
  tab.click("Lift Ed away")
  expect tab.texts(css(".report p"))[0].ends_with(". {row} still {verb}.")
  tab.click("Lift Al away")
  expect tab.texts(css(".report p"))[0].ends_with(". Far hosts instead of {row}.")
  tab.click("Put back")

  show_family(tab, cases.family_of(homes[..count] + [("Far", 0, 300, far[..])]))
  expect tab.texts(css(".host p"))[0].ends_with(" It ties with {row}.")
  tab.click("Lift Ed away")
  expect tab.texts(css(".report p"))[0].ends_with(". {row} {verb} instead of Far.")
}
