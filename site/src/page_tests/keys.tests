// The keyboard's shortcuts, and Help.
import test_tabs { css, role }
import ./helpers { open_page }

with test_tabs

test "the keys step through the years, choose a pot and put someone back" {
  tab = open_page()
  for key in ["k", "k", "j", "j", "j", "2"] { tab.press(key) }
  expect tab.value("Year") == "2025" and tab.count(css(".pot-silver[aria-pressed=true]")) == 1
  tab.click("Lift Kit away")
  tab.focus("Year")
  tab.press("escape")
  expect tab.count(css(".report")) == 0
  tab.press("?")
  expect tab.is_visible("Three ways to be fair")
  tab.press("j")
  tab.click("Close")
  expect tab.value("Year") == "2025" and tab.count(role(:dialog)) == 0
}

test "Help explains balances, cars and dragging by finger" {
  tab = open_page()
  tab.click("Help")
  expect tab.has_text(role(:dialog), "A balance is someone’s trips less their shares")
  expect tab.has_text(role(:dialog), "in as few five-seat cars as will hold those who come")
  expect tab.has_text(role(:dialog), "rest on a house or a person for half a second")
}
