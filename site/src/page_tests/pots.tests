// The three pots' cards.
import test_tabs { css }
import ./helpers { go_to, open_page }

with test_tabs

// In 1980 four people live at Applegarth, and Rosa is 473.8 km away at Highfell.
test "the cards give each pot's place, total and longest trip" {
  tab = open_page()
  go_to(tab, 1980)
  expect tab.texts(css(".where"))
    == ["at Applegarth", "95 km north-east of Applegarth", "237 km north-east of Applegarth"]
  expect tab.texts(css(".total b")) == ["474 km", "758 km", "1,185 km"]
  expect tab.texts(css(".longest b")) == ["474 km", "379 km", "237 km"]
}

test "a card names who pulls its pot, and choosing it follows that pot" {
  tab = open_page()
  go_to(tab, 1990)
  expect tab.attribute(css(".pot-copper .pulls"), "aria-label") == "Pulled by Felix and June"
  tab.click(css(".pot-copper"))
  expect tab.count(css(".pot-copper[aria-pressed=true]")) == 1
  expect tab.is_visible("Only those who live farthest away pull at all.")
}

test "each person's share of a bar is their pull" {
  tab = open_page()
  go_to(tab, 1980)
  shares = tab.bounding_boxes(css(".pot-silver .pulls span"))
  expect shares.map(share => (share.width / shares[0].width).round_to(1))
    == [1.0, 1.0, 4.0, 1.0, 1.0]
}
