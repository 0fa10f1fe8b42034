// The page on narrow touch screens.
import test_tabs { BrowserTab, css, role }
import ./helpers { open_phone }

with test_tabs

fn is_within(tab: BrowserTab, target: Str, width: Int) -> Bool {
  tab.bounding_boxes(target).all(box => box.x >= 0.0 and box.x + box.width <= F64(width))
}

fn expect_no_slide(tab: BrowserTab, width: Int) {
  expect not tab.overflows_horizontally(css("html"))
  expect is_within(tab, css(".toolbar button", text: "New family"), width)
}

test "a narrow phone shows all of New family, and doesn't slide sideways" {
  width = each(320, 360, 375)
  tab = open_phone(width, 740)
  for title in ["Homes", "Reunions", "Balances", "People"] {
    tab.tap(role(:tab, title))
    expect_no_slide(tab, width)
  }

  tab.tap("New family")
  expect_no_slide(tab, width)
  expect is_within(tab, role(:menu), width)
  tab.press("escape")
  tab.tap("Edit Rosa")
  expect_no_slide(tab, width)
  expect is_within(tab, role(:dialog), width) and not tab.overflows_horizontally(role(:dialog))
}
