// Fitting the page on a narrow screen.
import test_tabs { BrowserTab, css, role }
import ../families { family_of, fullest_book, with_reunions }
import ../rules/family { Family, Home }
import ../rules/person { Person }
import ./helpers {
  book_note, edit_from, open_page, open_phone, rows_of, set_kept_text, show_family,
}

with test_tabs

test "the page fits a phone" {
  tab = open_page()
  tab.resize(360, 740)
  tab.click("Lift Kit away")
  expect not tab.overflows_horizontally(css("html"))
  expect not tab.overflows_horizontally(css("#people"))
  tab.click("Edit Rosa")
  expect not tab.overflows_horizontally(role(:dialog))
}

fn is_within(tab: BrowserTab, target: Str, width: Int) -> Bool {
  tab.bounding_boxes(target).all(box => box.x >= 0.0 and box.x + box.width <= F64(width))
}

fn expect_no_slide(tab: BrowserTab, width: Int) {
  expect not tab.overflows_horizontally(css("html"))
  expect is_within(tab, css(".toolbar button", text: "New family"), width)
}

test "a narrow phone shows all of New family, and doesn't slide sideways" {
  width = each(320, 360, 375)
  tab = open_phone(width, 740)
  for title in ["Homes", "Reunions", "Balances", "People"] {
    tab.tap(role(:tab, title))
    expect_no_slide(tab, width)
  }

  tab.tap("New family")
  expect_no_slide(tab, width)
  expect is_within(tab, role(:menu), width)
  tab.press("escape")
  tab.tap("Edit Rosa")
  expect_no_slide(tab, width)
  expect is_within(tab, role(:dialog), width) and not tab.overflows_horizontally(role(:dialog))
}

// The broadest name there can be, with nowhere to break it.
fn broad(id: Int) -> Text { "{"W".repeat(22)}{id.zero_pad(2)}" }

// It has the longest figures too.
fn broadest_family() -> Family {
  var family = fullest_book()
  for id, home in copy family.homes { family.replace_home(id, Home { ..home, name: broad(id) }) }
  for id, relative in copy family.people {
    family.set_person(id, Person(broad(id), relative.stays[0], moves: relative.moves()))
  }

  family
}

// Nothing spills out, is cut off or has to be scrolled to, and no button has shrunk to make room.
fn expect_fit(tab: BrowserTab, width: Int) {
  boxes = "html, .sea, .report, .notice, section, #news, .pot, aside [id]:has(table), dialog"
  for box in boxes.split_text(", ") {
    if tab.count(css(box)) > 0 {
      expect (box, tab.overflows_horizontally(css(box))) == (box, false)
    }
  }

  expect is_within(tab, css("button, input:not([type=file]), select, dialog, [role=menu]"), width)
  for (buttons, least) in [
    (".toolbar button:not([role=menuitem]), footer button", 44.0),
    ("button:not(th *)", 36.0),
  ] {
    expect tab.bounding_boxes(css(buttons)).filter(box => min(box.width, box.height) < least) == []
  }
}

// The widths are the narrowest, and those where the styles change.
test "every table, form and message fits a touch screen, with the broadest names and figures" {
  set_time_limit(300s)
  width = each(320, 360, 480, 768)
  tab = open_phone(width, 740)
  set_kept_text(tab, "\{broken")
  show_family(tab, broadest_family())
  tab.tap("Lift {broad(0)} away")
  expect tab.count(css(".notice, .report")) == 2
  for title in ["Homes", "Reunions", "Balances", "People"] {
    tab.tap(role(:tab, title))
    expect_fit(tab, width)
  }

  for (table, what, field, slip) in [
    ("People", broad(0), "Year of move 1", "19"),
    ("Homes", broad(0), "Name", broad(1)),
    ("Reunions", "the reunion of 1850", "Held in", "19"),
  ] {
    edit_from(tab, table, what)
    tab.type(field, slip)
    tab.tap("Save")
    expect_fit(tab, width)
    tab.tap("Cancel")
  }

  for button in ["Help", "Close", "New family", "Start my own", "Replace"] {
    tab.tap(button)
    expect_fit(tab, width)
  }
}

test "on a phone, a move's home has a row of its own, under the year and any note on that" {
  tab = open_phone(360, 740)
  tab.tap("Edit Rosa")
  tab.type("Year of move 1", "19")
  tab.tap("Save")
  (year, note) = (tab.bounding_box("Year of move 1"), tab.bounding_box(css("#slip")))
  home = tab.bounding_box("Home of move 1")
  expect year.y + year.height <= note.y and note.y + note.height <= home.y
  expect home.x < year.x and home.x + home.width >= year.x + year.width
}

test "the fullest book fits a phone, and the keyboard reaches its last reunion" {
  set_time_limit(300s)
  tab = open_page()
  tab.resize(360, 740)
  show_family(tab, fullest_book())
  expect book_note(tab).starts_with("Taking turns: ")
  for (title, table) in [
    ("Homes", "#homes"), ("Balances", "#balances"), ("Reunions", "#reunions"),
  ] {
    tab.click(role(:tab, title))
    expect not tab.overflows_horizontally(css("html"))
    expect not tab.overflows_horizontally(css(table))
  }

  // The table only draws the rows that are in view.
  tab.focus("Edit the reunion of 1850")
  for _ in 1..250 { tab.press("tab") }
  expect tab.is_focused("Edit the reunion of 2100")
  tab.click("Edit the reunion of 2100")
  expect not tab.overflows_horizontally(role(:dialog))
  tab.click("Remove")
  expect tab.count(css(".timeline .reunion")) == 249
}

test "on a phone, each of the sample's homes takes one line beside its cars" {
  tab = open_page()
  tab.resize(360, 740)
  tab.click("Homes")
  heights = tab.bounding_boxes(css("#homes .name")).map(name => name.height)
  expect heights == List.filled(7, tab.bounding_box(css("#homes .name", text: "Saltby")).height)
  expect not tab.overflows_horizontally(css("#homes"))
}

test "on a phone, Christopher takes one line beside figures in the thousands" {
  tab = open_page()
  tab.resize(360, 740)
  family = family_of([("West", 0, 0, "Al Bo"), ("East", 1000, 600, "Christopher")])
  show_family(tab, with_reunions(family, [(2025, "West"), (2026, "West")]))
  expect rows_of(tab, "Balances")[0] == "Christopher | 2,332 km | +1,555 km | 1,166 km"
  heights = tab.bounding_boxes(css("#balances .name")).map(name => name.height)
  expect heights == List.filled(3, heights[2])
}
