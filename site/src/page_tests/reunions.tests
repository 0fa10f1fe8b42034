// The book of reunions: its list, its line on the host card, and what a change to it leads to.
import test_tabs { BrowserTab, css, role }
import ../families { oak_elm_and_fir, three_reunions }
import ./helpers {
  add_person, balances_listed, blue_pennant, book_note, edit_from, go_to, oaks_three, open_file,
  open_page, paint_at, record, rows_of, set_kept_text, show_family,
}

with test_tabs

test "the sample's reunions are listed, even before their years and with someone lifted" {
  tab = open_page()
  wanted: List<Text> = [
    "2015 | Millbrook | 9 | 2,641 km",
    "2019 | Millbrook | 8 | 2,526 km",
    "2022 | Millbrook | 8 | 2,468 km",
  ]
  tab.click("Lift Kit away")
  expect rows_of(tab, "Reunions") == wanted
  go_to(tab, 2014)
  expect rows_of(tab, "Reunions") == wanted
}

test "reunions are listed by year, including one that nobody came to" {
  tab = open_page()
  show_family(tab, oak_elm_and_fir())
  expect rows_of(tab, "Reunions") == [] and tab.is_visible("No reunion has been recorded yet.")
  show_family(tab, oak_elm_and_fir([(2028, "Barn"), (1980, "Oak")]))
  expect rows_of(tab, "Reunions") == ["1980 | Oak | 0 | 0 km", "2028 | Barn | 5 | 2,000 km"]
}

test "a reunion is told even if nobody is there to meet" {
  tab = open_page()
  show_family(tab, oak_elm_and_fir([(1980, "Oak")]))
  expect book_note(tab) == ""
  go_to(tab, 1980)
  expect tab.is_visible("Nobody to meet in 1980") and tab.count(css(".host")) == 0
  expect book_note(tab) == "Reunion at Oak: 0 came, 0 km in all."
}

fn expect_three_reunions(tab: BrowserTab) {
  expect rows_of(tab, "Balances")[..3] == [
    "Di | 1,000 km | +300 km | 300 km",
    "Ed | 1,000 km | +300 km | 500 km",
    "Al | 500 km | −200 km | 0 km",
  ]
  expect balances_listed(tab).ends_with(oaks_three("−200 km"))
  expect book_note(tab) == "Taking turns: Elm, for Di. 1,300 km in all, 500 km more."

  go_to(tab, 2026)
  expect tab.is_visible("Oak should host in 2026")
  expect book_note(tab) == "Reunion at Fir: 5 came, 1,900 km in all."
  expect rows_of(tab, "Balances")[1..3]
    == ["Ed | 1,000 km | +300 km | 0 km", "Al | 500 km | −200 km | 500 km"]
  expect [paint_at(tab, 76, 50), paint_at(tab, 376, 450)].map(paint => paint == "#2f9e63")
    == [true, false]
  expect [paint_at(tab, 106, 80), paint_at(tab, 406, 480)].map(paint => paint == blue_pennant)
    == [false, true]
}

test "a reunion at Fir evens things out, and outlasts a reload and a trip through a file" {
  set_time_limit(120s)
  tab = open_page()
  show_family(tab, oak_elm_and_fir([(2024, "Oak"), (2025, "Oak")]))
  record(tab, 2026, "Fir")
  expect_three_reunions(tab)
  tab.reload()
  expect_three_reunions(tab)
  tab.click("Save to a file")
  set_kept_text(tab, none)
  expect tab.is_visible("Millbrook should host in 2026")
  open_file(tab, tab.downloads()[0].text())
  expect_three_reunions(tab)
}

test "Ed's mark goes when he does, doesn't pass to Flo, and comes back with him" {
  set_time_limit(120s)
  tab = open_page()
  show_family(tab, three_reunions())
  edit_from(tab, "Reunions", "the reunion of 2025")
  tab.click("Ed")
  tab.click("Save")
  expect rows_of(tab, "Reunions")[1] == "2025 | Oak | 4 | 300 km"
  with_mark = "Di +385 km, Ed −40 km, {oaks_three("−115 km")}"
  expect balances_listed(tab) == with_mark

  edit_from(tab, "People", "Ed")
  tab.click("Remove")
  add_person(tab, "Flo", 1990, "Fir")
  expect rows_of(tab, "Reunions")
    == ["2024 | Oak | 5 | 800 km", "2025 | Oak | 5 | 800 km", "2026 | Fir | 5 | 1,900 km"]
  expect balances_listed(tab) == "Di +300 km, Flo +300 km, {oaks_three("−200 km")}"
  for _ in 0..2 { tab.click("Undo") }
  expect balances_listed(tab) == with_mark
}

test "next year's reunion at the empty barn keeps both its year and the barn" {
  set_time_limit(120s)
  tab = open_page()
  show_family(tab, three_reunions())
  record(tab, 2028, "Barn")
  expect rows_of(tab, "Reunions")[3] == "2028 | Barn | 5 | 2,000 km"
  expect balances_listed(tab) == "Di +300 km, Ed +300 km, {oaks_three("−200 km")}"
  go_to(tab, 2028)
  expect balances_listed(tab) == "Di +400 km, Ed +200 km, {oaks_three("−200 km")}"

  record(tab, 2028, "Oak")
  expect tab.texts(css(".problem")) == ["There’s already a reunion in 2028."]
  tab.click("Cancel")
  edit_from(tab, "Reunions", "the reunion of 2026")
  tab.type("Held in", "2028")
  tab.click("Save")
  expect tab.texts(css(".problem")) == ["There’s already a reunion in 2028."]
  tab.click("Cancel")

  for (home, refusal) in [
    ("Barn", "The reunion of 2028 is here. Move or remove it first."),
    ("Oak", "The reunions of 2024 and 2025 are here. Move or remove them first."),
  ] {
    edit_from(tab, "Homes", home)
    tab.click("Remove")
    expect tab.texts(css(".problem")) == [refusal]
    tab.click("Cancel")
  }

  edit_from(tab, "Reunions", "the reunion of 2028")
  tab.click("Remove")
  edit_from(tab, "Homes", "Barn")
  tab.click("Remove")
  expect tab.count(role(:dialog)) == 0 and rows_of(tab, "Homes").size == 3
}

test "a reunion before anyone's time counts for nothing, but its home has to be on the map" {
  set_time_limit(120s)
  tab = open_page()
  show_family(tab, oak_elm_and_fir())
  record(tab, 1980, "Oak")
  expect tab.texts(css(".years small"))[0] == "1980"
  expect balances_listed(tab) == "{oaks_three("0 km")}, Di 0 km, Ed 0 km" and book_note(tab) == ""
  tab.click("Save to a file")
  open_file(tab, tab.downloads()[0].text().replace(`[1980,{"home":0`, `[1980,{"home":9`))
  expect tab.is_visible("That isn’t a family that was saved from this page.")
  expect rows_of(tab, "Reunions") == ["1980 | Oak | 0 | 0 km"]
}
