import test_tabs
import ../families { oak_elm_and_fir }
import ../page_tests/helpers { go_to, open_page, rows_of, show_family }

with test_tabs

test "the sample's reunions are listed, even before their years and with someone lifted" {
  tab = open_page()
  wanted: List<Text> = [
    "2015 | Millbrook | 9 | 2,641 km",
    "2019 | Millbrook | 8 | 2,526 km",
    "2022 | Millbrook | 8 | 2,468 km",
  ]
  tab.click("Lift Kit away")
  expect rows_of(tab, "Reunions") == wanted
  go_to(tab, 2014)
  expect rows_of(tab, "Reunions") == wanted
}

test "reunions are listed by year, including one that nobody came to" {
  tab = open_page()
  show_family(tab, oak_elm_and_fir())
  expect rows_of(tab, "Reunions") == [] and tab.is_visible("No reunion has been recorded yet.")
  show_family(tab, oak_elm_and_fir([(2028, "Barn"), (1980, "Oak")]))
  expect rows_of(tab, "Reunions") == ["1980 | Oak | 0 | 0 km", "2028 | Barn | 5 | 2,000 km"]
}
