import test_tabs { css, role }
import ../families { family_of, oak_elm_and_fir, with_reunions }
import ../page_tests/helpers { column, go_to, lift, open_page, rows_of, show_family }
import ../rules/family { Reunion }

with test_tabs

test "the sample's balances run from June and Kit down to Felix" {
  listed = rows_of(open_page(), "Balances")
  expect listed.size == 11
  expect listed[..2].sorted()
    == ["June | 1,441 km | +524 km | 480 km", "Kit | 1,441 km | +524 km | 653 km"]
  expect listed.has("Tom | 0 km | 0 km | ") and listed.has("Nell | 0 km | −293 km | ")
  expect listed.has("Felix | 0 km | −918 km | 0 km")
}

test "the trip is to the year's reunion, and blank for someone who stayed away" {
  var family = oak_elm_and_fir()
  family.record_reunion(2027, Reunion { home: 2, stayed_away: Set.of([1]) })
  tab = open_page()
  show_family(tab, family)
  wanted: List<Text> = [
    "Al | 500 km | +150 km | 500 km",
    "Cy | 500 km | +150 km | 500 km",
    "Di | 400 km | +50 km | 400 km",
    "Bea | 0 km | 0 km | ",
    "Ed | 0 km | −350 km | 0 km",
  ]
  expect rows_of(tab, "Balances") == wanted
  lift(tab, "Di")
  expect rows_of(tab, "Balances") == wanted
}

test "with no reunion, the trip is to the recommended host, and a lifted person has none" {
  tab = open_page()
  show_family(tab, oak_elm_and_fir([(2024, "Oak")]))
  tab.click("Lift Di away")
  expect rows_of(tab, "Balances")[..3]
    == ["Ed | 500 km | +340 km | 500 km", "Di | 300 km | +140 km | ", "Al | 0 km | −160 km | 0 km"]
  go_to(tab, 2023)
  expect column(tab, 3) == List.filled(5, "0 km")
}
