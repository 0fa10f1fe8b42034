// Each person's balance, and whose turn it is to stay home.
import test_tabs { css }
import ../families { family_of, oak_elm_and_fir, three_reunions, with_reunions }
import ../rules/family { Reunion }
import ./helpers {
  balances_listed, book_note, column, drag_and_drop, edit_from, go_to, lift, oaks_three, open_file,
  open_page, record, rows_of, show_family,
}

with test_tabs

test "the sample's balances run from June and Kit down to Felix" {
  listed = rows_of(open_page(), "Balances")
  expect listed.size == 11
  expect listed[..2].sorted()
    == ["June | 1,441 km | +524 km | 480 km", "Kit | 1,441 km | +524 km | 653 km"]
  expect listed.has("Tom | 0 km | 0 km | ") and listed.has("Nell | 0 km | −293 km | ")
  expect listed.has("Felix | 0 km | −918 km | 0 km")
}

test "the trip is to the year's reunion, and blank for someone who stayed away" {
  var family = oak_elm_and_fir()
  family.record_reunion(2027, Reunion { home: 2, stayed_away: Set.of([1]) })
  tab = open_page()
  show_family(tab, family)
  wanted: List<Text> = [
    "Al | 500 km | +150 km | 500 km",
    "Cy | 500 km | +150 km | 500 km",
    "Di | 400 km | +50 km | 400 km",
    "Bea | 0 km | 0 km | ",
    "Ed | 0 km | −350 km | 0 km",
  ]
  expect rows_of(tab, "Balances") == wanted
  lift(tab, "Di")
  expect rows_of(tab, "Balances") == wanted
}

test "with no reunion, the trip is to the recommended host, and a lifted person has none" {
  tab = open_page()
  show_family(tab, oak_elm_and_fir([(2024, "Oak")]))
  tab.click("Lift Di away")
  expect rows_of(tab, "Balances")[..3]
    == ["Ed | 500 km | +340 km | 500 km", "Di | 300 km | +140 km | ", "Al | 0 km | −160 km | 0 km"]
  go_to(tab, 2023)
  expect column(tab, 3) == List.filled(5, "0 km")
}

test "in the sample it's June's turn, but not before the first reunion or in the year of one" {
  tab = open_page()
  expect book_note(tab) == "Taking turns: Port Ember, for June. 4,999 km in all, 1,848 km more."
  go_to(tab, 2022)
  expect book_note(tab) == "Reunion at Millbrook: 8 came, 2,468 km in all."
  tab.click("Lift June away")
  expect book_note(tab) == "Reunion at Millbrook: 8 came, 2,468 km in all."
  go_to(tab, 2014)
  expect book_note(tab) == ""
}

test "a turn names every lived-in home at its address, and leaves out an excess of 0" {
  family = family_of([
    ("Oak", 100, 100, "Al Bea"),
    ("Ash", 100, 100, "Cy"),
    ("Shed", 100, 100, ""),
    ("Elm", 400, 100, "Di"),
    ("Fir", 400, 500, "Ed"),
  ])
  tab = open_page()
  show_family(tab, with_reunions(family, [(2026, "Fir"), (2020, "Ash")]))
  go_to(tab, 2020)
  expect book_note(tab) == "Reunion at Ash: 5 came, 800 km in all."

  var cy_away = with_reunions(family, [])
  cy_away.record_reunion(2026, Reunion { home: 4, stayed_away: Set.of([2]) })
  show_family(tab, cy_away)
  go_to(tab, 2027)
  expect book_note(tab) == "Taking turns: Oak & Ash, for Al and Bea. 800 km in all."
}

// Al is at +249.85 km and Bo at +250.45 km, and Al is nearer to Cy and Di.
test "balances that show alike tie" {
  tab = open_page()
  family = family_of([("A", 500, 0, "Al"), ("B", 301, 400, "Bo"), ("C", 0, 0, "Cy Di")])
  show_family(tab, with_reunions(family, [(2026, "C")]))
  expect book_note(tab).starts_with("Taking turns: A, for Al.")
}

// The page wrote this before it had reunions.
const old_file = """
  \{"homes":[[0,\{"name":"Oak","spot":\{"x":100000,"y":100000}}],
  [1,\{"name":"Elm","spot":\{"x":400000,"y":100000}}],
  [2,\{"name":"Fir","spot":\{"x":400000,"y":500000}}],
  [3,\{"name":"Barn","spot":\{"x":100000,"y":500000}}]],
  "people":[[0,\{"name":"Al","arrival":"born","stays":[\{"from":1990,"home":0}]}],
  [1,\{"name":"Bea","arrival":"born","stays":[\{"from":1990,"home":0}]}],
  [2,\{"name":"Cy","arrival":"born","stays":[\{"from":1990,"home":0}]}],
  [3,\{"name":"Di","arrival":"born","stays":[\{"from":1990,"home":1}]}],
  [4,\{"name":"Ed","arrival":"born","stays":[\{"from":1990,"home":2}]}]]}
  """

test "an old file opens with no reunions, and two at Oak make it Ed's turn while he's present" {
  set_time_limit(120s)
  tab = open_page()
  open_file(tab, old_file)
  expect rows_of(tab, "Reunions") == [] and book_note(tab) == ""
  for year in [2024, 2025] { record(tab, year, "Oak") }
  go_to(tab, 2024)
  expect balances_listed(tab).starts_with("Ed +340 km")
  go_to(tab, 2026)
  expect balances_listed(tab) == "Ed +680 km, Di +280 km, {oaks_three("−320 km")}"
  expect tab.is_visible("Oak should host in 2026")
  expect tab.texts(css(".host p"))[0].starts_with("800 km in all")
  eds_turn = "Taking turns: Fir, for Ed. 1,900 km in all, 1,100 km more."
  expect book_note(tab) == eds_turn

  edit_from(tab, "People", "Ed")
  tab.type("Last year present", "2025")
  tab.click("Save")
  expect rows_of(tab, "Balances")[0] == "Ed | 1,000 km | +680 km | "
  expect book_note(tab) == "Taking turns: Elm, for Di. 900 km in all, 600 km more."
  tab.click("Undo")
  expect book_note(tab) == eds_turn
}

test "lifting Di passes the turn on and changes no balance, but moving her does" {
  set_time_limit(120s)
  tab = open_page()
  show_family(tab, three_reunions())
  tab.click("Lift Di away")
  expect book_note(tab) == "Taking turns: Fir, for Ed. 1,500 km in all, 1,000 km more."
  expect balances_listed(tab) == "Di +300 km, Ed +300 km, {oaks_three("−200 km")}"
  tab.click("Put back")
  go_to(tab, 2025)
  drag_and_drop(tab, (400, 138), (400, 478))
  go_to(tab, 2027)
  expect balances_listed(tab) == "Ed +340 km, Di +140 km, {oaks_three("−160 km")}"
}

test "two homes at one address take their turn together" {
  family = family_of([
    ("Oak", 100, 100, "Al Bea"),
    ("Ash", 100, 100, "Cy"),
    ("Elm", 400, 100, "Di"),
    ("Fir", 400, 500, "Ed"),
  ])
  tab = open_page()
  show_family(tab, with_reunions(family, [(2026, "Fir")]))
  expect balances_listed(tab) == "{oaks_three("+120 km")}, Di +20 km, Ed −380 km"
  expect book_note(tab) == "Taking turns: Oak & Ash, for Al, Bea and Cy. 800 km in all."
}

test "the list is sorted by the size of its figures, and not by their text" {
  tab = open_page()
  show_family(tab, three_reunions())
  tab.click("Balances")
  for title in ["Traveled", "Balance", "Trip"] {
    tab.click(title)
    expect column(tab, 1) == ["Al", "Bea", "Cy", "Di", "Ed"]
  }
}
