// The book of reunions from end to end, in the owner's own cases.
import test_tabs { BrowserTab, css, role }
import ./families { family_of, oak_elm_and_fir, with_reunions }
import ./page_tests/helpers {
  add_person, blue_pennant, book_note, drag_and_drop, edit_from, go_to, lift, open_file, open_page,
  paint_at, record, rows_of, set_kept_text, show_family,
}
import ./rules/family { PersonId }
import ./rules/model { Model }
import ./words

with test_tabs

// The page wrote this before it had reunions.
const old_file = """
  \{"homes":[[0,\{"name":"Oak","spot":\{"x":100000,"y":100000}}],
  [1,\{"name":"Elm","spot":\{"x":400000,"y":100000}}],
  [2,\{"name":"Fir","spot":\{"x":400000,"y":500000}}],
  [3,\{"name":"Barn","spot":\{"x":100000,"y":500000}}]],
  "people":[[0,\{"name":"Al","arrival":"born","stays":[\{"from":1990,"home":0}]}],
  [1,\{"name":"Bea","arrival":"born","stays":[\{"from":1990,"home":0}]}],
  [2,\{"name":"Cy","arrival":"born","stays":[\{"from":1990,"home":0}]}],
  [3,\{"name":"Di","arrival":"born","stays":[\{"from":1990,"home":1}]}],
  [4,\{"name":"Ed","arrival":"born","stays":[\{"from":1990,"home":2}]}]]}
  """

// From the highest down, as in "Ed +340 km, Di +140 km".
fn balances(tab: BrowserTab) -> Text {
  rows = rows_of(tab, "Balances").map(row => row.split_text(" | "))
  rows.map(cells => "{cells[0]} {cells[2]}").join(", ")
}

fn oaks_three(balance: Str) -> Text { "Al {balance}, Bea {balance}, Cy {balance}" }

fn open_with_three_reunions() -> BrowserTab {
  tab = open_page()
  show_family(tab, oak_elm_and_fir([(2024, "Oak"), (2025, "Oak"), (2026, "Fir")]))
  tab
}

test "an old file opens with no reunions, and two at Oak make it Ed's turn while he's present" {
  set_time_limit(120s)
  tab = open_page()
  open_file(tab, old_file)
  expect rows_of(tab, "Reunions") == [] and book_note(tab) == ""
  for year in [2024, 2025] { record(tab, year, "Oak") }
  go_to(tab, 2024)
  expect balances(tab).starts_with("Ed +340 km")
  go_to(tab, 2026)
  expect balances(tab) == "Ed +680 km, Di +280 km, {oaks_three("−320 km")}"
  expect tab.is_visible("Oak should host in 2026")
  expect tab.texts(css(".host p"))[0].starts_with("800 km in all")
  eds_turn = "Taking turns: Fir, for Ed. 1,900 km in all, 1,100 km more."
  expect book_note(tab) == eds_turn

  edit_from(tab, "People", "Ed")
  tab.type("Last year present", "2025")
  tab.click("Save")
  expect rows_of(tab, "Balances")[0] == "Ed | 1,000 km | +680 km | "
  expect book_note(tab) == "Taking turns: Elm, for Di. 900 km in all, 600 km more."
  tab.click("Undo")
  expect book_note(tab) == eds_turn
}

fn expect_three_reunions(tab: BrowserTab) {
  expect rows_of(tab, "Balances")[..3] == [
    "Di | 1,000 km | +300 km | 300 km",
    "Ed | 1,000 km | +300 km | 500 km",
    "Al | 500 km | −200 km | 0 km",
  ]
  expect balances(tab).ends_with(oaks_three("−200 km"))
  expect book_note(tab) == "Taking turns: Elm, for Di. 1,300 km in all, 500 km more."

  go_to(tab, 2026)
  expect tab.is_visible("Oak should host in 2026")
  expect book_note(tab) == "Reunion at Fir: 5 came, 1,900 km in all."
  expect rows_of(tab, "Balances")[1..3]
    == ["Ed | 1,000 km | +300 km | 0 km", "Al | 500 km | −200 km | 500 km"]
  expect [paint_at(tab, 76, 50), paint_at(tab, 376, 450)].map(paint => paint == "#2f9e63")
    == [true, false]
  expect [paint_at(tab, 106, 80), paint_at(tab, 406, 480)].map(paint => paint == blue_pennant)
    == [false, true]
}

test "a reunion at Fir evens things out, and outlasts a reload and a trip through a file" {
  set_time_limit(120s)
  tab = open_page()
  show_family(tab, oak_elm_and_fir([(2024, "Oak"), (2025, "Oak")]))
  record(tab, 2026, "Fir")
  expect_three_reunions(tab)
  tab.reload()
  expect_three_reunions(tab)
  tab.click("Save to a file")
  set_kept_text(tab, none)
  expect tab.is_visible("Millbrook should host in 2026")
  open_file(tab, tab.downloads()[0].text())
  expect_three_reunions(tab)
}

test "lifting Di passes the turn on and changes no balance, but moving her does" {
  set_time_limit(120s)
  tab = open_with_three_reunions()
  tab.click("Lift Di away")
  expect book_note(tab) == "Taking turns: Fir, for Ed. 1,500 km in all, 1,000 km more."
  expect balances(tab) == "Di +300 km, Ed +300 km, {oaks_three("−200 km")}"
  tab.click("Put back")
  go_to(tab, 2025)
  drag_and_drop(tab, (400, 138), (400, 478))
  go_to(tab, 2027)
  expect balances(tab) == "Ed +340 km, Di +140 km, {oaks_three("−160 km")}"
}

test "Ed's mark goes when he does, doesn't pass to Flo, and comes back with him" {
  set_time_limit(120s)
  tab = open_with_three_reunions()
  edit_from(tab, "Reunions", "the reunion of 2025")
  tab.click("Ed")
  tab.click("Save")
  expect rows_of(tab, "Reunions")[1] == "2025 | Oak | 4 | 300 km"
  with_mark = "Di +385 km, Ed −40 km, {oaks_three("−115 km")}"
  expect balances(tab) == with_mark

  edit_from(tab, "People", "Ed")
  tab.click("Remove")
  add_person(tab, "Flo", 1990, "Fir")
  expect rows_of(tab, "Reunions")
    == ["2024 | Oak | 5 | 800 km", "2025 | Oak | 5 | 800 km", "2026 | Fir | 5 | 1,900 km"]
  expect balances(tab) == "Di +300 km, Flo +300 km, {oaks_three("−200 km")}"
  for _ in 0..2 { tab.click("Undo") }
  expect balances(tab) == with_mark
}

test "next year's reunion at the empty barn keeps both its year and the barn" {
  set_time_limit(120s)
  tab = open_with_three_reunions()
  record(tab, 2028, "Barn")
  expect rows_of(tab, "Reunions")[3] == "2028 | Barn | 5 | 2,000 km"
  expect balances(tab) == "Di +300 km, Ed +300 km, {oaks_three("−200 km")}"
  go_to(tab, 2028)
  expect balances(tab) == "Di +400 km, Ed +200 km, {oaks_three("−200 km")}"

  record(tab, 2028, "Oak")
  expect tab.texts(css(".problem")) == ["There’s already a reunion in 2028."]
  tab.click("Cancel")
  edit_from(tab, "Reunions", "the reunion of 2026")
  tab.type("Held in", "2028")
  tab.click("Save")
  expect tab.texts(css(".problem")) == ["There’s already a reunion in 2028."]
  tab.click("Cancel")

  for (home, refusal) in [
    ("Barn", "The reunion of 2028 is here. Move or remove it first."),
    ("Oak", "The reunions of 2024 and 2025 are here. Move or remove them first."),
  ] {
    edit_from(tab, "Homes", home)
    tab.click("Remove")
    expect tab.texts(css(".problem")) == [refusal]
    tab.click("Cancel")
  }

  edit_from(tab, "Reunions", "the reunion of 2028")
  tab.click("Remove")
  edit_from(tab, "Homes", "Barn")
  tab.click("Remove")
  expect tab.count(role(:dialog)) == 0 and rows_of(tab, "Homes").size == 3
}

test "two homes at one address take their turn together" {
  family = family_of([
    ("Oak", 100, 100, "Al Bea"),
    ("Ash", 100, 100, "Cy"),
    ("Elm", 400, 100, "Di"),
    ("Fir", 400, 500, "Ed"),
  ])
  tab = open_page()
  show_family(tab, with_reunions(family, [(2026, "Fir")]))
  expect balances(tab) == "{oaks_three("+120 km")}, Di +20 km, Ed −380 km"
  expect book_note(tab) == "Taking turns: Oak & Ash, for Al, Bea and Cy. 800 km in all."
}

test "a reunion before anyone's time counts for nothing, but its home has to be on the map" {
  set_time_limit(120s)
  tab = open_page()
  show_family(tab, oak_elm_and_fir())
  record(tab, 1980, "Oak")
  expect tab.texts(css(".years small"))[0] == "1980"
  expect balances(tab) == "{oaks_three("0 km")}, Di 0 km, Ed 0 km" and book_note(tab) == ""
  tab.click("Save to a file")
  open_file(tab, tab.downloads()[0].text().replace(`[1980,{"home":0`, `[1980,{"home":9`))
  expect tab.is_visible("That isn’t a family that was saved from this page.")
  expect rows_of(tab, "Reunions") == ["1980 | Oak | 0 | 0 km"]
}

fn shown(km: F64) -> Text { "{model.rounded(km.abs()).with_commas()} km" }

fn expect_book(tab: BrowserTab, plain: Model, year: Int, lifted: PersonId?) {
  accounts = List.filled_by(plain.lives.size, person => plain.account(person, year))
  rounded = accounts.map(account => model.rounded(account.1))
  (party, guests) = (plain.party_in(year), plain.guests(year, lifted))
  (travelers, venue) = (plain.travelers(year, lifted), plain.destination(year, lifted))

  var wanted = List<Text>()
  for person, (traveled, balance) in accounts {
    sign = if rounded[person] > 0 { "+" } else if rounded[person] < 0 { "−" } else { "" }
    from = travelers.first_where(guest => guest.person == person)?.address
    trip = if (from, venue) is (some(a), some(b)) { shown(model.km_between(a, b)) } else { "" }
    wanted.push("Person {person} | {shown(traveled)} | {sign}{shown(balance)} | {trip}")
  }

  expect rows_of(tab, "Balances").sorted() == wanted.sorted()
  turn = model.turn_among(guests, rounded).map(guest => "Person {guest.person}")
  if party is some(held) {
    expect book_note(tab).starts_with("Reunion at Home {held.home}: {travelers.size} came, ")
  } else if turn.is_empty() {
    expect book_note(tab) == ""
  } else {
    expect book_note(tab).contains(", for {words.listed(turn)}. ")
  }
}

// No proof reaches from the vars to the rules, or from the rules to the views.
test "the page gives a plain model's balances, trips and turns for made-up families" {
  set_time_limit(180s)
  tab = open_page()
  for seed in 0..8 {
    plain = Model(u32(seed))
    show_family(tab, plain.family())
    go_to(tab, 2017)
    expect_book(tab, plain, 2017, none)
    lifted = (plain.guests(2018, none).last() else continue).person
    go_to(tab, 2018)
    lift(tab, "Person {lifted}")
    expect_book(tab, plain, 2018, PersonId.of(lifted))
    tab.click("Put back")
  }
}
