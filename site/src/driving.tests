// The cars from end to end, in the owner's own cases.
import test_tabs { BrowserTab, css, role }
import ./families { oak_elm_and_fir }
import ./page_tests/helpers {
  add_person, book_note, cars_listed, cars_note, drag_and_drop, edit_from, go_to, lift, open_page,
  record, rows_of, show_family,
}
import ./rules/family { PersonId }
import ./rules/model { Model }

with test_tabs

fn expect_cars(tab: BrowserTab, on_card: Str, listed: Str) {
  expect cars_note(tab) == on_card
  expect cars_listed(tab) == listed
}

fn mark_away(tab: BrowserTab, names: [Str]) {
  edit_from(tab, "Reunions", "the reunion of 2026")
  for name in names { tab.click(name) }
  tab.click("Save")
}

fn open_at_firs_reunion() -> BrowserTab {
  tab = open_page()
  show_family(tab, oak_elm_and_fir([(2026, "Fir")]))
  go_to(tab, 2026)
  tab
}

fn expect_two_cars_to_oak(tab: BrowserTab) {
  expect tab.is_visible("Oak should host in 2027")
  expect_cars(tab, "By car to Oak: 2 cars, 800 km driven.", "Barn -, Elm 1, Fir 1, Oak 0")
}

fn expect_two_cars_to_fir(tab: BrowserTab) {
  expect_cars(tab, "By car to Fir: 2 cars, 900 km driven.", "Barn -, Elm 1, Fir 0, Oak 1")
}

test "the sample takes five cars now, three in 2022 and none in 1970" {
  tab = open_page()
  expect_cars(
    tab,
    "By car to Millbrook: 5 cars, 2,398 km driven.",
    "Applegarth 1, Far Skerry 1, Highfell 1, Lark Rise -, Millbrook 0, Port Ember 1, Saltby 1",
  )
  expect book_note(tab).starts_with("Taking turns: Port Ember, ")
  line = tab.bounding_box(css("#cars-note"))
  expect line.y + line.height <= tab.bounding_box(css(".host button")).y
  go_to(tab, 2022)
  expect_cars(
    tab,
    "By car to Millbrook: 3 cars, 1,234 km driven.",
    "Applegarth 1, Far Skerry -, Highfell 1, Lark Rise -, Millbrook 0, Port Ember 1, Saltby -",
  )
  go_to(tab, 1970)
  expect_cars(
    tab,
    "",
    "Applegarth 0, Far Skerry -, Highfell -, Lark Rise -, Millbrook -, Port Ember -, Saltby -",
  )
}

test "lifting Di frees her seat on the way to the recommended host" {
  tab = open_page()
  show_family(tab, oak_elm_and_fir())
  expect_two_cars_to_oak(tab)
  lift(tab, "Di")
  expect_cars(tab, "By car to Oak: 1 car, 500 km driven.", "Barn -, Elm -, Fir 1, Oak 0")
}

test "in a reunion's year the cars go there, and lifting Di changes none" {
  set_time_limit(120s)
  tab = open_page()
  show_family(tab, oak_elm_and_fir())
  record(tab, 2026, "Fir")
  go_to(tab, 2026)
  expect tab.is_visible("Oak should host in 2026")
  expect book_note(tab) == "Reunion at Fir: 5 came, 1,900 km in all."
  expect_two_cars_to_fir(tab)
  lift(tab, "Di")
  expect_two_cars_to_fir(tab)
  tab.click("Put back")
  go_to(tab, 2027)
  expect_two_cars_to_oak(tab)
}

test "Oak's sixth needs another car, unless he stays away" {
  set_time_limit(120s)
  tab = open_at_firs_reunion()
  for name in ["Flo", "Gus"] { add_person(tab, name, 2000, "Oak") }
  expect_two_cars_to_fir(tab)
  add_person(tab, "Hal", 2000, "Oak")
  expect_cars(tab, "By car to Fir: 3 cars, 1,400 km driven.", "Barn -, Elm 1, Fir 0, Oak 2")
  mark_away(tab, ["Hal"])
  expect_two_cars_to_fir(tab)
}

test "Di rides with Oak once she's dropped there, until that's undone" {
  set_time_limit(120s)
  tab = open_at_firs_reunion()
  go_to(tab, 2025)
  drag_and_drop(tab, (400, 138), (100, 78))
  go_to(tab, 2026)
  expect_cars(tab, "By car to Fir: 1 car, 500 km driven.", "Barn -, Elm -, Fir 0, Oak 1")
  tab.click("Undo")
  expect_two_cars_to_fir(tab)
}

test "every household drives to a reunion at the empty barn" {
  tab = open_at_firs_reunion()
  record(tab, 2028, "Barn")
  go_to(tab, 2028)
  expect_cars(tab, "By car to Barn: 3 cars, 1,200 km driven.", "Barn -, Elm 1, Fir 1, Oak 1")
}

test "no car is needed if only the reunion's own household comes" {
  tab = open_at_firs_reunion()
  mark_away(tab, ["Al", "Bea", "Cy", "Di"])
  expect_cars(tab, "", "Barn -, Elm -, Fir 0, Oak -")
}

fn expect_models_cars(tab: BrowserTab, plain: Model, year: Int, lifted: PersonId?) {
  go_to(tab, year)
  listed = rows_of(tab, "Homes").sorted().map(row => row.split_text(" | ")[3].to_int())
  expect listed == plain.cars_by_home(year, lifted)

  count = listed.sum(cars => cars else 0)
  km = model.rounded(plain.cars(year, lifted).sum(car => car.km))
  if count == 0 {
    expect cars_note(tab) == ""
  } else {
    expect cars_note(tab)
      .ends_with(": {count.with_noun("car", "cars")}, {km.with_commas()} km driven.")
  }
}

// No proof reaches from the vars to the rules, or from the rules to the views.
test "the list has a plain model's cars for made-up families, and they add up to the card's" {
  set_time_limit(240s)
  tab = open_page()
  for seed in 0..8 {
    plain = Model(u32(seed)).tripled()
    show_family(tab, plain.family())
    expect_models_cars(tab, plain, 2017, none)
    lifted = (plain.guests(2018, none).first() else continue).person
    go_to(tab, 2018)
    lift(tab, "Person {lifted}")
    expect_models_cars(tab, plain, 2018, PersonId.of(lifted))
    tab.click("Put back")
  }
}
