// The cars, on the host card and in the list of homes.
import test_tabs { BrowserTab, css }
import ../families { family_of, oak_elm_and_fir, shared_address, with_reunions }
import ./helpers {
  add_person, book_note, cars_listed, cars_note, drag_and_drop, edit_from, go_to, lift, open_page,
  record, show_family,
}

with test_tabs

fn expect_cars(tab: BrowserTab, on_card: Str, listed: Str) {
  expect cars_note(tab) == on_card
  expect cars_listed(tab) == listed
}

fn mark_away(tab: BrowserTab, names: [Str]) {
  edit_from(tab, "Reunions", "the reunion of 2026")
  for name in names { tab.click(name) }
  tab.click("Save")
}

fn open_at_firs_reunion() -> BrowserTab {
  tab = open_page()
  show_family(tab, oak_elm_and_fir([(2026, "Fir")]))
  go_to(tab, 2026)
  tab
}

fn expect_two_cars_to_oak(tab: BrowserTab) {
  expect tab.is_visible("Oak should host in 2027")
  expect_cars(tab, "By car to Oak: 2 cars, 800 km driven.", "Barn -, Elm 1, Fir 1, Oak 0")
}

fn expect_two_cars_to_fir(tab: BrowserTab) {
  expect_cars(tab, "By car to Fir: 2 cars, 900 km driven.", "Barn -, Elm 1, Fir 0, Oak 1")
}

test "the sample takes five cars now, three in 2022 and none in 1970" {
  tab = open_page()
  expect_cars(
    tab,
    "By car to Millbrook: 5 cars, 2,398 km driven.",
    "Applegarth 1, Far Skerry 1, Highfell 1, Lark Rise -, Millbrook 0, Port Ember 1, Saltby 1",
  )
  expect book_note(tab).starts_with("Taking turns: Port Ember, ")
  line = tab.bounding_box(css("#cars-note"))
  expect line.y + line.height <= tab.bounding_box(css(".host button")).y
  go_to(tab, 2022)
  expect_cars(
    tab,
    "By car to Millbrook: 3 cars, 1,234 km driven.",
    "Applegarth 1, Far Skerry -, Highfell 1, Lark Rise -, Millbrook 0, Port Ember 1, Saltby -",
  )
  go_to(tab, 1970)
  expect_cars(
    tab,
    "",
    "Applegarth 0, Far Skerry -, Highfell -, Lark Rise -, Millbrook -, Port Ember -, Saltby -",
  )
}

test "lifting Di frees her seat on the way to the recommended host" {
  tab = open_page()
  show_family(tab, oak_elm_and_fir())
  expect_two_cars_to_oak(tab)
  lift(tab, "Di")
  expect_cars(tab, "By car to Oak: 1 car, 500 km driven.", "Barn -, Elm -, Fir 1, Oak 0")
}

test "in a reunion's year the cars go there, and lifting Di changes none" {
  set_time_limit(120s)
  tab = open_page()
  show_family(tab, oak_elm_and_fir())
  record(tab, 2026, "Fir")
  go_to(tab, 2026)
  expect tab.is_visible("Oak should host in 2026")
  expect book_note(tab) == "Reunion at Fir: 5 came, 1,900 km in all."
  expect_two_cars_to_fir(tab)
  lift(tab, "Di")
  expect_two_cars_to_fir(tab)
  tab.click("Put back")
  go_to(tab, 2027)
  expect_two_cars_to_oak(tab)
}

test "Oak's sixth needs another car, unless he stays away" {
  set_time_limit(120s)
  tab = open_at_firs_reunion()
  for name in ["Flo", "Gus"] { add_person(tab, name, 2000, "Oak") }
  expect_two_cars_to_fir(tab)
  add_person(tab, "Hal", 2000, "Oak")
  expect_cars(tab, "By car to Fir: 3 cars, 1,400 km driven.", "Barn -, Elm 1, Fir 0, Oak 2")
  mark_away(tab, ["Hal"])
  expect_two_cars_to_fir(tab)
}

test "Di rides with Oak once she's dropped there, until that's undone" {
  set_time_limit(120s)
  tab = open_at_firs_reunion()
  go_to(tab, 2025)
  drag_and_drop(tab, (400, 138), (100, 78))
  go_to(tab, 2026)
  expect_cars(tab, "By car to Fir: 1 car, 500 km driven.", "Barn -, Elm -, Fir 0, Oak 1")
  tab.click("Undo")
  expect_two_cars_to_fir(tab)
}

test "every household drives to a reunion at the empty barn" {
  tab = open_at_firs_reunion()
  record(tab, 2028, "Barn")
  go_to(tab, 2028)
  expect_cars(tab, "By car to Barn: 3 cars, 1,200 km driven.", "Barn -, Elm 1, Fir 1, Oak 1")
}

test "no car is needed if only the reunion's own household comes" {
  tab = open_at_firs_reunion()
  mark_away(tab, ["Al", "Bea", "Cy", "Di"])
  expect_cars(tab, "", "Barn -, Elm -, Fir 0, Oak -")
}

test "the cars go to all the hosts at an address, but to just the reunion's home" {
  tab = open_page()
  show_family(tab, with_reunions(shared_address(), [(2026, "Cedar")]))
  expect cars_note(tab) == "By car to Ash, Cedar & Dell: 1 car, 400 km driven."
  tab.click("Lift Bea away")
  expect cars_note(tab) == "By car to Ash & Dell: 1 car, 400 km driven."
  go_to(tab, 2026)
  expect cars_note(tab) == "By car to Cedar: 1 car, 400 km driven."
}

// Each of the four drives 1.41 km.
test "only the cars' total is rounded" {
  tab = open_page()
  show_family(tab, family_of([
    ("Hub", 1, 1, "Al"), ("A", 0, 0, "Bo"), ("B", 2, 0, "Cy"), ("C", 0, 2, "Di"), ("D", 2, 2, "Ed"),
  ]))
  expect cars_note(tab) == "By car to Hub: 4 cars, 6 km driven."
}

test "the only person there still drives to a reunion when they're lifted" {
  tab = open_page()
  family = family_of([("Oak", 100, 100, "Al"), ("Barn", 100, 500, "")])
  show_family(tab, with_reunions(family, [(2026, "Barn")]))
  tab.click("Lift Al away")
  expect tab.is_visible("Nobody to meet in 2027") and cars_note(tab) == ""
  go_to(tab, 2026)
  expect tab.is_visible("Nobody to meet in 2026")
  expect cars_note(tab) == "By car to Barn: 1 car, 400 km driven."
}

// What the note under the list says after its words on travel.
fn on_cars(tab: BrowserTab) -> Text {
  tab.texts(css("aside .footnote"))[0].cut_text("An empty home can’t host.").1
    else panic("it's cut")
}

test "the note says where the cars are going, unless there's no trip" {
  tab = open_page()
  show_family(tab, oak_elm_and_fir([(2026, "Fir")]))
  expect cars_listed(tab) == "Barn -, Elm 1, Fir 1, Oak 0"
  expect on_cars(tab) == " Cars go to the recommended host, Oak."
  go_to(tab, 2026)
  expect on_cars(tab) == " Cars go to the reunion at Fir."
  show_family(tab, oak_elm_and_fir([(1980, "Oak")]))
  go_to(tab, 1985)
  expect cars_listed(tab) == "Barn -, Elm -, Fir -, Oak -" and on_cars(tab) == ""
}

test "homes at one address share a car, whoever is lifted from a reunion" {
  tab = open_page()
  family =
    family_of([("Oak", 100, 100, "Al"), ("Ash", 100, 100, "Bea Cy"), ("Fir", 400, 500, "Ed")])
  show_family(tab, with_reunions(family, [(2026, "Fir")]))
  tab.click("Lift Al away")
  go_to(tab, 2026)
  expect cars_listed(tab) == "Ash 0, Fir 0, Oak 1"
  expect on_cars(tab)
    == " Cars go to the reunion at Fir. Homes at one address share their cars, which are listed under one of them."
  tab.click("Put back")
  go_to(tab, 2027)
  expect cars_listed(tab) == "Ash 0, Fir 1, Oak 0"
  expect on_cars(tab) == " Cars go to the recommended host, Oak & Ash."
}
