import test_tabs { BrowserTab, css }
import ../families { family_of, oak_elm_and_fir, with_reunions }
import ../page_tests/helpers { cars_listed, go_to, open_page, show_family }

with test_tabs

// What the note under the list says after its words on travel.
fn on_cars(tab: BrowserTab) -> Text {
  tab.texts(css("aside .footnote"))[0].cut_text("An empty home can’t host.").1
    else panic("it's cut")
}

test "the note says where the cars are going, unless there's no trip" {
  tab = open_page()
  show_family(tab, oak_elm_and_fir([(2026, "Fir")]))
  expect cars_listed(tab) == "Barn -, Elm 1, Fir 1, Oak 0"
  expect on_cars(tab) == " Cars go to the recommended host, Oak."
  go_to(tab, 2026)
  expect on_cars(tab) == " Cars go to the reunion at Fir."
  show_family(tab, oak_elm_and_fir([(1980, "Oak")]))
  go_to(tab, 1985)
  expect cars_listed(tab) == "Barn -, Elm -, Fir -, Oak -" and on_cars(tab) == ""
}

test "homes at one address share a car, whoever is lifted from a reunion" {
  tab = open_page()
  family =
    family_of([("Oak", 100, 100, "Al"), ("Ash", 100, 100, "Bea Cy"), ("Fir", 400, 500, "Ed")])
  show_family(tab, with_reunions(family, [(2026, "Fir")]))
  tab.click("Lift Al away")
  go_to(tab, 2026)
  expect cars_listed(tab) == "Ash 0, Fir 0, Oak 1"
  expect on_cars(tab)
    == " Cars go to the reunion at Fir. Homes at one address share their cars, which are listed under one of them."
  tab.click("Put back")
  go_to(tab, 2027)
  expect cars_listed(tab) == "Ash 0, Fir 1, Oak 0"
  expect on_cars(tab) == " Cars go to the recommended host, Oak & Ash."
}
