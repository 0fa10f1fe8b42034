// The recommended host, on its card.
import test_tabs { css }
import ../families { family_of }
import ./helpers { go_to, open_page, show_family }

with test_tabs

test "the host changes with the years" {
  tab = open_page()
  expect tab.texts(css(".host h2, .host p")) == [
    "Millbrook should host in 2027",
    "3,151 km in all, 221 km more than at the gold.",
    "Taking turns: Port Ember, for June. 4,999 km in all, 1,848 km more.",
    "By car to Millbrook: 5 cars, 2,398 km driven.",
  ]
  go_to(tab, 1980)
  expect tab.texts(css(".host h2, .host p")) == [
    "Applegarth should host in 1980",
    "474 km in all, as little as at the gold.",
    "By car to Applegarth: 1 car, 474 km driven.",
  ]
}

// One person lives in each of four homes.
fn card_for(places: [(Int, Int)]) -> List<Text> {
  homes = [(0, "Ash"), (1, "Birch"), (2, "Cedar"), (3, "Dale")]
  tab = open_page()
  show_family(tab, family_of(homes.map(((at, name)) => (name, places[at].0, places[at].1, "Host"))))
  tab.texts(css(".host h2, .host p"))
}

// Both middle homes need 700√2 km. The longest trip is 424 km to Cedar, and 566 km to Birch.
test "a tie along a diagonal goes to the shorter longest trip, and is told" {
  expect card_for([(0, 0), (200, 200), (300, 300), (600, 600)]) == [
    "Cedar should host in 2027",
    "990 km in all, as little as at the gold. It ties with Birch.",
    "By car to Cedar: 3 cars, 990 km driven.",
  ]
}

// Birch needs 14 cm less than Cedar.
test "a total that's only just lower still wins, and is no tie" {
  expect card_for([(20, 301), (50, 301), (670, 300), (850, 300)]) == [
    "Birch should host in 2027",
    "1,450 km in all, as little as at the gold.",
    "By car to Birch: 3 cars, 1,450 km driven.",
  ]
}
