import ../words
import ./family { Home }
import ./gathering { gather }
import ./person { Stay }
import ./sample { sample_family }

fn news_of(year: Year, family: Family = sample_family()) -> List<Text> {
  events(family)
    .filter(event => event.year == year)
    .map(event => words.news(family, event.happening))
}

test "each kind of event is told in its year" {
  expect news_of(1960) == ["Rosa is born at Applegarth."]
  expect news_of(1986) == ["Rosa moves to Lark Rise.", "Amir joins the family at Lark Rise."]
  expect news_of(2004).is_empty() and news_of(2005) == ["The first year without Tom."]
}

test "a reunion is told first in its year" {
  expect news_of(2022) == ["Reunion at Millbrook.", "Wren is born at Highfell."]
}

test "the years run from the first event to next year, and are never too few" {
  expect span(events(sample_family()), 2027) == Span { first: 1958, last: 2028 }
  expect span(events(sample_family()), 2000) == Span { first: 1958, last: 2024 }
  expect span([], 2027) == Span { first: 2017, last: 2028 }
  expect span([], 2100) == Span { first: 2090, last: 2100 }
  expect span([], 1850) == Span { first: 1850, last: 1851 }
}

test "an era's pots are those of every year in it" {
  family = sample_family()
  all_eras = eras(family, 4)
  for year in 1950..2030 {
    era = all_eras.last_where(era => era.from <= year)
    gathering = gather(guests_in(family, year, 4))
    for pot in Pot.all { expect era?.pots.get(pot) == gathering?.place_of(pot) }
  }
}

test "a move that's been taken back is no longer news" {
  var family = sample_family()
  family.move_person(9, 2024, 5)  // Kit stays at Port Ember after all.
  expect not events(family).any(event => event.year == 2024)
}

test "a move to the home that someone already has is still told" {
  var family = sample_family()
  family.move_person(9, 2010, 6)  // Kit goes to Far Skerry early.
  expect news_of(2024, family: family) == ["Kit is still at Far Skerry."]
}

test "eras reach to the first and the last year that can be entered" {
  var family = Family()
  home = family.add_home(Home { name: "West", spot: spot.at_km(0, 0) })
  east = family.add_home(Home { name: "East", spot: spot.at_km(2, 0) })
  _ = family.add_person(Person("Ada", Stay { from: 1850, home }, last_year: 1850))
  _ = family.add_person(Person("Ben", Stay { from: 2099, home }, last_year: 2099))
  _ = family.add_person(Person("Cy", Stay { from: 2098, home: east }, last_year: 2100))
  expect eras(family, none).map(era => (Int(era.from), era.pots.get(:silver)?.x else -1))
    == [(1850, 0), (1851, -1), (2098, 2000), (2099, 1000), (2100, 2000)]
  expect span(events(family), 2027) == Span { first: 1850, last: 2100 }
}
