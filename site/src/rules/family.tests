// Ada lives in the west from 1950. Ben is born there in 1970, moves east in 1990 and is gone after
// 2000.
fn small_family() -> Family {
  var family = Family()
  west = family.add_home(Home { name: "West", spot: spot.at_km(100, 300) })
  east = family.add_home(Home { name: "East", spot: spot.at_km(900, 300) })
  _ = family.add_person(Person("Ada", Stay { from: 1950, home: west }))
  moves = [Stay { from: 1990, home: east }]
  _ = family.add_person(
    Person("Ben", Stay { from: 1970, home: west }, moves: moves, last_year: 2000)
  )
  family
}

fn homes_in(family: Family, year: Year) -> List<Int> {
  family.residents(year).map(resident => Int(resident.home))
}

test "the residents follow births, moves and last years" {
  family = small_family()
  expect homes_in(family, 1949).is_empty()
  expect homes_in(family, 1969) == [0]
  expect homes_in(family, 1970) == [0, 0]
  expect homes_in(family, 1990) == [0, 1]
  expect homes_in(family, 2001) == [0]
}

test "a move lasts until the next one, and only someone who is present can make it" {
  var family = small_family()
  family.move_person(0, 1980, 1)
  family.move_person(0, 1960, 0)
  expect family.people[0].stays.size == 2
  expect homes_in(family, 1979) == [0, 0] and homes_in(family, 1980) == [1, 0]
  expect family.move_person(1, 2001, 0) fails Refusal.not_present
  expect family.move_person(1, 1995, 7) fails Refusal.unknown_home
}

test "a move that's been taken back doesn't cut an earlier one short" {
  var family = small_family()
  family.move_person(1, 1990, 0)  // Ben stays in the west after all.
  family.move_person(1, 1980, 1)
  expect homes_in(family, 1980) == [0, 1] and homes_in(family, 2000) == [0, 1]
}

test "a drop ends at the next move that was entered, even one to a home that they had by then" {
  var family = small_family()
  north = family.add_home(Home { name: "North", spot: spot.at_km(500, 0) })
  family.move_person(1, 1980, 1)  // Ben goes east early, so he's already there in 1990.
  family.move_person(1, 1995, 0)
  family.move_person(1, 1985, north)
  expect family.people[1].stays.map(stay => (Int(stay.from), Int(stay.home)))
    == [(1970, 0), (1980, 1), (1985, 2), (1990, 1), (1995, 0)]
}

// There are few years and homes, so that drops often meet each other and Ben's move of 1990.
type DropYear = Int where 1988 <= it <= 1992
type DropHome = Int where 0 <= it <= 2

test "a drop that's corrected at once leaves no trace in any year" (
  earlier: List<(DropYear, DropHome)>,
  year: DropYear,
  wrong: DropHome,
  right: DropHome,
) {
  var careful = small_family()
  _ = careful.add_home(Home { name: "North", spot: spot.at_km(500, 0) })
  for (from, home) in earlier { careful.move_person(1, from, home) }
  var hasty = copy careful
  hasty.move_person(1, year, wrong)
  hasty.move_person(1, year, right)
  careful.move_person(1, year, right)
  for other in 1987..=1993 { expect homes_in(hasty, other) == homes_in(careful, other) }
}

test "a home can only be removed if nobody ever lives in it" {
  var family = small_family()
  expect family.remove_home(1) fails Refusal.home_is_lived_in
  family.remove_person(1)
  family.remove_home(1)
  expect family.homes.keys() == [0]
}

test "a full family takes no more homes or people" {
  var family = small_family()
  (home, relative) = (copy family.homes[0], copy family.people[0])
  for _ in 2..max_homes { _ = family.add_home(home) }
  for _ in 2..max_people { _ = family.add_person(relative) }
  expect family.add_home(home) fails Refusal.too_many_homes
  expect family.add_person(relative) fails Refusal.too_many_people
}

test "a saved family reads back, unless someone's home is missing" {
  text = json.encode(small_family())
  expect json.try_decode<Family>(text) == small_family()
  expect json.try_decode<Family>(text.replace(`"home":1`, `"home":9`)) is none
}

test "a saved family is turned away, whichever rule it breaks" {
  (good, bad) = each(
    (`"from":1990`, `"from":1970`),  // Two homes in one year.
    (`"from":1990`, `"from":1960`),  // A move before the birth.
    (`"last_year":2000`, `"last_year":1989`),  // A move after the last year.
    (`[{"from":1950,"home":0}]`, `[]`),  // No home at all.
    (`[1,{"name":"East"`, `[2,{"name":"East"`),  // A move to a home that isn't there.
    (`[1,{"name":"Ben"`, `[0,{"name":"Ben"`),  // One person with two lives.
    (`"homes":[`, `"homes":[[0,{"name":"Twin","spot":{"x":0,"y":0}}],`),  // A home in two places.
    (`"homes":[`, `"homes":[[24,{"name":"Extra","spot":{"x":0,"y":0}}],`),
    (`[1,{"name":"Ben"`, `[24,{"name":"Ben"`),
    (`[1,{"name":"Ben"`, `[-1,{"name":"Ben"`),
    (`"from":1950`, `"from":1849`),
    (`"last_year":2000`, `"last_year":2101`),
    (`"x":900000`, `"x":1000001`),
    (`"x":100000,"y":300000`, `"x":100000,"y":-1`),
    (`"Ada"`, `" "`),
    (`"West"`, `"Twenty-five letters long!"`),
  )
  text = json.encode(small_family())
  expect text.contains(good)
  expect json.try_decode<Family>(text.replace(good, bad)) is none
}

// Ben stayed away in 1995. Nobody ever lives in the barn, which is home 2.
fn family_with_reunions() -> Family {
  var family = small_family()
  barn = family.add_home(Home { name: "Barn", spot: spot.at_km(500, 0) })
  family.record_reunion(1995, Reunion { home: barn, stayed_away: Set.of([1]) })
  family.record_reunion(1980, Reunion { home: barn })
  family
}

test "a year has one reunion at most, however the second gets there" {
  var family = family_with_reunions()
  at_west = Reunion { home: 0 }
  expect family.record_reunion(1995, at_west) fails Refusal.year_has_reunion(1995)
  expect family.record_reunion(1995, at_west, replacing: 1980) fails Refusal.year_has_reunion(1995)
  expect family == family_with_reunions()
  family.record_reunion(1995, at_west, replacing: 1995)
  family.record_reunion(1850, at_west, replacing: 1980)
  expect family.reunions == Map.of_pairs([(1850, at_west), (1995, at_west)])
}

test "a reunion needs a home on the map, and marks of people in the family" {
  var family = small_family()
  expect family.record_reunion(1995, Reunion { home: 2 }) fails Refusal.unknown_home
  expect family.record_reunion(1995, Reunion {
    home: 0,
    stayed_away: Set.of([2]),
  }) fails Refusal.unknown_person
}

test "a home with reunions can't be removed, and the refusal has their years" {
  var family = family_with_reunions()
  expect family.remove_home(2) fails Refusal.home_has_reunions([1980, 1995])
  family.record_reunion(1980, Reunion { home: 0 }, replacing: 1980)
  expect family.remove_home(0) fails Refusal.home_has_reunions([1980])  // It's lived in too.
  family.remove_reunion(1995)
  family.remove_home(2)
  expect family.homes.keys() == [0, 1]
}

test "a mark outlasts a change to its person's life, and doesn't pass to a newcomer" {
  var family = family_with_reunions()
  family.set_person(1, Person("Ben", Stay { from: 1970, home: 0 }, last_year: 1990))
  expect family.reunions[1995].stayed_away.has(1)
  family.remove_person(1)
  expect family.add_person(Person("Flo", Stay { from: 1970, home: 0 })) == 1
  expect family.reunions[1995] == Reunion { home: 2 }
}

test "saved reunions read back, unless one breaks a rule" {
  (good, bad) = each(
    (`[1980,{"home"`, `[1995,{"home"`),  // Two in one year.
    (`[1980,{"home"`, `[1849,{"home"`),
    (`[1980,{"home"`, `[2101,{"home"`),
    (`[1980,{"home":2`, `[1980,{"home":3`),
    (`"stayed_away":[1]`, `"stayed_away":[2]`),
    (`"stayed_away":[1]`, `"stayed_away":[1,24]`),
  )
  text = json.encode(family_with_reunions())
  expect json.try_decode<Family>(text) == family_with_reunions() and text.contains(good)
  expect json.try_decode<Family>(text.replace(good, bad)) is none
}

test "a family that was saved before there were reunions opens, with none" {
  text = """
    \{"homes":[[0,\{"name":"West","spot":\{"x":100000,"y":300000}}],
    [1,\{"name":"East","spot":\{"x":900000,"y":300000}}]],
    "people":[[0,\{"name":"Ada","arrival":"born","stays":[\{"from":1950,"home":0}]}],
    [1,\{"name":"Ben","arrival":"born","stays":[\{"from":1970,"home":0},\{"from":1990,"home":1}],
    "last_year":2000}]]}
    """
  expect json.try_decode<Family>(text) == small_family() and small_family().reunions.is_empty()
}
