import random
import ./crowd { km }
import ./family { Home }
import ./model { Guest, Model }
import ./person { Person, Stay }
import ./spot { at_km }

// Ada and Ben live at 100 km, Cy at 400 km, and Di and Ed at 900 km. Ed is born in 2000. The home
// at 300 km is empty.
fn road_family() -> Family {
  var family = Family()
  for x in [100, 400, 900, 300] {
    _ = family.add_home(Home { name: "Km {x}", spot: at_km(x, 300) })
  }

  for (name, from, home) in [
    ("Ada", 1950, 0), ("Ben", 1950, 0), ("Cy", 1950, 1), ("Di", 1950, 2), ("Ed", 2000, 2),
  ] {
    _ = family.add_person(Person(name, Stay { from, home }))
  }

  family
}

fn gathering_in(year: Year, lifted: PersonId? = none) -> Gathering {
  gather(guests_in(road_family(), year, lifted)) else panic("somebody is present")
}

test "the host has the lowest total" {
  expect gathering_in(2000).host
    == Venue { spot: at_km(400, 300), total_travel: 1600 * km, longest_trip: 500 * km }
  expect gather(guests_in(road_family(), 1949, none)) is none
}

test "a tie goes to the shorter longest trip, and an empty home doesn't host" {
  ranking = hosts.ranking(gathering_in(1999).crowd)
  expect ranking.map(venue => (venue.spot.x, venue.total_travel))
    == [(400_000, 1100 * km), (100_000, 1100 * km), (900_000, 2100 * km)]
}

test "someone who is lifted away neither pulls nor hosts" {
  without_cy = gathering_in(1999, lifted: 2)
  expect without_cy.guests.map(guest => Int(guest.person)) == [0, 1, 3]
  expect without_cy.host.spot == at_km(100, 300)
}

test "a person's sway is how far a pot moves without them" {
  gathering = gathering_in(2000)
  expect Pot.all.map(pot => gathering.sway_of(pot, 0) else -1) == [250_000, 95_000, 0]
  expect Pot.all.map(pot => gathering.sway_of(pot, 2) else -1) == [100_000, 20_000, 0]
}

test "a household that splits into two homes at one address changes neither the pots nor the host" {
  var family = road_family()
  annex = family.add_home(Home { name: "Annex", spot: at_km(100, 300) })
  family.move_person(0, 1950, annex)
  split = gather(guests_in(family, 2000, none).reversed()) else panic("somebody is present")
  whole = gathering_in(2000)
  expect split.guests.map(guest => Int(guest.home)) == [2, 2, 1, 0, 4]
  expect Gathering { ..split, guests: whole.guests } == whole
}

test "hosts that tie on both counts go from west to east, and then from north to south" {
  corners = [at_km(700, 400), at_km(700, 100), at_km(300, 400), at_km(300, 100)]
  ranking = hosts.ranking(Crowd(corners.map(corner => Household { spot: corner, size: 1 })))
  expect ranking.all(venue => (venue.total_travel, venue.longest_trip) == (1200 * km, 500 * km))
  expect ranking.map(venue => venue.spot) == corners.reversed()
}

test "the guests and the host are a plain model's, in any family and year" (seed: u32) {
  plain = Model(seed)
  built = plain.family()
  for year in model.first_year - 1..=model.last_year {
    for lifted in plain.lifts() {
      (guests, wanted) = (guests_in(built, year, lifted), plain.guests(year, lifted))
      expect guests.map(guest => (Int(guest.person), Int(guest.home), guest.spot))
        == wanted.map(guest => (guest.person, guest.home, guest.address))
      expect hosts.ranking(crowd_of(guests)).first()?.spot == model.host_of(wanted)
    }
  }
}

// The middle homes on a straight road tie exactly, and nearly tie if one is a kilometer off it.
fn guests_along_a_road(seed: u32) -> List<Guest> {
  var rng = random.new(seed), guests = List<Guest>()
  (east, south, is_straight) = (rng.below(40), rng.below(21) - 10, rng.below(2) == 0)
  for person in 0..2 + 2 * rng.below(5) {
    (along, aside) = (rng.below(26), if is_straight { 0 } else { rng.below(2) })
    guests.push(Guest {
      person,
      home: person,
      address: at_km(along * east, 300 + along * south + aside),
    })
  }

  guests
}

test "rounding never picks the host, in any family along a road" (seed: u32) {
  guests = guests_along_a_road(seed)
  crowd = Crowd(guests.map(guest => Household { spot: guest.address, size: 1 }))
  host = model.host_of(guests) else panic("there are guests")
  expect hosts.ranking(crowd)[0].spot == host

  tied = guests
    .map(guest => guest.address)
    .filter(
      place => place != host and model.total_to(guests, place) == model.total_to(guests, host)
    )
  expect Set.of(hosts.ties(crowd).map(venue => venue.spot)) == Set.of(tied)
}

test "a person's sway is how far a pot moves when they are lifted away" (seed: u32) {
  built = Model(seed).family()
  whole = gather(guests_in(built, model.last_year, none)) else return
  for id in built.people.keys() {
    rest = gather(guests_in(built, model.last_year, id))
    for pot in Pot.all {
      expect whole.sway_of(pot, id)
        == rest.map(others => Meters(model.trip(whole.place_of(pot), others.place_of(pot))))
    }
  }
}
