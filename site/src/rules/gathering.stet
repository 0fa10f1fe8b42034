// One year's gathering, as it could be: who comes, where the pots are and who should host.
import ./crowd {
  Crowd, Household, has_address, people_at, people_in, total_east, total_south, travel_to,
}
import ./family { Family, PersonId, Resident, only_reunions_changed }
import ./hosts { Venue, venue_at, wins_tie }
import ./length { Meters, Nanometers }
import ./person { HomeId, Year }
import ./pots { Pot, is_mean }
import ./spot { Spot, distance, trip }

pub data Gathering {
  guests: List<Resident>,
  crowd: Crowd,
  gold: Spot,
  silver: Spot,
  copper: Spot,
  host: Venue,
}

// Everyone who is present in that year comes, unless they have been lifted away.
pub fn guests_in(family: Family, year: Year, lifted: PersonId?) -> List<Resident> {
  claim every id, relative in family.people {
    result.count(guest => guest.person == id)
      == if relative.is_present(year) and lifted != id { 1 } else { 0 }
  }

  claim every guest in result {
    family.people.get(guest.person)?.home_in(year) == guest.home
      and family.homes.get(guest.home)?.spot == guest.spot
  }

  family.residents(year).filter(resident => lifted != resident.person)
}

pub fn crowd_of(guests: [Resident]) -> Crowd {
  claim every address: Spot {
    people_at(result.households, address) == guests_at(guests, address)
  }

  claim every place: Spot {
    travel_to(result.households, place) == trips_to(guests, place)
  }

  claim every guest in guests { has_address(result.households, guest.spot) }
  claim every household in result.households {
    any guest in guests { guest.spot == household.spot }
  }

  claim people_in(result.households) == guests.size
  claim total_east(result.households) == guests.sum(guest => Int(guest.spot.x))
  claim total_south(result.households) == guests.sum(guest => Int(guest.spot.y))

  Crowd(guests.map(guest => Household { spot: guest.spot, size: 1 }))
}

spec fn guests_at(guests: [Resident], address: Spot) -> Int {
  guests.count(guest => guest.spot == address)
}

spec fn trips_to(guests: [Resident], place: Spot) -> Int {
  guests.sum(guest => Int(trip(guest.spot, place)))
}

// Rounding takes less than a nanometer off each trip, so this is true of every home whose exact
// total is the lowest.
spec fn has_lowest_total(guests: [Resident], place: Spot) -> Bool {
  every guest in guests {
    trips_to(guests, place) <= trips_to(guests, guest.spot) + guests.size
  }
}

spec fn is_longest_trip(guests: [Resident], place: Spot, length: Nanometers) -> Bool {
  (any guest in guests { trip(guest.spot, place) == length })
    and every guest in guests { trip(guest.spot, place) <= length }
}

// It's none if nobody comes.
pub fn gather(guests: [Resident]) -> Gathering? {
  claim (result is none) == guests.is_empty()

  // The host is a guest's home, its total is the guests' real one, and no other home has a lower.
  claim if result is some(found) {
    (any guest in guests { guest.spot == found.host.spot })
      and Int(found.host.total_travel) == trips_to(guests, found.host.spot)
      and has_lowest_total(guests, found.host.spot)
  }

  // Its longest trip is the guests' real one, and it wins any tie with another home.
  claim if result is some(found) {
    is_longest_trip(guests, found.host.spot, found.host.longest_trip) and every guest in guests {
      if guest.spot != found.host.spot and has_lowest_total(guests, guest.spot) {
        wins_tie(found.host, venue_at(found.crowd, guest.spot))
      }
    }
  }

  // Silver is the average of where the guests live, to the nearest meter.
  claim if result is some(found) {
    is_mean(found.silver.x, guests.sum(guest => Int(guest.spot.x)), guests.size)
      and is_mean(found.silver.y, guests.sum(guest => Int(guest.spot.y)), guests.size)
  }

  // Each pot is its own kind, and they and the host come from the merged households alone.
  claim if result is some(found) {
    found.guests == guests
      and found.crowd == crowd_of(guests)
      and hosts.ranking(found.crowd).first() == found.host
      and every pot: Pot { pot.place(found.crowd) == found.place_of(pot) }
  }

  crowd = crowd_of(guests)
  Gathering {
    guests,
    crowd,
    gold: try Pot.gold.place(crowd),
    silver: try Pot.silver.place(crowd),
    copper: try Pot.copper.place(crowd),
    host: try hosts.ranking(crowd).first(),
  }
}

// It makes no difference who the guests are, which homes they have at an address, or what order
// they come in. Nothing but the list of guests tells the two gatherings apart.
pub proof fn same_headcounts_same_gathering(a: [Resident], b: [Resident]) {
  require every address: Spot { guests_at(a, address) == guests_at(b, address) }
  claim (gather(a) is none) == (gather(b) is none)
  claim if gather(a) is some(one) and gather(b) is some(other) {
    one.crowd == other.crowd
      and one.host == other.host
      and every pot: Pot { one.place_of(pot) == other.place_of(pot) }
  }

  crowd.same_headcounts_same_crowd(crowd_of(a), crowd_of(b))
}

pub fn Gathering.place_of(self, pot: Pot) -> Spot {
  match pot {
    :gold => @gold
    :silver => @silver
    :copper => @copper
  }
}

// Every home at the host's address hosts, unless none of the guests lives in it.
pub fn Gathering.is_hosted_at(self, home: HomeId) -> Bool {
  @guests.any(guest => guest.home == home and guest.spot == @host.spot)
}

pub fn Gathering.pull_of(self, pot: Pot, guest: Resident) -> F64 {
  pot.pull(@crowd, @place_of(pot), guest.spot)
}

// How far a pot would move without one guest. It's none if they are the only one.
pub fn Gathering.sway_of(self, pot: Pot, person: PersonId) -> Meters? {
  others = @guests.filter(guest => guest.person != person)
  distance(@place_of(pot), try pot.place(crowd_of(others)))
}

// The pots, the sways, the host and the flags all come from the guests alone.
pub proof fn reunions_change_no_guest(a: Family, b: Family, year: Year, lifted: PersonId?) {
  require only_reunions_changed(a, b)
  claim guests_in(a, year, lifted) == guests_in(b, year, lifted)
}
