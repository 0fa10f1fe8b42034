// What it would cost the family to meet at each of its addresses.
import ./crowd { Crowd, has_address, people_in, travel_to }
import ./length { Nanometers }
import ./spot { Spot }

pub data Venue { spot: Spot, total_travel: Nanometers, longest_trip: Nanometers }

pub fn venue_at(crowd: Crowd, spot: Spot) -> Venue {
  Venue { spot, total_travel: crowd.total_travel(spot), longest_trip: crowd.longest_trip(spot) }
}

// The highest total that ties for the lowest. Each trip is rounded down, so totals that are really
// equal can be up to a nanometer a person apart.
pub fn tie_limit(crowd: Crowd) -> Nanometers {
  spec least = Int(result) - people_in(crowd.households)
  claim every household in crowd.households { least <= travel_to(crowd.households, household.spot) }
  claim crowd.is_empty()
    or any household in crowd.households { least == travel_to(crowd.households, household.spot) }

  totals = crowd.households.map(household => crowd.total_travel(household.spot))
  (totals.min() else 0) + Nanometers(crowd.headcount())
}

// A tie goes to the shorter longest trip, then to the west, and then to the north.
pub spec fn wins_tie(a: Venue, b: Venue) -> Bool {
  if a.longest_trip != b.longest_trip { return a.longest_trip < b.longest_trip }
  if a.spot.x != b.spot.x { return a.spot.x < b.spot.x }
  a.spot.y < b.spot.y
}

spec fn ranks_before(a: Venue, b: Venue, limit: Nanometers) -> Bool {
  is_tie = a.total_travel == b.total_travel or (a.total_travel <= limit and b.total_travel <= limit)
  if is_tie { wins_tie(a, b) } else { a.total_travel < b.total_travel }
}

// The first is the recommended host.
pub fn ranking(crowd: Crowd) -> List<Venue> {
  claim is_permutation(result, crowd.households.map(household => venue_at(crowd, household.spot)))
  claim every venue in result {
    Int(venue.total_travel) == travel_to(crowd.households, venue.spot)
  }

  claim every venue in result { has_address(crowd.households, venue.spot) }
  claim crowd.is_empty() or result[0].total_travel <= tie_limit(crowd)
  claim every later in 0..result.size {
    every earlier in 0..later {
      ranks_before(result[earlier], result[later], tie_limit(crowd))
    }
  }

  claim every venue in result { venue.longest_trip == crowd.longest_trip(venue.spot) }
  claim every household in crowd.households {
    household.spot == result[0].spot
      or ranks_before(result[0], venue_at(crowd, household.spot), tie_limit(crowd))
  }

  // The sort is stable, and a crowd is in order from the west and then from the north.
  limit = tie_limit(crowd)
  var venues = crowd.households.map(household => venue_at(crowd, household.spot))
  venues.sort_by(venue => (max(venue.total_travel, limit), venue.longest_trip))
  prove every household in crowd.households { venues.has(venue_at(crowd, household.spot)) }
  prove every venue in venues { venues[0].total_travel <= max(venue.total_travel, limit) }
  prove crowd.is_empty() or any venue in venues { venue.total_travel <= limit }
  venues
}

// The other addresses whose total is as low as the host's.
pub fn ties(crowd: Crowd) -> List<Venue> {
  require not crowd.is_empty()

  limit = tie_limit(crowd)
  ranking(crowd)[1..].filter(venue => venue.total_travel <= limit)
}

// No other address is better by more than rounding can account for.
spec fn has_least_travel(address: Spot, crowd: Crowd, addresses: [Spot]) -> Bool {
  every other in addresses {
    travel_to(crowd.households, address)
      <= travel_to(crowd.households, other) + people_in(crowd.households)
  }
}

pub spec fn is_best_of(venue: Venue, crowd: Crowd, addresses: [Spot]) -> Bool {
  addresses.has(venue.spot)
    and Int(venue.total_travel) == travel_to(crowd.households, venue.spot)
    and venue.longest_trip == crowd.longest_trip(venue.spot)
    and has_least_travel(venue.spot, crowd, addresses)
    and every other in addresses {
      if other != venue.spot and has_least_travel(other, crowd, addresses) {
        wins_tie(venue, venue_at(crowd, other))
      }
    }
}

// The one that would host if only these could. `ranking` can't tell, since it only allows for
// rounding in a tie for the lowest total of all.
pub fn best_of(crowd: Crowd, addresses: [Spot]) -> Venue {
  require not addresses.is_empty()
  claim is_best_of(result, crowd, addresses)

  venues = addresses.map(address => venue_at(crowd, address))
  least = venues.map(venue => venue.total_travel).min() else panic("there's an address")
  venues
      .filter(venue => venue.total_travel <= least + Nanometers(crowd.headcount()))
      .min_by(venue => (venue.longest_trip, venue.spot.x, venue.spot.y))
    else panic("one has the least")
}
