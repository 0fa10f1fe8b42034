// What it would cost the family to meet at each of its addresses.
import ./crowd { Crowd, has_address, travel_to }
import ./spot { Spot }

pub data Venue { spot: Spot, total_travel: Int, longest_trip: Int }

pub fn venue_at(crowd: Crowd, spot: Spot) -> Venue {
  Venue { spot, total_travel: crowd.total_travel(spot), longest_trip: crowd.longest_trip(spot) }
}

// A tie goes to the shorter longest trip, then to the west, and then to the north.
pub spec fn ranks_before(a: Venue, b: Venue) -> Bool {
  if a.total_travel != b.total_travel { return a.total_travel < b.total_travel }
  if a.longest_trip != b.longest_trip { return a.longest_trip < b.longest_trip }
  if a.spot.x != b.spot.x { return a.spot.x < b.spot.x }
  a.spot.y < b.spot.y
}

// The first is the recommended host.
pub fn ranking(crowd: Crowd) -> List<Venue> {
  claim is_permutation(result, crowd.households.map(household => venue_at(crowd, household.spot)))
  claim every venue in result {
    venue.total_travel == travel_to(crowd.households, venue.spot)
  }

  claim every venue in result { has_address(crowd.households, venue.spot) }
  claim every household in crowd.households {
    result[0].total_travel <= travel_to(crowd.households, household.spot)
  }

  claim every later in 0..result.size {
    every earlier in 0..later { ranks_before(result[earlier], result[later]) }
  }

  claim every venue in result { venue.longest_trip == crowd.longest_trip(venue.spot) }
  claim every household in crowd.households {
    household.spot == result[0].spot or ranks_before(result[0], venue_at(crowd, household.spot))
  }

  // The sort is stable, and a crowd is in order from the west and then from the north.
  var venues = crowd.households.map(household => venue_at(crowd, household.spot))
  venues.sort_by(venue => (venue.total_travel, venue.longest_trip))
  prove every household in crowd.households { venues.has(venue_at(crowd, household.spot)) }
  venues
}
