// What it would cost the family to meet at each of its addresses.
import ./crowd { Crowd, has_address, travel_to }
import ./spot { Spot }

pub data Venue { spot: Spot, total_travel: Int, longest_trip: Int }

pub fn venue_at(crowd: Crowd, spot: Spot) -> Venue {
  Venue { spot, total_travel: crowd.total_travel(spot), longest_trip: crowd.longest_trip(spot) }
}

// The first is the recommended host. A tie goes to the shorter longest trip, and then to the west.
pub fn ranking(crowd: Crowd) -> List<Venue> {
  claim is_permutation(result, crowd.households.map(household => venue_at(crowd, household.spot)))
  claim every venue in result {
    venue.total_travel == travel_to(crowd.households, venue.spot)
  }

  claim every venue in result { has_address(crowd.households, venue.spot) }
  claim every household in crowd.households {
    result[0].total_travel <= travel_to(crowd.households, household.spot)
  }

  var venues = crowd.households.map(household => venue_at(crowd, household.spot))
  venues.sort_by(venue => (venue.total_travel, venue.longest_trip))
  venues
}
