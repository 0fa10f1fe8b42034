pub const km: Nanometers = 1_000_000_000_000

pub fn household(x: Int, y: Int, size: Headcount = 1) -> Household {
  Household { spot: spot.at_km(x, y), size }
}

test "two households of two at one address are one household of four" {
  crowd = Crowd([household(300, 0, size: 2), household(0, 400), household(300, 0, size: 2)])
  expect crowd.households == [household(0, 400), household(300, 0, size: 4)]
  expect crowd.headcount() == 5
  expect crowd.total_travel(spot.at_km(0, 0)) == 1600 * km
  expect crowd.longest_trip(spot.at_km(0, 0)) == 400 * km
}
