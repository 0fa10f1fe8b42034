// The three ideas of a fair meeting place, and who pulls on each.
import ./circle
import ./crowd { Crowd, Household, people_in, total_east, total_south }
import ./length { Meters }
import ./median
import ./spot { Spot, distance }

// A pot's place is rounded to a meter, so trips that differ by this little are really equal.
const rounding: Meters = 3

// Gold has the least total travel, silver is the average position, and copper has the shortest
// longest trip.
pub type Pot = gold | silver | copper

pub fn Pot.place(self, crowd: Crowd) -> Spot? {
  claim (result is none) == crowd.is_empty()
  claim if self == :silver and result is some(place) { is_average_of(crowd.households, place) }

  if crowd.is_empty() { return none }
  match self {
    :gold => median.find(crowd)
    :silver => average(crowd)
    :copper => circle.center(crowd)
  }
}

// The total's share for each of that many people is within half a meter of `mean`.
pub spec fn is_mean(mean: Int, total: Int, people: Int) -> Bool {
  -people <= 2 * (mean * people - total) <= people
}

pub spec fn is_average_of(households: [Household], place: Spot) -> Bool {
  is_mean(place.x, total_east(households), people_in(households))
    and is_mean(place.y, total_south(households), people_in(households))
}

// It's rounded to the nearest meter in whole numbers, which a proof can follow.
fn average(crowd: Crowd) -> Spot {
  require not crowd.is_empty()

  people = crowd.headcount()
  east = crowd.households.sum(household => household.size * household.spot.x)
  south = crowd.households.sum(household => household.size * household.spot.y)
  Spot { x: (2 * east + people) / (2 * people), y: (2 * south + people) / (2 * people) }
}

// How hard one person at `home` pulls on this pot when it's at `place`, from 0 to 1. Everyone tugs
// gold equally, silver is on springs, and only the farthest have any hold on copper.
pub fn Pot.pull(self, crowd: Crowd, place: Spot, home: Spot) -> F64 {
  (away, longest) = (distance(home, place), crowd.longest_trip(place).in_meters())
  if longest == 0 { return 1.0 }
  match self {
    :gold => 1.0
    :silver => F64(away) / F64(longest)
    :copper => if away >= longest - rounding { 1.0 } else { 0.0 }
  }
}
