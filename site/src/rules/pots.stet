// The three ideas of a fair meeting place, and who pulls on each.
import ./circle
import ./crowd { Crowd }
import ./median
import ./spot { Spot, distance }

// A pot's place is rounded to a meter, so trips that differ by this little are really equal.
const rounding_meters = 3

// Gold has the least total travel, silver is the average position, and copper has the shortest
// longest trip.
pub type Pot = gold | silver | copper

pub fn Pot.place(self, crowd: Crowd) -> Spot? {
  claim (result is none) == crowd.is_empty()

  if crowd.is_empty() { return none }
  match self {
    :gold => median.find(crowd)
    :silver => average(crowd)
    :copper => circle.center(crowd)
  }
}

fn average(crowd: Crowd) -> Spot {
  require not crowd.is_empty()

  people = F64(crowd.headcount())
  east = crowd.households.sum(household => household.size * household.spot.x)
  south = crowd.households.sum(household => household.size * household.spot.y)
  spot.nearest(F64(east) / people, F64(south) / people)
}

// How hard one person at `home` pulls on this pot when it's at `place`, from 0 to 1. Everyone tugs
// gold equally, silver is on springs, and only the farthest have any hold on copper.
pub fn Pot.pull(self, crowd: Crowd, place: Spot, home: Spot) -> F64 {
  (trip, longest) = (distance(home, place), crowd.longest_trip(place))
  if longest == 0 { return 1.0 }
  match self {
    :gold => 1.0
    :silver => F64(trip) / F64(longest)
    :copper => if trip >= longest - rounding_meters { 1.0 } else { 0.0 }
  }
}
