// The point with the least total straight-line travel, which is called the geometric median.
import ./crowd { Crowd, Household }
import ./spot { Spot }

// The search starts from a square with this side, in meters, which covers the map.
const search_span = 1_048_576.0

// These leave a sixteenth of a meter across. The search down has to be much finer, since the
// direction to a nearby home is taken from its answer.
const halvings_across = 24
const halvings_down = 42

data Weight { x: F64, y: F64, size: F64 }

pub fn find(crowd: Crowd) -> Spot {
  require not crowd.is_empty()

  if tied_stretch(crowd) is some((from, to)) {
    return Spot { x: (from.x + to.x) / 2, y: (from.y + to.y) / 2 }
  }

  // Total travel is convex, so the family's net pull always points to the side that the best point
  // is on. Halving by it doesn't stall near a home, as the usual iteration by Weiszfeld does.
  weights = crowd.households.map(weight_of)
  x = balance(halvings_across, x => net_pull(weights, x, best_y(weights, x)).0)
  spot.nearest(x, best_y(weights, x))
}

// If all the homes are on one line, with half of the people at each side of a gap, then every point
// in that gap is equally good. This gives its two ends.
pub fn tied_stretch(crowd: Crowd) -> (Spot, Spot)? {
  households = crowd.households
  if not are_in_line(households) { return none }

  // A crowd's order is also the order along the line.
  var behind = 0
  for index in 1..households.size {
    behind += households[index - 1].size
    if 2 * behind == crowd.headcount() {
      return (households[index - 1].spot, households[index].spot)
    }
  }

  none
}

fn are_in_line(households: [Household]) -> Bool {
  if households.size < 3 { return true }
  (a, b) = (households[0].spot, households[1].spot)
  households.all(other => (b.x - a.x) * (other.spot.y - a.y) == (b.y - a.y) * (other.spot.x - a.x))
}

fn weight_of(household: Household) -> Weight {
  Weight { x: F64(household.spot.x), y: F64(household.spot.y), size: F64(household.size) }
}

fn best_y(weights: [Weight], x: F64) -> F64 {
  balance(halvings_down, y => net_pull(weights, x, y).1)
}

// Finds where a pull changes from positive to negative.
fn balance(halvings: Int, pull_at: fn(F64) -> F64) -> F64 {
  var low = 0.0, high = search_span
  for _ in 0..halvings {
    middle = (low + high) / 2.0
    if pull_at(middle) > 0.0 { low = middle } else { high = middle }
  }

  (low + high) / 2.0
}

// Each person pulls toward home with the same strength, however far away that is.
fn net_pull(weights: [Weight], x: F64, y: F64) -> (F64, F64) {
  var across = 0.0, down = 0.0
  for weight in weights {
    (dx, dy) = (weight.x - x, weight.y - y)
    length = (dx * dx + dy * dy).sqrt()
    if length == 0.0 { continue }
    across += weight.size * dx / length
    down += weight.size * dy / length
  }

  (across, down)
}
