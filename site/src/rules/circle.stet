// The point that spares the farthest traveler, which is the center of the smallest circle that has
// every home in it.
import ./crowd { Crowd }
import ./spot { Spot }

// A home that's within a millimeter of the rim counts as inside, since floats round.
const rim_slack = 0.001

data Circle { x: F64, y: F64, radius: F64 }

// A home that's outside the smallest circle of the earlier ones must be on the rim of the next.
pub fn center(crowd: Crowd) -> Spot {
  require not crowd.is_empty()

  spots = crowd.households.map(household => household.spot)
  var circle = across(spots[0], spots[0])
  for index, home in spots {
    if not circle.holds(home) { circle = smallest_through(home, spots[..index]) }
  }

  spot.nearest(circle.x, circle.y)
}

fn smallest_through(a: Spot, others: [Spot]) -> Circle {
  var circle = across(a, a)
  for index, b in others {
    if circle.holds(b) { continue }
    circle = across(a, b)
    for c in others[..index] {
      if not circle.holds(c) { circle = through(a, b, c) }
    }
  }

  circle
}

fn Circle.holds(self, home: Spot) -> Bool {
  (F64(home.x) - @x).hypot(F64(home.y) - @y) <= @radius + rim_slack
}

fn across(a: Spot, b: Spot) -> Circle {
  radius = F64(a.x - b.x).hypot(F64(a.y - b.y)) / 2.0
  Circle { x: F64(a.x + b.x) / 2.0, y: F64(a.y + b.y) / 2.0, radius }
}

// The three are never in line, since some circle through a and b holds c.
fn through(a: Spot, b: Spot, c: Spot) -> Circle {
  (bx, by, cx, cy) = (b.x - a.x, b.y - a.y, c.x - a.x, c.y - a.y)
  (b_square, c_square) = (bx * bx + by * by, cx * cx + cy * cy)
  divisor = F64(2 * (bx * cy - by * cx))
  x = F64(cy * b_square - by * c_square) / divisor
  y = F64(bx * c_square - cx * b_square) / divisor
  Circle { x: F64(a.x) + x, y: F64(a.y) + y, radius: x.hypot(y) }
}
