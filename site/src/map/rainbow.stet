// The arcs. Each person has a band of their own color, and a household's bands lie side by side.
import ../rules/family { PersonId, Resident }
import ../rules/gathering { Gathering }
import ../rules/pots { Pot }
import ./plan { Plan }
import ./sheet { Point, point_of }

const full_width = 14.0
const widest_rainbow = 70.0
const segments = 36

// `lane` is how far the band's middle is from its rainbow's. `bow` is 1 for an arc that runs east,
// and -1 for one that runs west, so that both arch upward. It runs `from` where the house at its
// `address` is drawn.
pub data Band { person: PersonId, address: Point, from: Point, width: F64, lane: F64, bow: F64 }

// The width of a band shows how hard its person pulls on the pot.
pub fn bands(gathering: Gathering, pot: Pot, layout: Plan) -> List<Band> {
  largest = gathering.crowd.households.map(household => household.size).max() else 1
  widest = min(full_width, widest_rainbow / F64(largest))
  gathering.guests.map(guest => band_of(gathering, pot, guest, widest, layout))
}

fn band_of(gathering: Gathering, pot: Pot, guest: Resident, widest: F64, layout: Plan) -> Band {
  neighbors = gathering.guests.filter(other => other.spot == guest.spot)
  position = neighbors.find(guest) else panic("a guest is at their own address")
  width = widest * gathering.pull_of(pot, guest)
  Band {
    person: guest.person,
    address: point_of(guest.spot),
    from: layout.place_of(guest.spot),
    width,
    lane: width * (F64(neighbors.size - 1) / 2.0 - F64(position)),
    bow: if guest.spot.x <= gathering.place_of(pot).x { 1.0 } else { -1.0 },
  }
}

// The band's outline, along one edge and back along the other. It narrows to fit into the pot.
pub fn Band.outline(self, pot: Point, scale: F64) -> List<Point> {
  (start, end) = (@from.shifted(0.0, -20.0 * scale), pot.shifted(0.0, -18.0 * scale))
  length = start.distance_to(end)
  lean = (end.y - start.y) * @bow * 0.22
  rise = max((end.x - start.x).abs() * 0.2 + length * 0.2, 56.0 * scale)

  // A short arc has no room for broad bands.
  spread = @bow * min(length / 170.0, scale)
  curve = [
    start,
    within_sheet(start.toward(end, 0.12).shifted(lean, -rise)),
    within_sheet(start.toward(end, 0.92).shifted(lean * 0.6, -rise)),
    end,
  ]
  edge(curve, (@lane + @width / 2.0) * spread)
    + edge(curve, (@lane - @width / 2.0) * spread).reversed()
}

fn within_sheet(point: Point) -> Point {
  Point { x: point.x.clamp(0.0, sheet.width), y: max(point.y, 0.0) }
}

// Follows a cubic Bézier curve at a distance to its left.
fn edge(curve: [Point], offset: F64) -> List<Point> {
  List.filled_by(segments + 1, step => {
    along = F64(step) / F64(segments)
    [a, b, c] = [0, 1, 2].map(at => curve[at].toward(curve[at + 1], along)) else panic("three in")
    (behind, ahead) = (a.toward(b, along), b.toward(c, along))
    reach = offset * (1.0 - 0.5 * along.powi(4)) / max(behind.distance_to(ahead), 0.001)
    behind.toward(ahead, along).shifted((ahead.y - behind.y) * reach, (behind.x - ahead.x) * reach)
  })
}
