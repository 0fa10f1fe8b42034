// Moves the scene that's shown toward the one that's wanted, so that nothing jumps.
import ./rainbow { Band }
import ./scene { Figure, Marker, Scene }
import ./sheet { Point }

// Anything this near to its goal lands on it, so that the scene comes to rest.
const near_enough = 0.02

pub fn approach(shown: Scene, wanted: Scene, fraction: F64) -> Scene {
  Scene {
    ..wanted,
    figures: wanted.figures.map(figure => walk(shown, figure, fraction)),
    markers: wanted.markers.map(marker => tow(shown, marker, fraction)),
    bands: wanted.bands.map(band => swing(shown, band, fraction)),
  }
}

fn walk(shown: Scene, wanted: Figure, fraction: F64) -> Figure {
  now = shown.figures.first_where(figure => figure.person == wanted.person) else return wanted
  Figure {
    ..wanted,
    feet: glide(now.feet, wanted.feet, fraction),
    size: ease(now.size, wanted.size, fraction),
  }
}

fn tow(shown: Scene, wanted: Marker, fraction: F64) -> Marker {
  now = shown.markers.first_where(marker => marker.pot == wanted.pot) else return wanted
  Marker {
    ..wanted,
    at: glide(now.at, wanted.at, fraction),
    base: glide(now.base, wanted.base, fraction),
  }
}

// A new band grows from nothing.
fn swing(shown: Scene, wanted: Band, fraction: F64) -> Band {
  now = shown.bands.first_where(band => band.person == wanted.person)
    else Band { ..wanted, width: 0.0 }
  Band {
    person: wanted.person,
    address: glide(now.address, wanted.address, fraction),
    from: glide(now.from, wanted.from, fraction),
    width: ease(now.width, wanted.width, fraction),
    lane: ease(now.lane, wanted.lane, fraction),
    bow: ease(now.bow, wanted.bow, fraction),
  }
}

fn glide(from: Point, to: Point, fraction: F64) -> Point {
  Point { x: ease(from.x, to.x, fraction), y: ease(from.y, to.y, fraction) }
}

fn ease(from: F64, to: F64, fraction: F64) -> F64 {
  next = from + (to - from) * fraction
  if next.is_near(to, near_enough) { to } else { next }
}
