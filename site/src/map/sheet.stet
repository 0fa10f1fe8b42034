// The sheet that the map is drawn on. Its unit is a kilometer, and it has a margin for the sea.
import ../rules/length { meters_per_km }
import ../rules/spot { Spot, map_height_km, map_width_km }

pub const width = 1160.0
pub const height = 800.0
const left_margin = 80.0
const top_margin = 110.0

// The land reaches about this far past the last address.
const shore = 40.0

pub data Point { x: F64, y: F64 }

pub fn point_of(place: Spot) -> Point {
  Point {
    x: left_margin + F64(place.x) / F64(meters_per_km),
    y: top_margin + F64(place.y) / F64(meters_per_km),
  }
}

// The nearest address, in whole kilometers.
pub fn spot_of(point: Point) -> Spot {
  x = (point.x - left_margin).round().to_int_clamped(0, map_width_km)
  y = (point.y - top_margin).round().to_int_clamped(0, map_height_km)
  spot.at_km(x, y)
}

pub fn is_on_map(point: Point) -> Bool { point_of(spot_of(point)).distance_to(point) < shore }

pub fn Point.shifted(self, dx: F64, dy: F64) -> Point { Point { x: @x + dx, y: @y + dy } }

pub fn Point.plus(self, shift: Point) -> Point { @shifted(shift.x, shift.y) }

pub fn Point.distance_to(self, other: Point) -> F64 { (other.x - @x).hypot(other.y - @y) }

pub fn Point.toward(self, other: Point, fraction: F64) -> Point {
  @shifted((other.x - @x) * fraction, (other.y - @y) * fraction)
}

// Houses, people and words are drawn larger on a small screen, so that they can still be read, and
// smaller on a map with many homes, so that they don't pile up.
pub fn sprite_scale(screen_width: F64, home_count: Int) -> F64 {
  for_screen = (760.0 / max(screen_width, 1.0)).clamp(1.0, 1.6)
  for_crowding = (10.0 / F64(max(home_count, 1))).sqrt().clamp(0.7, 1.0)
  for_screen * for_crowding
}

// The scales to try for a crowded map, from its usual one down. Up to 8 homes have to fit, whatever
// their names. More may overlap, so they stop while they can still be read.
pub fn sprite_scales(screen_width: F64, home_count: Int) -> List<F64> {
  usual = sprite_scale(screen_width, home_count)
  shares = List.filled_by(if home_count <= 8 { 6 } else { 3 }, step => F64(9 - step) / 10.0)
  smaller = shares.map(share => share * sprite_scale(screen_width, 1))
  [usual] + smaller.filter(scale => scale < usual)
}

expect [sprite_scale(900.0, 7), sprite_scale(900.0, 24), sprite_scale(360.0, 0)] == [1.0, 0.7, 1.6]
