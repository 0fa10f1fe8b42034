// Places on the flat map. They are in whole meters, so that totals of travel compare exactly.
import json { Json }

pub const meters_per_km = 1000
pub const map_width_km = 1000
pub const map_height_km = 600

pub type East = Int where 0 <= it <= map_width_km * meters_per_km
pub type South = Int where 0 <= it <= map_height_km * meters_per_km

// It's measured from the map's north-west corner.
pub data Spot is Json { x: East, y: South }

pub fn at_km(x: Int, y: Int) -> Spot { Spot { x: x * meters_per_km, y: y * meters_per_km } }

// The spot on the map that's nearest to a point, which is given in meters.
pub fn nearest(x: F64, y: F64) -> Spot {
  Spot {
    x: x.round().to_int_clamped(0, map_width_km * meters_per_km),
    y: y.round().to_int_clamped(0, map_height_km * meters_per_km),
  }
}

// The straight-line distance in meters, rounded down.
pub fn distance(from: Spot, to: Spot) -> Int {
  spec square = (from.x - to.x) * (from.x - to.x) + (from.y - to.y) * (from.y - to.y)
  claim result >= 0 and result * result <= square < (result + 1) * (result + 1)

  (across, down) = (from.x - to.x, from.y - to.y)
  (across * across + down * down).isqrt()
}

expect distance(at_km(10, 10), at_km(40, 50)) == 50_000
expect distance(at_km(0, 0), at_km(1000, 600)) == 1_166_190
expect nearest(-5.0, 9e9) == at_km(0, 600)
