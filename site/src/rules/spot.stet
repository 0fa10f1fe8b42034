// Places on the flat map. They are in whole meters, so that addresses compare exactly.
import json { Json }

pub const nanometers_per_meter = 1_000_000_000
pub const meters_per_km = 1000
pub const map_width_km = 1000
pub const map_height_km = 600

pub type East = Int where 0 <= it <= map_width_km * meters_per_km
pub type South = Int where 0 <= it <= map_height_km * meters_per_km

// It's measured from the map's north-west corner.
pub data Spot is Json { x: East, y: South }

pub fn at_km(x: Int, y: Int) -> Spot { Spot { x: x * meters_per_km, y: y * meters_per_km } }

// The spot on the map that's nearest to a point, which is given in meters.
pub fn nearest(x: F64, y: F64) -> Spot {
  Spot {
    x: x.round().to_int_clamped(0, map_width_km * meters_per_km),
    y: y.round().to_int_clamped(0, map_height_km * meters_per_km),
  }
}

// The straight-line distance in meters, rounded down.
pub fn distance(from: Spot, to: Spot) -> Int {
  spec square = (from.x - to.x) * (from.x - to.x) + (from.y - to.y) * (from.y - to.y)
  claim result >= 0 and result * result <= square < (result + 1) * (result + 1)

  (across, down) = (from.x - to.x, from.y - to.y)
  (across * across + down * down).isqrt()
}

// The same in nanometers, rounded down. Trips are added up in those, so that rounding doesn't
// decide between two totals.
pub fn trip(from: Spot, to: Spot) -> Int {
  spec square = (from.x - to.x) * (from.x - to.x) + (from.y - to.y) * (from.y - to.y)
  spec scaled = square * nanometers_per_meter * nanometers_per_meter
  claim result >= 0 and result * result <= scaled < (result + 1) * (result + 1)

  (across, down) = (from.x - to.x, from.y - to.y)
  square_root(i128(across * across + down * down) * nanometers_per_meter * nanometers_per_meter)
}

// It's rounded down. Floats give a guess that's within a step or two.
fn square_root(square: i128) -> Int {
  require square >= 0
  claim result >= 0 and result * result <= square < (result + 1) * (result + 1)

  var root = F64(square).sqrt().to_int_clamped(0, Int.max_value())
  while i128(root + 1) * (root + 1) <= square { root += 1 }
  while i128(root) * root > square { root -= 1 }
  root
}

pub fn in_meters(nanometers: Int) -> Int { nanometers / nanometers_per_meter }

expect trip(at_km(0, 0), at_km(1000, 600)) == 1_166_190_378_969_060
expect distance(at_km(10, 10), at_km(40, 50)) == 50_000
expect distance(at_km(0, 0), at_km(1000, 600)) == 1_166_190
expect nearest(-5.0, 9e9) == at_km(0, 600)
