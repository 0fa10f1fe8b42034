// Places on the flat map. They are in whole meters, so that addresses compare exactly.
import json { Json }
import ./length { Meters, Nanometers, meters_per_km, nanometers_per_meter }

pub const map_width_km = 1000
pub const map_height_km = 600

pub type East = Int where 0 <= it <= map_width_km * meters_per_km
pub type South = Int where 0 <= it <= map_height_km * meters_per_km

// It's measured in meters from the map's north-west corner.
pub data Spot is Json { x: East, y: South }

pub fn at_km(x: Int, y: Int) -> Spot { Spot { x: x * meters_per_km, y: y * meters_per_km } }

// The reverse of `at_km`, to the nearest kilometer.
pub fn Spot.in_km(self) -> (Int, Int) { (Int(Meters(@x).whole_km()), Int(Meters(@y).whole_km())) }

// The spot on the map that's nearest to a point, which is given in meters.
pub fn nearest(x: F64, y: F64) -> Spot {
  Spot {
    x: x.round().to_int_clamped(0, map_width_km * meters_per_km),
    y: y.round().to_int_clamped(0, map_height_km * meters_per_km),
  }
}

// The straight-line distance, rounded down.
pub fn distance(from: Spot, to: Spot) -> Meters {
  spec square = (from.x - to.x) * (from.x - to.x) + (from.y - to.y) * (from.y - to.y)
  spec root = Int(result)
  claim root >= 0 and root * root <= square < (root + 1) * (root + 1)

  (across, down) = (from.x - to.x, from.y - to.y)
  Meters((across * across + down * down).isqrt())
}

// The same, finely enough to be added up.
pub fn trip(from: Spot, to: Spot) -> Nanometers {
  spec square = (from.x - to.x) * (from.x - to.x) + (from.y - to.y) * (from.y - to.y)
  spec scaled = square * nanometers_per_meter * nanometers_per_meter
  spec root = Int(result)
  claim root >= 0 and root * root <= scaled < (root + 1) * (root + 1)

  (across, down) = (from.x - to.x, from.y - to.y)
  square_meters = i128(across * across + down * down)
  Nanometers(square_root(square_meters * nanometers_per_meter * nanometers_per_meter))
}

// It's rounded down. Floats give a guess that's within a step or two.
fn square_root(square: i128) -> Int {
  require square >= 0
  claim result >= 0 and result * result <= square < (result + 1) * (result + 1)

  var root = F64(square).sqrt().to_int_clamped(0, Int.max_value())
  while i128(root + 1) * (root + 1) <= square { root += 1 }
  while i128(root) * root > square { root -= 1 }
  root
}

expect trip(at_km(0, 0), at_km(1000, 600)) == 1_166_190_378_969_060
expect distance(at_km(10, 10), at_km(40, 50)) == 50_000
expect distance(at_km(0, 0), at_km(1000, 600)) == 1_166_190
expect nearest(-5.0, 9e9) == at_km(0, 600)
