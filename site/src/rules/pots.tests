import math
import random
import ./crowd { Household, household }
import ./spot { at_km }

fn places(households: [Household]) -> List<Spot> {
  Pot.all.filter_map(pot => pot.place(Crowd(households)))
}

test "with nobody there are no pots, and with one home they all sit on it" {
  expect places([]).is_empty()
  for corner in [household(0, 0), household(1000, 600, size: 3), household(512, 256)] {
    expect places([corner]) == [corner.spot, corner.spot, corner.spot]
  }
}

test "a majority holds the gold, shifts the silver and doesn't move the copper" {
  found = places([household(100, 300, size: 3), household(900, 300)])
  expect found == [at_km(100, 300), at_km(300, 300), at_km(500, 300)]
}

test "silver is rounded to the nearest meter, and a half goes east or south" {
  (corner, next) = (household(0, 0), Household { spot: Spot { x: 1, y: 2 }, size: 1 })
  expect places([corner, next])[1] == Spot { x: 1, y: 1 }
  expect places([corner, corner, next])[1] == Spot { x: 0, y: 1 }
}

test "gold sits where the diagonals of four homes cross" {
  homes = [household(0, 0), household(600, 600), household(0, 300), household(300, 0)]
  expect places(homes) == [at_km(150, 150), at_km(225, 225), at_km(300, 300)]
}

test "gold sees each side of a triangle at 120 degrees, and copper is as far from each corner" {
  // Gold is 300 / √3 km above the base, and the circle's radius is 312.5 km.
  found = places([household(200, 500), household(800, 500), household(500, 100)])
  expect found[0] == Spot { x: 500_000, y: 326_795 }
  expect found[2] == Spot { x: 500_000, y: 412_500 }
}

test "where a whole stretch ties, gold takes its middle" {
  homes = [household(0, 0), household(100, 50), household(300, 150), household(1000, 500)]
  expect median.tied_stretch(Crowd(homes)) == some((at_km(100, 50), at_km(300, 150)))
  expect places(homes)[0] == at_km(200, 100)
  expect median.tied_stretch(Crowd(homes[1..])) is none
}

test "gold finds the crossing of four homes that are almost in line" {
  homes = [household(0, 300), household(1000, 300), household(100, 299), household(300, 301)]
  expect distance(places(homes)[0], at_km(200, 300)) <= 1
}

test "everyone pulls gold alike, silver by their distance, and copper only from the rim" {
  homes = [household(100, 300), household(300, 300), household(900, 300)]
  crowd = Crowd(homes)
  pulls = Pot.all.map(pot => homes.map(home => pot.pull(crowd, at_km(500, 300), home.spot)))
  expect pulls == [[1.0, 1.0, 1.0], [1.0, 0.5, 1.0], [1.0, 0.0, 1.0]]
}

type Few = Int where 1 <= it <= 5
type Cell = Int where 0 <= it <= 4

test "no other point beats a pot at its own measure" (homes: List<(Spot, Few)>) {
  check_pots(homes.map(((spot, size)) => Household { spot, size }))
}

// A coarse grid often gives shared addresses, homes in line and four homes on a circle.
test "nor does one when the homes are on a grid" (homes: List<(Cell, Cell, Few)>) {
  check_pots(homes.map(((x, y, size)) => household(128 * x, 128 * y, size: size)))
}

test "nor when they are scattered all over the map" (seed: u32) {
  var rng = random.new(seed), homes = List<Household>()
  for _ in 0..rng.between(2, 24) { homes.push(household(rng.below(1001), rng.below(601))) }
  check_pots(homes)
}

// Rounding a pot to a meter can add up to a meter to each trip.
fn check_pots(homes: [Household]) {
  [gold, silver, copper] = places(homes) else return
  people = homes.sum(home => Int(home.size))
  for rival in rivals(gold, homes) {
    expect exact_total(homes, gold) <= exact_total(homes, rival) + F64(people)
  }

  for rival in rivals(copper, homes) {
    expect exact_longest(homes, copper) <= exact_longest(homes, rival) + 1.0
  }

  expect 2 * homes.sum(home => home.size * (home.spot.x - silver.x)).abs() <= people
  expect 2 * homes.sum(home => home.size * (home.spot.y - silver.y)).abs() <= people
}

// These are the homes, and rings of points from 10 m to 1,000 km around the pot.
fn rivals(pot: Spot, homes: [Household]) -> List<Spot> {
  var found = homes.map(home => home.spot)
  for power in 1..=6 {
    for degrees in 0..360 by 10 {
      (reach, angle) = (F64(10.pow(power)), F64(degrees).to_radians())
      found.push(spot.nearest(F64(pot.x) + reach * angle.cos(), F64(pot.y) + reach * angle.sin()))
    }
  }

  found
}

fn exact_trip(a: Spot, b: Spot) -> F64 { F64(a.x - b.x).hypot(F64(a.y - b.y)) }

fn exact_total(homes: [Household], place: Spot) -> F64 {
  math.sum_of(homes, home => F64(home.size) * exact_trip(home.spot, place))
}

fn exact_longest(homes: [Household], place: Spot) -> F64 {
  homes.map(home => exact_trip(home.spot, place)).max() else 0.0
}
