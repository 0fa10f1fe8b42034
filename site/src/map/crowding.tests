// Whether a scene can be read. The sizes here were measured from the drawings, and aren't shared
// with the code that lays them out.
import ../families
import ../rules/family { Family, Home, Reunion }
import ../rules/gathering { gather, guests_in }
import ../rules/person { Person, Stay }
import ../rules/pots { Pot }
import ../rules/sample { sample_family }
import ./lettering
import ./plan { Plan }
import ./scene { Scene, Setting, setting_in }
import ./sheet { Point, point_of }

pub data Ink { what: Text, left: F64, top: F64, right: F64, bottom: F64 }

fn ink(what: Str, at: Point, scale: F64, reach: (F64, F64, F64, F64)) -> Ink {
  Ink {
    what,
    left: at.x + reach.0 * scale,
    top: at.y + reach.1 * scale,
    right: at.x + reach.2 * scale,
    bottom: at.y + reach.3 * scale,
  }
}

pub fn ink_of(scene: Scene) -> List<Ink> {
  var found = List<Ink>()
  scale = scene.scale
  for house in scene.houses {
    found.push(ink("house {house.id}", house.door, scale, (-24.5, -38.0, 24.5, 1.0)))
    found.push(ink("house {house.id}", house.door, scale, (-7.5, -46.5, 7.5, -38.0)))
    if house.is_host {
      found.push(ink("house {house.id}", house.door, scale, (-42.0, -58.5, -15.0, -41.0)))
    }

    if house.has_bunting {
      found.push(ink("house {house.id}", house.door, scale, (-24.4, -28.3, 24.4, -7.0)))
    }

    if house.sign is some(sign) {
      (half, rise) = (sign.width / scale / 2.0, 23.75 * F64(sign.lines.size - 1))
      found.push(ink("sign {house.id}", sign.at, scale, (-half, -17.0 - rise, half, 5.0)))
    }
  }

  for figure in scene.figures.filter(figure => figure.size > 0.0) {
    (who, half) = ("person {figure.person}", lettering.tag_width(figure.name) / 2.0)
    found.push(ink(who, figure.feet, scale * figure.size, (-12.0, -36.5, 12.0, 1.0)))
    found.push(ink(who, figure.feet, scale, (-half, 4.0, half, 21.0)))
    if figure.is_lifted {
      found.push(ink(who, figure.feet, scale, (-19.0, -99.0, 19.0, -50.0)))
    }
  }

  for marker in scene.markers {
    size = if marker.pot == scene.followed { 1.15 } else { 0.85 }
    found.push(ink(marker.pot.name, marker.base, scale * size, (-19.0, -34.5, 19.0, 2.0)))
  }

  found
}

pub fn flaws(scene: Scene) -> List<Text> {
  var found = List<Text>()
  all = ink_of(scene)
  for at, one in all {
    if one.left < 0.0 or one.top < 0.0 or one.right > 1160.0 or one.bottom > 800.0 {
      found.push("{one.what} is off the sheet")
    }

    for other in all[..at] {
      if other.what != one.what
          and max(one.left, other.left) < min(one.right, other.right)
          and max(one.top, other.top) < min(one.bottom, other.bottom) {
        found.push("{one.what} covers {other.what}")
      }
    }
  }

  found
}

test "four homes in one district are clear of each other" {
  expect flaws(Scene(setting_in(2027, family: families.one_district()))) == []
}

test "a large household on the south coast is clear of its house and the pots" {
  expect flaws(Scene(setting_in(2027, family: families.south_coast()))) == []
}

test "someone who is lifted from a row floats clear of its sign and the pots" {
  expect flaws(Scene(setting_in(2027, family: families.shared_address(), lifted: 0))) == []
}

// One for each of a crowded family's years, with a reunion, and someone lifted in every other.
pub fn scenes_of(family: Family) -> List<Scene> {
  setting = setting_in(2000, family: family)
  List.filled_by(8, at => {
    year = 2000 + at
    present = family.residents(year)
    lifted = if at % 2 == 0 { some(present[at % present.size].person) } else { none }
    gathering = gather(guests_in(family, year, lifted))
    var booked = copy family
    booked.record_reunion(year, Reunion { home: at % family.homes.size })
    Scene(Setting { ..setting, family: booked, year, lifted, gathering, followed: Pot.all[at % 3] })
  })
}

test "with up to 8 homes and 12 people, nothing ever covers another or leaves the sheet" (
  seed: u32,
) {
  for scene in scenes_of(families.crowded(seed)) { expect flaws(scene) == [] }
}

fn expect_room_for_the_broadest(seed: u32) {
  var family = Family()
  for home in families.crowded(seed).homes.values() {
    _ = family.add_home(Home { ..home, name: "山".repeat(24) })
  }

  stays = List.filled_by(8, at => Stay { from: 2000 + at, home: at % family.homes.size })
  for _ in 0..12 {
    _ = family.add_person(Person("山".repeat(12), stays[0], moves: stays[1..], arrival: :joined))
  }

  for scene in scenes_of(family) { expect flaws(scene) == [] }
}

test "nothing is covered even if 12 with the broadest names go from home to home" (seed: u32) {
  expect_room_for_the_broadest(seed)
}

test "the broadest names find room on maps that have none at half size" {
  expect_room_for_the_broadest(u32(each(885, 1653, 1991, 2124)))
}

fn km_aside(family: Family) -> List<F64> {
  Scene(setting_in(2027, family: family)).houses
    .map(house => house.door.distance_to(point_of(family.homes[house.id].spot)))
}

test "a house that has room is at its address, and those in one district are near theirs" {
  expect km_aside(sample_family()) == List.filled(7, 0.0)
  corners = families.family_of([
    ("Nether Long Sutton Manor", 0, 0, "Al Bea Cy Di Ed Flo"),
    ("The Old Rectory", 1000, 600, "Christopher Christophe"),
    ("Ash", 500, 300, "Gus"),
    ("Elm", 575, 300, "Hal"),
  ])
  expect km_aside(corners) == List.filled(4, 0.0)
  district = km_aside(families.one_district())
  expect district[4..] == [0.0, 0.0] and district.all(km => km < 170.0)
}

test "on a crowded map, houses hold still, are tied to their addresses and have their people" (
  seed: u32,
) {
  family = families.crowded(seed)
  [first, later] = [
    setting_in(2000, family: family),
    setting_in(2007, family: family, lifted: 0),
  ].map(setting => Scene(setting)) else panic("there are two")
  expect first.houses.map(house => house.door) == later.houses.map(house => house.door)

  for home in family.homes.values() {
    address = point_of(home.spot)
    doors = first.houses
      .filter(house => family.homes[house.id].spot == home.spot)
      .map(house => house.door)
    (west, east) = (doors[0], doors[doors.size - 1])
    is_tied = first.leads.any(lead => lead.address == address and doors.has(lead.door))
    expect is_tied or (west.y == address.y and west.x <= address.x <= east.x)

    // Each row of people is right below the last, and reaches to their houses.
    people = family.residents(2000)
      .filter(resident => resident.spot == home.spot)
      .map(resident => first.figures[resident.person])
    var above = west.y
    for figure in people {
      expect above <= figure.feet.y < above + 61.0
      above = figure.feet.y
      row = people.filter(other => other.feet.y == above).map(other => other.feet.x)
      expect row[0] < east.x + 60.0 and row[row.size - 1] > west.x - 60.0
    }
  }
}

test "where houses are drawn changes no pot's place, flag, pull or trail" (seed: u32, pot: Pot) {
  setting = Setting { ..setting_in(2003, family: families.crowded(seed)), followed: pot }
  (apart, heaped) = (Scene(setting), Scene(Setting { ..setting, plan: Plan {} }))
  expect apart.markers.map(marker => marker.at) == heaped.markers.map(marker => marker.at)
  expect apart.houses.map(house => house.is_host) == heaped.houses.map(house => house.is_host)
  expect apart.bands.map(band => (band.address, band.width))
    == heaped.bands.map(band => (band.from, band.width))
  expect apart.trail == heaped.trail
}
