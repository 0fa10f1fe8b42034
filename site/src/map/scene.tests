import ../families { family_with_neighbors }
import ../rules/crowd { Crowd, Household }
import ../rules/family { Home }
import ../rules/gathering { gather, guests_in }
import ../rules/model { Guest, Model }
import ../rules/sample { sample_family }
import ../rules/spot { Spot, at_km }
import ../rules/story

pub fn setting_in(
  year: Year,
  family: Family = sample_family(),
  lifted: PersonId? = none,
) -> Setting {
  Setting {
    family,
    year,
    gathering: gather(guests_in(family, year, lifted)),
    eras: story.eras(family, lifted),
    lifted,
    plan: Plan(family, sheet.sprite_scales(900.0, family.homes.size)),
  }
}

test "only the people who are present stand on the map, before their own door" {
  shown = Scene(setting_in(1961)).figures.filter(figure => figure.size > 0.0)
  expect shown.map(figure => figure.name) == ["Nell", "Tom", "Rosa"]
  expect shown.map(figure => figure.feet.x) == [186.0, 230.0, 274.0]
}

test "homes at one address stand side by side under one sign" {
  var family = sample_family()
  family.replace_home(1, Home { name: "Saltby", spot: at_km(150, 430) })
  houses = Scene(setting_in(2027, family: family)).houses[..2]
  expect houses.map(house => (house.sign?.lines.join(" ") else "", house.door.x))
    == [("Applegarth & Saltby", 230.0), ("", 280.0)]
}

test "pots that belong at a home are set beside it" {
  markers = Scene(setting_in(1960)).markers
  expect markers.map(marker => (marker.at.x, marker.base.x.round()))
    == [(230.0, 281.0), (230.0, 179.0), (230.0, 155.0)]
}

test "the trail has a stop for each year in which the followed pot moves" {
  trail = Scene(Setting { ..setting_in(2027), followed: :silver }).trail
  expect trail[..2] == [
    Stop { year: 1958, at: Point { x: 230.0, y: 540.0 } },
    Stop { year: 1979, at: Point { x: 296.0, y: 472.0 } },
  ]
}

test "a lifted person has no band, and each pot that they moved leaves a ghost" {
  whole = setting_in(1980)
  gathering = gather(guests_in(whole.family, 1980, 2))
  scene = Scene(Setting { ..whole, lifted: 2, gathering, whole_gathering: whole.gathering })
  expect scene.bands.map(band => Int(band.person)) == [0, 1, 3, 4]
  expect scene.ghosts.map(ghost => (ghost.pot, ghost.at.x)) == [(:silver, 296.0), (:copper, 395.0)]
}

fn flagged(setting: Setting) -> List<Int> {
  Scene(setting).houses.filter(house => house.is_host).map(house => Int(house.id))
}

test "each lived-in home at the host's address has a flag, but not a lifted person's" {
  var family = family_with_neighbors()
  family.replace_home(4, Home { name: "Lark Rise", spot: at_km(480, 90) })  // It's empty.
  expect flagged(setting_in(2027, family: family)) == [1, 3]
  expect flagged(setting_in(2027, family: family, lifted: 8)) == [3]
}

test "in any family, the flags are on the homes that a plain model would have host" (seed: u32) {
  plain = Model(seed)
  (family, lifts) = (plain.family(), plain.lifts())
  for year in model.first_year - 1..=model.last_year {
    lifted = lifts[year % lifts.size]
    setting = Setting {
      family,
      year,
      gathering: gather(guests_in(family, year, lifted)),
      eras: [],
      lifted,
    }

    expect flagged(setting) == model.hosting_homes(plain.guests(year, lifted))
  }
}

test "in any family, reunions add bunting to their own houses, and change nothing else" (
  seed: u32,
) {
  plain = Model(seed)
  (year, lifted) =
    (model.first_year - 1 + Int(seed % 11), plain.lifts()[Int(seed) % plain.lifts().size])
  [booked, blank] = [plain, Model { ..plain, parties: [] }].map(version => {
    Scene(setting_in(year, family: version.family(), lifted: lifted))
  }) else panic("there are two")

  venue = plain.party_in(year)?.home
  houses = blank.houses.map(house => House { ..house, has_bunting: venue == Int(house.id) })
  expect booked == Scene { ..blank, houses } and not blank.houses.any(house => house.has_bunting)
}

test "in any family, a house is bright just when a guest lives in it" (seed: u32) {
  plain = Model(seed)
  (family, year) = (plain.family(), model.first_year + Int(seed % 10))
  for lifted in plain.lifts() {
    guests = plain.guests(year, lifted)
    for house in Scene(setting_in(year, family: family, lifted: lifted)).houses {
      expect house.is_lived_in == guests.any(guest => guest.home == house.id)
      expect house.is_sign_faint == guests.all(guest => guest.address != plain.addresses[house.id])
    }
  }
}

// The eaves reach 24 to each side of a door, and a flag 42 to its left.
test "however many homes share an address, each house and its flag are on the sheet" {
  for east in [0, 500, 1000] {
    var family = Family()
    for count in 1..=24 {
      _ = family.add_home(Home { name: "No {count}", spot: at_km(east, 300) })
      for screen_width in [360.0, 1160.0] {
        scale = sheet.sprite_scale(screen_width, count)
        houses =
          Scene(Setting { ..setting_in(2027, family: family), plan: Plan(family, [scale]) }).houses
        expect houses.all(house => 42.0 * scale <= house.door.x <= sheet.width - 24.0 * scale)
        for at in 1..count {
          expect houses[at].door.x - houses[at - 1].door.x > 30.0 * scale
        }
      }
    }
  }
}

// pots.tests checks that this is the right place.
pub fn place_for(pot: Pot, guests: [Guest]) -> Spot? {
  pot.place(Crowd(guests.map(guest => Household { spot: guest.address, size: 1 })))
}

test "in any family, the trail is where the pot goes, year by year" (seed: u32, pot: Pot) {
  plain = Model(seed)
  lifted = plain.lifts()[Int(seed) % plain.lifts().size]
  setting = setting_in(model.last_year, family: plain.family(), lifted: lifted)
  var wanted = List<Stop>(), last: Spot? = none
  for year in model.first_year..=model.last_year {
    place = place_for(pot, plain.guests(year, lifted)) else continue
    if last != place { wanted.push(Stop { year, at: point_of(place) }) }
    last = place
  }

  scene = Scene(Setting { ..setting, followed: pot })
  expect scene.trail == wanted
  guests = plain.guests(model.last_year, lifted)
  expect scene.markers.map(marker => (marker.pot, marker.at))
    == Pot.all.filter_map(kind => place_for(kind, guests).map(place => (kind, point_of(place))))
}

test "homes at one address have the arcs, pots and trail of a single home" (seed: u32, pot: Pot) {
  plain = Model(seed)
  [apart, together] = [plain, plain.merged()].map(version => {
    Scene(Setting { ..setting_in(2016, family: version.family()), followed: pot })
  }) else panic("there are two")

  expect apart.bands == together.bands
  expect apart.markers == together.markers and apart.trail == together.trail
}
