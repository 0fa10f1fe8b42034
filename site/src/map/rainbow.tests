import ../rules/family { Home }
import ../rules/gathering { gather, guests_in }
import ../rules/model { Guest, Model }
import ../rules/sample { sample_family }
import ../rules/spot { Spot, at_km }
import ./scene { Scene, Setting, place_for, setting_in }

fn widths(pot: Pot) -> List<F64> {
  Scene(Setting { ..setting_in(1980), followed: pot }).bands.map(band => band.width.round_to(2))
}

// In 1980 Rosa is the only one of five who has left Applegarth, so she's four times as far from
// the average as the others.
test "a band's width is its person's pull on the pot that's followed" {
  expect widths(:gold) == [14.0, 14.0, 14.0, 14.0, 14.0]
  expect widths(:silver) == [3.5, 3.5, 14.0, 3.5, 3.5]
}

test "only the farthest have a band to the copper" {
  scene = Scene(Setting { ..setting_in(1990), followed: :copper })
  pulling = scene.bands.filter(band => band.width > 0.0).map(band => Int(band.person))
  expect pulling == [3, 4]  // Felix is at Saltby, and June is at Port Ember.
}

test "a band runs from its home to the pot" {
  from = Point { x: 200.0, y: 400.0 }
  band = Band { person: 0, address: from, from, width: 0.0, lane: 0.0, bow: 1.0 }
  outline = band.outline(Point { x: 600.0, y: 500.0 }, 1.0)
  expect outline[0] == Point { x: 200.0, y: 380.0 }
  expect outline[segments].distance_to(Point { x: 600.0, y: 482.0 }) < 0.001
}

test "two large households at one address narrow their bands to fit one rainbow" {
  var family = sample_family()
  family.replace_home(1, Home { name: "Saltby", spot: at_km(150, 430) })
  for id in 2..=8 { family.move_person(id, 2027, id % 2) }
  scene = Scene(setting_in(2027, family: family))
  expect scene.bands.map(band => band.width) == List.filled(9, 10.0)
  expect scene.bands[..7].map(band => band.lane) == [30.0, 20.0, 10.0, 0.0, -10.0, -20.0, -30.0]
}

fn plain_pull(pot: Pot, guests: [Guest], place: Spot, address: Spot) -> F64 {
  (trip, longest) = (model.trip(address, place), model.longest_to(guests, place))
  if pot == :gold or longest == 0 { return 1.0 }
  if pot == :silver { return F64(trip) / F64(longest) }
  if longest - trip <= 3 { 1.0 } else { 0.0 }
}

test "in any family, each guest has one band, as broad as their pull" (seed: u32, pot: Pot) {
  plain = Model(seed)
  (family, lifts) = (plain.family(), plain.lifts())
  for year in model.first_year..=model.last_year {
    lifted = lifts[year % lifts.size]
    guests = plain.guests(year, lifted)
    place = place_for(pot, guests) else continue
    gathering = gather(guests_in(family, year, lifted))
    drawn = Scene(Setting { family, year, gathering, eras: [], followed: pot, lifted }).bands
    expect drawn.map(band => (Int(band.person), band.from))
      == guests.map(guest => (guest.person, point_of(guest.address)))

    // Somebody always has the full pull, so the broadest band gives the scale.
    broadest = drawn.map(band => band.width).max() else panic("there's a guest")
    expect broadest >= 8.0
    for at, band in drawn {
      expect (band.width / broadest).is_near(
        plain_pull(pot, guests, place, guests[at].address),
        1e-9,
      )
      expect_side_by_side(drawn.filter(other => other.from == band.from))
      expect band.outline(point_of(place), 1.0)
        .all(point => point.x.is_finite() and point.y.is_finite())
    }
  }
}

// An address's bands neither overlap nor leave a gap, and together they are centered on it.
fn expect_side_by_side(rainbow: [Band]) {
  var side = rainbow[0].width * F64(rainbow.size) / 2.0
  expect side <= widest_rainbow / 2.0 + 1e-9
  for band in rainbow {
    expect (band.lane + band.width / 2.0).is_near(side, 1e-9)
    side -= band.width
  }
}
