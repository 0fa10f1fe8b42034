import ./scene { Scene, Setting, setting_in }

fn widths(pot: Pot) -> List<F64> {
  Scene(Setting { ..setting_in(1980), followed: pot }).bands.map(band => band.width.round_to(2))
}

// In 1980 Rosa is the only one of five who has left Applegarth, so she's four times as far from
// the average as the others.
test "a band's width is its person's pull on the pot that's followed" {
  expect widths(:gold) == [14.0, 14.0, 14.0, 14.0, 14.0]
  expect widths(:silver) == [3.5, 3.5, 14.0, 3.5, 3.5]
}

test "only the farthest have a band to the copper" {
  scene = Scene(Setting { ..setting_in(1990), followed: :copper })
  pulling = scene.bands.filter(band => band.width > 0.0).map(band => Int(band.person))
  expect pulling == [3, 4]  // Felix is at Saltby, and June is at Port Ember.
}

test "a band runs from its home to the pot" {
  band = Band { person: 0, from: Point { x: 200.0, y: 400.0 }, width: 0.0, lane: 0.0, bow: 1.0 }
  outline = band.outline(Point { x: 600.0, y: 500.0 }, 1.0)
  expect outline[0] == Point { x: 200.0, y: 380.0 }
  expect outline[segments].distance_to(Point { x: 600.0, y: 482.0 }) < 0.001
}
