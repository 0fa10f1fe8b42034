import ./scene { setting_in }

test "a scene glides to the one that's wanted, and then comes to rest on it" {
  wanted = Scene(setting_in(2027))
  var shown = approach(Scene(setting_in(1960)), wanted, 0.2)
  expect shown != wanted
  for _ in 0..60 { shown = approach(shown, wanted, 0.2) }
  expect shown == wanted
}
