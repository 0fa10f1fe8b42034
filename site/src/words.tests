import ./rules/length { Meters }
import ./rules/sample { sample_family }
import ./rules/spot { at_km }

expect [499, 500, 1_234_567].map(meters => km(Meters(meters))) == ["0 km", "1 km", "1,235 km"]
expect listed(["Ada"]) == "Ada" and listed(["Ada", "Ben", "Cy"]) == "Ada, Ben and Cy"

test "a place is told from the nearest home" {
  family = sample_family()
  expect whereabouts(family, at_km(100, 150)) == "at Saltby"
  expect whereabouts(family, at_km(100, 110)) == "40 km north of Saltby"
  expect whereabouts(family, at_km(70, 190)) == "50 km south-west of Saltby"
  expect whereabouts(family, at_km(60, 149)) == "40 km west of Saltby"
}

expect [280, -320, 0, -1234].map(shown => balance(Kilometers(shown)))
  == ["+280 km", "−320 km", "0 km", "−1,234 km"]
