import ../rules/family { Home }
import ../rules/gathering { gather, guests_in }
import ../rules/sample { sample_family }
import ../rules/spot { at_km }

pub fn setting_in(year: Year, family: Family = sample_family()) -> Setting {
  Setting { family, year, reunion: gather(guests_in(family, year, none)) }
}

test "only the people who are present stand on the map, before their own door" {
  shown = Scene(setting_in(1961)).figures.filter(figure => figure.size > 0.0)
  expect shown.map(figure => figure.name) == ["Nell", "Tom", "Rosa"]
  expect shown.map(figure => figure.feet.x) == [186.0, 230.0, 274.0]
}

test "homes at one address stand side by side under one sign" {
  var family = sample_family()
  family.replace_home(1, Home { name: "Saltby", spot: at_km(150, 430) })
  houses = Scene(setting_in(2027, family: family)).houses[..2]
  expect houses.map(house => (house.sign, house.door.x))
    == [("Applegarth & Saltby", 230.0), ("", 280.0)]
}
