import ../rules/model { Model }
import ./scene { setting_in }

test "in any family, a house that's put where another is drawn takes its address" (seed: u32) {
  family = Model(seed).family()
  houses = Scene(setting_in(model.last_year, family: family)).houses
  for dragged, home in family.homes {
    for house in houses {
      if family.homes[house.id].spot == home.spot { continue }

      // A row can cover another address, and then either will do.
      wanted = houses
        .filter(other => other.door.distance_to(house.door) < 1.0)
        .map(other => family.homes[other.id].spot)
      expect wanted.has(landing(family, dragged, house.door))
    }
  }
}
