import ../rules/model { Model }
import ./scene { Setting, setting_in }

test "in any family, a house that's put where another is drawn takes its address" (seed: u32) {
  family = Model(seed).family()
  layout = Plan(family, [[0.7, 1.0, 1.6][seed % 3]])
  houses = Scene(Setting { ..setting_in(model.last_year, family: family), plan: layout }).houses
  for dragged in family.homes.keys() {
    for house in houses {
      // A row can cover another address, and then either will do.
      wanted = houses
        .filter(other => other.door.distance_to(house.door) < 1.0)
        .map(other => family.homes[other.id].spot)
      expect wanted.has(landing(family, dragged, house.door, layout))
    }
  }
}
