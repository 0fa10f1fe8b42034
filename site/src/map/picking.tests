import ../families
import ../rules/model { Model }
import ./crowding
import ./scene { Setting, setting_in }

test "in any family, a house that's put where another is drawn takes its address" (seed: u32) {
  family = Model(seed).family()
  layout = Plan(family, [[0.7, 1.0, 1.6][seed % 3]])
  houses = Scene(Setting { ..setting_in(model.last_year, family: family), plan: layout }).houses
  for dragged in family.homes.keys() {
    for house in houses {
      expect landing(family, dragged, house.door, layout) == family.homes[house.id].spot
    }
  }
}

fn expect_each_part_picked(seed: u32) {
  scene = crowding.scenes_of(families.crowded(seed))[seed % 8]
  for ink in crowding.ink_of(scene) {
    for (x, y) in [(ink.left + 1.0, ink.top + 1.0), (ink.right - 1.0, ink.bottom - 1.0)] {
      picked = match target_at(scene, Point { x, y }) {
        :person(id) => "person {id}"
        :house(id) if house_at(scene, Point { x, y }) == id => "house {id}"
        :pot(pot) => pot.name
        else => "nothing"
      }

      expect picked == ink.what.replace("sign", "house")
    }
  }
}

test "on a crowded map, a click or a drop on any part of a thing picks that very thing" (
  seed: u32,
) {
  expect_each_part_picked(seed)
}

test "a row's sign picks its first house, even where another would fly a flag" {
  expect_each_part_picked(49524139)
}
