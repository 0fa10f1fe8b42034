// What's under the pointer, and where a dragged house lands.
import ../rules/family { Family, PersonId }
import ../rules/person { HomeId }
import ../rules/pots { Pot }
import ../rules/spot { Spot }
import ./plan { Plan, terrace_at }
import ./scene { Scene }
import ./sheet { Point }

// A house that's dragged this near to another takes the same address.
const snap_reach = 20.0

pub type Target = person(PersonId) | house(HomeId) | pot(Pot) | land | sea

// Of the things that are in reach, the nearest wins.
pub fn target_at(scene: Scene, point: Point) -> Target {
  var middles = List<(Target, Point)>()
  for figure in scene.figures {
    if figure.size > 0.0 {
      middles.push((:person(figure.person), figure.feet.shifted(0.0, -12.0 * scene.scale)))
    }

    if figure.is_lifted {
      middles.push((:person(figure.person), figure.feet.shifted(0.0, -70.0 * scene.scale)))
    }
  }

  for marker in scene.markers {
    middles.push((:pot(marker.pot), marker.base.shifted(0.0, -15.0 * scene.scale)))
  }

  for house in scene.houses {
    middles.push((:house(house.id), house.door.shifted(0.0, -22.0 * scene.scale)))
  }

  nearest(middles, point, 32.0 * scene.scale) else if sheet.is_on_map(point) { :land } else { :sea }
}

// The house that a person would move to if they were let go here.
pub fn house_at(scene: Scene, point: Point) -> HomeId? {
  middles = scene.houses.map(house => (house.id, house.door.shifted(0.0, -22.0 * scene.scale)))
  nearest(middles, point, 42.0 * scene.scale)
}

// It goes by where the houses are drawn. One that's put back in its own row, or where it was drawn
// aside, stays at that address.
pub fn landing(family: Family, dragged: HomeId, door: Point, layout: Plan) -> Spot {
  address = family.homes[dragged].spot
  can_go_back = terrace_at(family, address).size > 1 or layout.is_aside(address)
  doors = family.homes.keys()
    .filter(id => id != dragged or can_go_back)
    .map(id => (family.homes[id].spot, layout.door_of(family, id)))
  nearest(doors, door, snap_reach) else sheet.spot_of(door)
}

fn nearest<T: Copy>(choices: [(T, Point)], point: Point, reach: F64) -> T? {
  var best: T? = none, least = reach
  for (choice, at) in choices {
    if at.distance_to(point) < least { (best, least) = (some(choice), at.distance_to(point)) }
  }

  best
}
