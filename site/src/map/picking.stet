// What's under the pointer, and where a dragged house lands.
import ../rules/family { Family, PersonId }
import ../rules/person { HomeId }
import ../rules/pots { Pot }
import ../rules/spot { Spot }
import ./plan { Plan, terrace_at }
import ./room { Rect }
import ./scene { House, Scene, pot_extent }
import ./sheet { Point }

// A house that's dragged this near to another takes the same address.
const snap_reach = 20.0

pub type Target = person(PersonId) | house(HomeId) | pot(Pot) | land | sea

// Something that can be picked, by its middle or by any part of it that's drawn.
data Choice<T> { thing: T, middle: Point, parts: List<Rect> = [] }

pub fn target_at(scene: Scene, point: Point) -> Target {
  var choices = List<Choice<Target>>()
  scale = scene.scale
  for figure in scene.figures.filter(figure => figure.size > 0.0) {
    thing = Target.person(figure.person)
    choices.push(Choice {
      thing,
      middle: figure.feet.shifted(0.0, -12.0 * scale),
      parts: figure.extents(scale),
    })

    if figure.is_lifted {
      choices.push(Choice { thing, middle: figure.feet.shifted(0.0, -70.0 * scale) })
    }
  }

  for marker in scene.markers {
    (middle, extent) = (marker.base.shifted(0.0, -15.0 * scale), pot_extent(marker.base, scale))
    choices.push(Choice { thing: :pot(marker.pot), middle, parts: [extent] })
  }

  for house in scene.houses {
    choices.push(choice_of(house, Target.house(house.id), scale))
  }

  nearest(choices, point, 32.0 * scale) else if sheet.is_on_map(point) { :land } else { :sea }
}

// The house that a person would move to if they were let go here.
pub fn house_at(scene: Scene, point: Point) -> HomeId? {
  choices = scene.houses.map(house => choice_of(house, house.id, scene.scale))
  nearest(choices, point, 42.0 * scene.scale)
}

fn choice_of<T>(house: House, take thing: T, scale: F64) -> Choice<T> {
  Choice {
    thing,
    middle: house.door.shifted(0.0, -22.0 * scale),
    parts: house.extents(scale, has_flag: house.is_host),
  }
}

// It goes by where the houses are drawn. One that's put back in its own row, or where it was drawn
// aside, stays at that address.
pub fn landing(family: Family, dragged: HomeId, door: Point, layout: Plan) -> Spot {
  address = family.homes[dragged].spot
  can_go_back = terrace_at(family, address).size > 1 or layout.is_aside(address)
  doors = family.homes.keys()
    .filter(id => id != dragged or can_go_back)
    .map(id => Choice { thing: family.homes[id].spot, middle: layout.door_of(family, id) })
  nearest(doors, door, snap_reach) else sheet.spot_of(door)
}

// What's drawn at the point comes before what's only in reach of it, and then the nearest wins.
fn nearest<T: Copy>(choices: [Choice<T>], point: Point, reach: F64) -> T? {
  under = choices.filter(choice => choice.parts.any(part => part.has(point)))
  near = choices.filter(choice => choice.middle.distance_to(point) < reach)
  rivals = if under.is_empty() { near } else { under }
  rivals.min_by(choice => choice.middle.distance_to(point))?.thing
}
