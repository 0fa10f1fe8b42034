// Presses, drags and clicks on the map. The family only changes when a drag is let go.
import widgets/toasts
import ../map/picking { Target }
import ../map/plan { Plan }
import ../map/scene { Scene }
import ../map/sheet { Point }
import ../rules/family { Home, PersonId }
import ../rules/person { HomeId }
import ../words
import ./album
import ./editing
import ./viewing

// A press that wanders less than this is a click.
const drag_threshold = 9.0

pub data Grip {
  pointer: Int,
  target: Target,
  start: Point,
  now: Point,
  lifted_before: PersonId?,
  is_dragging: Bool = false,
}

var grip: Grip? = none

// It waits for the browser's click, or a finger's would land on the form that it had just opened.
var tapped: Grip? = none

pub live is_dragging = @grip?.is_dragging else false

pub live carried_to: Point? = if @is_dragging and @grip?.target is some(:person(_)) {
  @grip?.now
} else {
  none
}

// A second finger is ignored.
pub fn press(pointer: Int, point: Point, scene: Scene) {
  if @grip is some(held) and held.pointer != pointer { return }
  cancel()
  target = picking.target_at(scene, point)
  @grip = Grip { pointer, target, start: point, now: point, lifted_before: viewing.lifted }
}

pub fn drag(pointer: Int, point: Point, layout: Plan) {
  held = copy @grip else return
  if held.pointer != pointer { return }
  if not held.is_dragging and held.start.distance_to(point) < drag_threshold * layout.scale {
    return
  }

  @grip = Grip { ..held, now: point, is_dragging: true }
  viewing.pause()
  match held.target {
    :person(id) => viewing.lift(id)
    :house(id) => try_out_address(id, point.x - held.start.x, point.y - held.start.y, layout)
    else => {}
  }
}

fn try_out_address(id: HomeId, dx: F64, dy: F64, layout: Plan) {
  home = album.saved_family.homes.get(id) else return
  door = layout.door_of(album.saved_family, id).shifted(dx, dy)
  address = picking.landing(album.saved_family, id, door, layout)
  album.try_out(id, Home { ..home, spot: address })
}

pub fn release(pointer: Int, scene: Scene) {
  held = copy @grip else return
  if held.pointer != pointer { return }
  @grip = none
  match held.target {
    _ if not held.is_dragging => @tapped = held
    :person(id) => if picking.house_at(scene, held.now) is some(home) { move_in(id, home) }
    :house(_) => album.keep_trial()
    else => {}
  }
}

fn move_in(id: PersonId, home: HomeId) {
  viewing.put_back()
  year = viewing.year
  album.change(it => it.move_person(id, year, home)) catch refusal {
    toasts.show(words.explain(refusal), kind: :error)
  }
}

pub fn click() {
  held = @tapped.take() else return
  match held.target {
    :person(id) => viewing.toggle_lifted(id)
    :house(id) => editing.open(:home(id))
    :pot(pot) => viewing.follow(pot)
    :land => editing.open(:new_home(sheet.spot_of(held.start)))
    :sea => {}
  }
}

// Puts everything back as it was before the press.
pub fn cancel() {
  @tapped = none
  held = @grip.take() else return
  album.drop_trial()
  if held.lifted_before is some(id) { viewing.lift(id) } else { viewing.put_back() }
}

// A button that's let go in another window is never reported.
task cancel_on_leaving {
  loop {
    await Window.wait_for(["blur"])
    cancel()
  }
}
