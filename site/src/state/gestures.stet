// Presses, drags and clicks on the map. The family only changes when a drag is let go.
import widgets/toasts
import ../map/picking { Target }
import ../map/plan { Plan }
import ../map/scene { Scene }
import ../map/sheet { Point }
import ../rules/family { Home, PersonId }
import ../rules/person { HomeId }
import ../words
import ./album
import ./editing
import ./viewing

// A press that wanders less than this is a click.
const drag_threshold = 9.0

// No finger is quite still, so it has this many of the screen's pixels, however small the map is.
const finger_threshold = 6.0

// A swipe and a drag look alike, so a finger has to rest for this long to pick anything up.
const resting_time = 500ms
const time_to_catch_up = 50ms

// A mouse or a pen starts as `pressed`, and a finger as `resting`, which can't become a drag.
pub type Stage = pressed | resting | picked_up | dragging

pub data Grip {
  pointer: Int,
  target: Target,
  start: Point,
  now: Point,
  threshold: F64,
  lifted_before: PersonId?,
  stage: Stage,
}

var grip: Grip? = none

// It waits for the browser's click, or a finger's would land on the form that it had just opened.
var tapped: Grip? = none

pub live is_dragging = @grip?.stage is some(:dragging)
pub live holds_page_still = @grip is some(held) and held.stage != :resting

// What a finger has picked up, until it starts to drag that.
pub live picked_up: Target? = if @grip?.stage is some(:picked_up) { @grip?.target } else { none }

pub live carried_to: Point? = if @is_dragging and @grip?.target is some(:person(_)) {
  @grip?.now
} else {
  none
}

// A second finger is ignored.
pub fn press(event: PointerEvent, point: Point, scene: Scene) {
  if @grip is some(held) and held.pointer != event.id { return }
  cancel()
  (stage, threshold) = if event.touch {
    (Stage.resting, finger_threshold * sheet.width / event.width)
  } else {
    (Stage.pressed, drag_threshold * scene.scale)
  }

  @grip = Grip {
    pointer: event.id,
    target: picking.target_at(scene, point),
    start: point,
    now: point,
    threshold,
    lifted_before: viewing.lifted,
    stage,
  }

  pick_up_after_resting()
}

action pick_up_after_resting() {
  restart if running

  // A page that has been busy runs its overdue timers before it hears that the finger moved, so the
  // last of the wait has a timer of its own.
  await sleep(resting_time - time_to_catch_up)
  await sleep(time_to_catch_up)
  held = copy @grip else return
  if held.stage == :resting and held.target is :person(_) | :house(_) {
    @grip = Grip { ..held, stage: :picked_up }
    viewing.pause()
  }
}

pub fn drag(pointer: Int, point: Point, layout: Plan) {
  held = copy @grip else return
  if held.pointer != pointer { return }
  if held.stage != :dragging and held.start.distance_to(point) < held.threshold { return }

  // It's a swipe, which is left to the browser.
  if held.stage == :resting {
    @grip = none
    return
  }

  @grip = Grip { ..held, now: point, stage: :dragging }
  viewing.pause()
  match held.target {
    :person(id) => viewing.lift(id)
    :house(id) => try_out_address(id, point.x - held.start.x, point.y - held.start.y, layout)
    else => {}
  }
}

fn try_out_address(id: HomeId, dx: F64, dy: F64, layout: Plan) {
  home = album.saved_family.homes.get(id) else return
  door = layout.door_of(album.saved_family, id).shifted(dx, dy)
  address = picking.landing(album.saved_family, id, door, layout)
  album.try_out(id, Home { ..home, spot: address })
}

pub fn release(pointer: Int, scene: Scene) {
  held = copy @grip else return
  if held.pointer != pointer { return }
  @grip = none
  match held.target {
    _ if held.stage == :picked_up => {}
    _ if held.stage != :dragging => @tapped = held
    :person(id) => if picking.house_at(scene, held.now) is some(home) { move_in(id, home) }
    :house(_) => album.keep_trial()
    else => {}
  }
}

fn move_in(id: PersonId, home: HomeId) {
  viewing.put_back()
  year = viewing.year
  album.change(it => it.move_person(id, year, home)) catch refusal {
    toasts.show(words.explain(refusal), kind: :error)
  }
}

pub fn click() {
  held = @tapped.take() else return
  match held.target {
    :person(id) => viewing.toggle_lifted(id)
    :house(id) => editing.open(:home(id))
    :pot(pot) => viewing.follow(pot)
    :land => editing.open(:new_home(sheet.spot_of(held.start)))
    :sea => {}
  }
}

// Puts everything back as it was before the press.
pub fn cancel() {
  @tapped = none
  held = @grip.take() else return
  album.drop_trial()
  if held.lifted_before is some(id) { viewing.lift(id) } else { viewing.put_back() }
}

// A button that's let go in another window is never reported.
task cancel_on_leaving {
  loop {
    await Window.wait_for(["blur"])
    cancel()
  }
}
