// The map is two canvases. The land is painted once for each size, and the family on top of it.
import browser
import ../map/land
import ../map/motion
import ../map/painter
import ../map/strokes
import ../map/picking { Target }
import ../map/plan { Plan }
import ../map/scene { Scene, Setting }
import ../map/sheet { Point }
import ../state/album
import ../state/gestures
import ../state/viewing

// In this time, everything covers about two thirds of the way that it has left.
const glide_ms = 140.0

var screen_width = sheet.width

live scales = sheet.sprite_scales(@screen_width, album.saved_family.homes.size)

// It leaves out a drag that's under way, so the other houses hold still to be dropped on.
live layout = Plan(album.saved_family, @scales)

live target = Scene(Setting {
  family: album.family,
  year: viewing.year,
  gathering: viewing.gathering,
  eras: viewing.eras,
  followed: viewing.followed,
  lifted: viewing.lifted,
  picked_up: gestures.picked_up,
  carried_to: gestures.carried_to,
  whole_gathering: viewing.whole_gathering,
  plan: @layout,
})

// This changes with the layout, and when the window is zoomed or goes to another screen.
fn pixels_across(canvas: HTMLCanvasElement) -> F64 {
  F64(canvas.client_width) * window.device_pixel_ratio
}

fn keep_land_painted(canvas: HTMLCanvasElement) {
  var painted_pixels = -1.0
  loop {
    if pixels_across(canvas) != painted_pixels {
      painted_pixels = pixels_across(canvas)
      @screen_width = F64(canvas.client_width)
      land.paint(strokes.fresh_pen(canvas) else return)
    }

    _ = await Window.next_frame()
  }
}

// A scene that's at rest isn't painted again.
fn animate(canvas: HTMLCanvasElement) {
  var shown = @target, painted_pixels = -1.0
  var last_frame = await Window.next_frame()
  loop {
    now = await Window.next_frame()
    if shown != @target or pixels_across(canvas) != painted_pixels {
      shown = motion.approach(shown, @target, glide_fraction(now - last_frame))
      painted_pixels = pixels_across(canvas)
      painter.paint(strokes.fresh_pen(canvas) else return, shown)
    }

    last_frame = now
  }
}

// The style lets a finger scroll the page, and no change to it counts once a touch has begun. So a
// drag refuses the scrolling itself, even of a second finger that's off the map.
fn hold_page_still_for_drags() {
  document.on_touchmove(
    event => if gestures.holds_page_still and event.cancelable { event.prevent_default() },
    passive: false,
  )
}

fn glide_fraction(elapsed_ms: F64) -> F64 {
  if Window.matches_media("(prefers-reduced-motion: reduce)") { return 1.0 }
  1.0 - (-elapsed_ms / glide_ms).exp()
}

fn point_under(event: PointerEvent) -> Point {
  Point { x: event.x * sheet.width / event.width, y: event.y * sheet.height / event.height }
}

table cursor_over(thing: Target) -> Literal {
  :person(_) or :house(_) => "grab"
  :pot(_)                 => "pointer"
  :land                   => "cell"
  :sea                    => "default"
}

pub view MapView() {
  var hovered = Target.sea

  <div class="map">
    <canvas aria-hidden="true" on.mount={await keep_land_painted(element)}></canvas>
    // allow(a11y): The cards and the tables do all that a click here does, by keyboard too.
    <canvas
      id="map"
      role="img"
      aria-label="The family’s map in {viewing.year}"
      style.cursor={if gestures.is_dragging { "grabbing" } else { cursor_over(@hovered) }}
      on.pointerdown={if event.button == 0 { gestures.press(event, point_under(event), @target) }}
      on.pointermove={
        @hovered = picking.target_at(@target, point_under(event))
        gestures.drag(event.id, point_under(event), @layout)
      }
      on.pointerup={gestures.release(event.id, @target)}
      on.pointercancel={gestures.cancel()}
      on.click={gestures.click()}
      on.contextmenu={if event.touch { event.prevent_default() }}
      on.mount={
        hold_page_still_for_drags()
        await animate(element)
      }
    ></canvas>
  </div>
}
