// The map is two canvases. The land is painted once for each size, and the family on top of it.
import browser
import ../map/land
import ../map/motion
import ../map/painter
import ../map/strokes
import ../map/scene { Scene, Setting }
import ../map/sheet
import ../state/album
import ../state/viewing

// In this time, everything covers about two thirds of the way that it has left.
const glide_ms = 140.0

var screen_width = sheet.width

live target = Scene(Setting {
  family: album.family,
  year: viewing.year,
  reunion: viewing.reunion,
  eras: viewing.eras,
  followed: viewing.followed,
  lifted: viewing.lifted,
  whole_reunion: viewing.whole_reunion,
  scale: sheet.sprite_scale(@screen_width),
})

// This changes with the layout, and when the window is zoomed or goes to another screen.
fn pixels_across(canvas: HTMLCanvasElement) -> F64 {
  F64(canvas.client_width) * window.device_pixel_ratio
}

fn keep_land_painted(canvas: HTMLCanvasElement) {
  var painted_pixels = -1.0
  loop {
    if pixels_across(canvas) != painted_pixels {
      painted_pixels = pixels_across(canvas)
      @screen_width = F64(canvas.client_width)
      land.paint(strokes.fresh_pen(canvas) else return)
    }

    _ = await Window.next_frame()
  }
}

// A scene that's at rest isn't painted again.
fn animate(canvas: HTMLCanvasElement) {
  var shown = @target, painted_pixels = -1.0
  var last_frame = await Window.next_frame()
  loop {
    now = await Window.next_frame()
    if shown != @target or pixels_across(canvas) != painted_pixels {
      shown = motion.approach(shown, @target, glide_fraction(now - last_frame))
      painted_pixels = pixels_across(canvas)
      painter.paint(strokes.fresh_pen(canvas) else return, shown)
    }

    last_frame = now
  }
}

fn glide_fraction(elapsed_ms: F64) -> F64 {
  if Window.matches_media("(prefers-reduced-motion: reduce)") { return 1.0 }
  1.0 - (-elapsed_ms / glide_ms).exp()
}

pub view MapView() {
  <div class="map">
    <canvas aria-hidden="true" on.mount={await keep_land_painted(element)}></canvas>
    <canvas
      id="map"
      role="img"
      aria-label="The family’s map in {viewing.year}"
      on.mount={await animate(element)}
    ></canvas>
  </div>
}
