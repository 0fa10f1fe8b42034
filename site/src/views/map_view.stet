// The map is two canvases. The land is painted once for each size, and the family on top of it.
import browser
import ../map/land
import ../map/painter
import ../map/pen
import ../map/scene { Scene, Setting }
import ../map/sheet
import ../state/album
import ../state/viewing

var screen_width = sheet.width

live target = Scene(Setting {
  family: album.family,
  year: viewing.year,
  reunion: viewing.reunion,
  scale: sheet.sprite_scale(@screen_width),
})

// This changes with the layout, and when the window is zoomed or goes to another screen.
fn pixels_across(canvas: HTMLCanvasElement) -> F64 {
  F64(canvas.client_width) * window.device_pixel_ratio
}

fn keep_land_painted(canvas: HTMLCanvasElement) {
  var painted_pixels = -1.0
  loop {
    if pixels_across(canvas) != painted_pixels {
      painted_pixels = pixels_across(canvas)
      @screen_width = F64(canvas.client_width)
      land.paint(pen.fresh(canvas) else return)
    }

    _ = await Window.next_frame()
  }
}

fn animate(canvas: HTMLCanvasElement) {
  loop {
    _ = await Window.next_frame()
    painter.paint(pen.fresh(canvas) else return, @target)
  }
}

pub view MapView() {
  <div class="map">
    <canvas aria-hidden="true" on.mount={await keep_land_painted(element)}></canvas>
    <canvas
      id="map"
      role="img"
      aria-label="The family’s map in {viewing.year}"
      on.mount={await animate(element)}
    ></canvas>
  </div>
}
