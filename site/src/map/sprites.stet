// The small drawings. Each stands on its own origin.
import browser
import ../colors
import ./strokes { Pen, fill, fill_and_ink, oval, polygon, stamp, stroke }
import ./room { Rect }
import ./sheet { Point }

// The room that each takes, without its shadow.
const house_extent = Rect { left: -25.0, top: -47.0, right: 25.0, bottom: 1.0 }
const flag_extent = Rect { left: -43.0, top: -59.0, right: -15.0, bottom: -41.0 }
pub const figure_extent = Rect { left: -12.0, top: -36.5, right: 12.0, bottom: 1.0 }
pub const balloon_extent = Rect { left: -19.0, top: -99.0, right: 19.0, bottom: -36.5 }
pub const pot_extent = Rect { left: -19.0, top: -35.0, right: 19.0, bottom: 2.0 }
pub const dot_extent = Rect { left: -7.0, top: -7.0, right: 7.0, bottom: 7.0 }

pub const followed_pot_size = 1.15

pub fn house_extents(door: Point, scale: F64, has_flag: Bool = true) -> List<Rect> {
  parts: List<Rect> = if has_flag { [house_extent, flag_extent] } else { [house_extent] }
  parts.map(rect => rect.stamped(door, scale: scale))
}

pub fn house(pen: Pen, is_lived_in: Bool) {
  if not is_lived_in { pen.global_alpha = 0.4 }
  shadow(pen, 27.0)
  polygon(pen, [(-18.0, 0.0), (-18.0, -26.0), (18.0, -26.0), (18.0, 0.0)])
  fill_and_ink(pen, "#fffdf6")
  polygon(pen, [(-24.0, -24.0), (0.0, -46.0), (24.0, -24.0)])
  fill_and_ink(pen, if is_lived_in { "#b9593f" } else { "#b3a88f" })
  polygon(pen, [(-12.0, 0.0), (-12.0, -16.0), (-2.0, -16.0), (-2.0, 0.0)])
  fill_and_ink(pen, "#7b5b3c")
  polygon(pen, [(4.0, -8.0), (4.0, -17.0), (13.0, -17.0), (13.0, -8.0)])
  fill_and_ink(pen, if is_lived_in { "#ffd966" } else { "#d8d2c0" })
}

// It flies from the host's roof.
pub fn flag(pen: Pen) {
  polygon(pen, [(-16.0, -32.0), (-16.0, -58.0)])
  stroke(pen, colors.ink, 2.0)
  polygon(pen, [(-16.0, -58.0), (-42.0, -50.0), (-16.0, -42.0)])
  fill_and_ink(pen, "#2f9e63")
}

// It hangs from the eaves, inside the house's own extent, so it needs no room of its own.
pub fn bunting(pen: Pen) {
  for at, color in ["#f0368a", "#ffd21f", "#2f9bff", "#ff8a1f"] {
    left = -24.0 + 12.0 * F64(at)
    corners = [left, left + 12.0].map(x => (x, -24.0 - x * x / 150.0))
    polygon(pen, corners + [(left + 6.0, corners[0].1 / 2.0 + corners[1].1 / 2.0 + 17.0)])
    fill(pen, color)
    stroke(pen, colors.ink, 0.8)
  }
}

pub fn figure(pen: Pen, color: Str) {
  pen.begin_path()
  pen.move_to(-11, 0)
  pen.bezier_curve_to(-11, -30, 11, -30, 11, 0)
  pen.close_path()
  fill_and_ink(pen, color)
  oval(pen, 0.0, -28.0, 7.5, 7.5)
  fill_and_ink(pen, color)
}

// It holds up a figure that has the same origin.
pub fn balloon(pen: Pen, color: Str) {
  polygon(pen, [(0.0, -14.0), (0.0, -54.0)])
  stroke(pen, colors.ink, 1.4)
  polygon(pen, [(-4.0, -50.0), (0.0, -57.0), (4.0, -50.0)])
  fill_and_ink(pen, color)
  oval(pen, 0.0, -76.0, 18.0, 22.0)
  fill_and_ink(pen, color)
  oval(pen, -7.0, -83.0, 3.5, 6.0)
  fill(pen, "rgb(255 255 255 / 0.55)")
}

pub fn pot(pen: Pen, metal: Str) {
  shadow(pen, 20.0)
  for (x, y) in [(-8.0, -26.0), (8.0, -26.0), (0.0, -29.0)] {
    oval(pen, x, y, 6.0, 5.0)
    fill(pen, metal)
    stroke(pen, colors.ink, 1.2)
  }

  oval(pen, 0.0, -12.0, 18.0, 13.0)
  fill_and_ink(pen, metal)
  oval(pen, -10.0, -13.0, 2.5, 4.5)
  fill(pen, "rgb(255 255 255 / 0.6)")
  polygon(pen, [(-16.0, -21.0), (-17.0, -25.0), (17.0, -25.0), (16.0, -21.0)])
  fill_and_ink(pen, metal)
}

pub fn glow(pen: Pen) {
  light = pen.create_radial_gradient(0, -16, 6, 0, -16, 56)
  light.add_color_stop(0, "rgb(255 253 225)")
  light.add_color_stop(1, "rgb(255 240 160 / 0)")
  oval(pen, 0.0, -16.0, 56.0, 56.0)
  pen.fill_style = light
  pen.fill()
  for (x, y, size) in [(-29.0, -30.0, 7.0), (27.0, -40.0, 8.5), (32.0, -12.0, 5.0)] {
    stamp(pen, Point { x, y }, size, () => sparkle(pen))
  }
}

fn sparkle(pen: Pen) {
  pen.begin_path()
  pen.move_to(0, -1)
  for (x, y) in [(1, 0), (0, 1), (-1, 0), (0, -1)] { pen.quadratic_curve_to(0, 0, x, y) }
  fill(pen, "#fff")
  stroke(pen, "#c98f10", 0.14)
}

fn shadow(pen: Pen, reach: F64) {
  oval(pen, 0.0, 1.0, reach, reach / 4.5)
  fill(pen, "rgb(80 60 20 / 0.16)")
}
