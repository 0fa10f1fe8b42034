// The small drawings. Each stands on its own origin.
import browser
import ../colors
import ./pen { Pen, fill, fill_and_ink, oval, polygon, stroke }

pub fn house(pen: Pen, is_lived_in: Bool) {
  if not is_lived_in { pen.global_alpha = 0.4 }
  shadow(pen, 27.0)
  polygon(pen, [(-18.0, 0.0), (-18.0, -26.0), (18.0, -26.0), (18.0, 0.0)])
  fill_and_ink(pen, "#fffdf6")
  polygon(pen, [(-24.0, -24.0), (0.0, -46.0), (24.0, -24.0)])
  fill_and_ink(pen, if is_lived_in { "#b9593f" } else { "#b3a88f" })
  polygon(pen, [(-12.0, 0.0), (-12.0, -16.0), (-2.0, -16.0), (-2.0, 0.0)])
  fill_and_ink(pen, "#7b5b3c")
  polygon(pen, [(4.0, -8.0), (4.0, -17.0), (13.0, -17.0), (13.0, -8.0)])
  fill_and_ink(pen, if is_lived_in { "#ffd966" } else { "#d8d2c0" })
}

// It flies from the host's roof.
pub fn flag(pen: Pen) {
  polygon(pen, [(16.0, -32.0), (16.0, -58.0)])
  stroke(pen, colors.ink, 2.0)
  polygon(pen, [(16.0, -58.0), (42.0, -50.0), (16.0, -42.0)])
  fill_and_ink(pen, "#2f9e63")
}

pub fn figure(pen: Pen, color: Str) {
  pen.begin_path()
  pen.move_to(-11, 0)
  pen.bezier_curve_to(-11, -30, 11, -30, 11, 0)
  pen.close_path()
  fill_and_ink(pen, color)
  oval(pen, 0.0, -28.0, 7.5, 7.5)
  fill_and_ink(pen, color)
}

fn shadow(pen: Pen, reach: F64) {
  oval(pen, 0.0, 1.0, reach, reach / 4.5)
  fill(pen, "rgb(80 60 20 / 0.16)")
}
