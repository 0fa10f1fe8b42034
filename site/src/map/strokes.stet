// Strokes that all the drawings share.
import browser
import math { tau }
import ../colors
import ./sheet { Point }

pub type Pen = CanvasRenderingContext2D

const serif = `"Iowan Old Style", "Palatino Linotype", Palatino, Georgia, serif`

// Wipes the canvas, fits it to the screen's pixels, and gives a pen that draws in the sheet's
// units.
pub fn fresh_pen(canvas: HTMLCanvasElement) -> Pen? {
  pixels = max(F64(canvas.client_width), 1.0) * window.device_pixel_ratio
  canvas.width = pixels.to_int_clamped(1, 8192)
  canvas.height = (pixels * sheet.height / sheet.width).to_int_clamped(1, 8192)
  pen = try canvas.get_context("2d")
  pen.scale(F64(canvas.width) / sheet.width, F64(canvas.height) / sheet.height)
  pen.line_cap = :round
  pen.line_join = :round
  pen
}

// Draws something around its own origin, and then puts the pen back as it was.
pub fn stamp(pen: Pen, at: Point, scale: F64, draw: fn()) {
  pen.save()
  pen.translate(at.x, at.y)
  pen.scale(scale, scale)
  draw()
  pen.restore()
}

pub fn path(pen: Pen, points: [Point]) {
  pen.begin_path()
  for point in points { pen.line_to(point.x, point.y) }
}

pub fn polygon(pen: Pen, corners: [(F64, F64)]) {
  path(pen, corners.map(((x, y)) => Point { x, y }))
  pen.close_path()
}

pub fn oval(pen: Pen, x: F64, y: F64, across: F64, down: F64) {
  pen.begin_path()
  stamp(pen, Point { x, y }, 1.0, () => {
    pen.scale(across, down)
    pen.arc(0, 0, 1, 0, tau)
  })
}

pub fn fill(pen: Pen, color: Str) {
  pen.fill_style = color
  pen.fill()
}

pub fn stroke(pen: Pen, color: Str, width: F64) {
  pen.stroke_style = color
  pen.line_width = width
  pen.stroke()
}

pub fn stroke_dashed(pen: Pen, color: Str, width: F64, dash: F64, gap: F64) {
  pen.set_line_dash([dash, gap])
  stroke(pen, color, width)
  pen.set_line_dash([])
}

pub fn fill_and_ink(pen: Pen, color: Str) {
  fill(pen, color)
  stroke(pen, colors.ink, 1.8)
}

// Words have a halo of paper, so that they can be read over an arc. They are squeezed if they
// would be wider than their room.
pub fn write(
  pen: Pen,
  words: Str,
  at: Point,
  size: F64,
  style: Str = "",
  color: Str = colors.ink,
  room: F64 = sheet.width,
) {
  pen.font = "{style} {size}px {serif}"
  pen.text_align = :center
  half = min(pen.measure_text(words).width, room) / 2.0 + 4.0
  x = max(min(at.x, sheet.width - half), half)
  pen.stroke_style = colors.paper
  pen.line_width = size / 4.0
  pen.stroke_text(words, x, at.y, max_width: room)
  pen.fill_style = color
  pen.fill_text(words, x, at.y, max_width: room)
}
