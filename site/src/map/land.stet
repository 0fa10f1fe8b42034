// The sketched island behind everything. It's only scenery, since travel is in straight lines.
import browser
import math { tau }
import random
import ./strokes { Pen, fill, oval, path, polygon, stamp, stroke, write }
import ./sheet { Point }

// The style sheet gives the map's frame this color too.
const sea = "#c9e2e0"
const pencil = "#b9a987"

pub fn paint(pen: Pen) {
  pen.fill_style = sea
  pen.fill_rect(0, 0, sheet.width, sheet.height)
  path(pen, coast())
  pen.close_path()
  stroke(pen, "#d5eae6", 34.0)
  stroke(pen, "#e2f1eb", 16.0)
  fill(pen, "#f6eed6")
  stroke(pen, "#8d7f62", 2.0)

  pen.save()
  pen.clip()
  paint_grid(pen)
  paint_river(pen)
  pen.restore()

  for at in scatter(1, Point { x: 330.0, y: 120.0 }, 7) { stamp(pen, at, 1.0, () => peak(pen)) }
  for at in scatter(2, Point { x: 790.0, y: 160.0 }, 9) { stamp(pen, at, 1.1, () => peak(pen)) }
  for seed, (x, y) in [(130.0, 410.0), (340.0, 700.0), (1030.0, 440.0), (830.0, 690.0)] {
    for at in scatter(seed + 5, Point { x, y }, 12) { stamp(pen, at, 1.0, () => tree(pen)) }
  }

  paint_scale(pen, Point { x: 580.0, y: 88.0 })
}

// This is a squarish oval with some wobbles, which stays clear of wherever a home can be.
fn coast() -> List<Point> {
  List.filled_by(360, step => {
    angle = F64(step) * tau / 360.0
    wobble = 0.018 * (7.0 * angle + 1.0).sin()
      + 0.012 * (17.0 * angle).sin()
      + 0.006 * (41.0 * angle).sin()
    reach = (1.0 + wobble) / (angle.cos().powi(12) + angle.sin().powi(12)).pow(1.0 / 12.0)
    Point { x: 580.0 + 552.0 * reach * angle.cos(), y: 404.0 + 366.0 * reach * angle.sin() }
  })
}

fn paint_grid(pen: Pen) {
  for line in 0..=10 {
    (x, y) = (80.0 + 100.0 * F64(line), 10.0 + 100.0 * F64(line))
    path(pen, [Point { x, y: 0.0 }, Point { x, y: sheet.height }])
    stroke(pen, "#ebe1c4", 1.0)
    path(pen, [Point { x: 0.0, y }, Point { x: sheet.width, y }])
    stroke(pen, "#ebe1c4", 1.0)
  }
}

fn paint_river(pen: Pen) {
  course = List.filled_by(62, step => {
    along = F64(step)
    bend = 22.0 * (along / 5.0).sin() + 7.0 * (along / 1.9).sin()
    Point { x: 770.0 - 2.2 * along + bend, y: 200.0 + 10.0 * along }
  })

  for step in 1..course.size {
    path(pen, course[step - 1..step + 1])
    stroke(pen, sea, 1.5 + F64(step) / 8.0)
  }
}

// The points come from back to front, and are the same on every visit.
fn scatter(seed: Int, center: Point, count: Size) -> List<Point> {
  var rng = random.new(seed), points = List<Point>()
  for index in 0..count {
    across = (F64(index) + rng.float()) / F64(count) - 0.5
    points.push(center.shifted(150.0 * across, 76.0 * (rng.float() - 0.5)))
  }

  points.sorted_by(point => point.y.to_int_clamped())
}

fn peak(pen: Pen) {
  polygon(pen, [(-22.0, 0.0), (0.0, -28.0), (22.0, 0.0)])
  fill(pen, "#f6eed6")
  polygon(pen, [(0.0, -28.0), (22.0, 0.0), (5.0, 0.0), (-2.0, -12.0)])
  fill(pen, "#e6d9b8")
  path(pen, [Point { x: -22.0, y: 0.0 }, Point { x: 0.0, y: -28.0 }, Point { x: 22.0, y: 0.0 }])
  stroke(pen, pencil, 1.6)
}

fn tree(pen: Pen) {
  path(pen, [Point { x: 0.0, y: 0.0 }, Point { x: 0.0, y: -8.0 }])
  stroke(pen, pencil, 1.8)
  oval(pen, 0.0, -15.0, 8.0, 9.5)
  fill(pen, "#dbe3b8")
  stroke(pen, "#b0bb8c", 1.4)
}

fn paint_scale(pen: Pen, at: Point) {
  path(pen, [at.shifted(0.0, -6.0), at, at.shifted(100.0, 0.0), at.shifted(100.0, -6.0)])
  stroke(pen, "#8d7f62", 1.8)
  write(pen, "100 km", at.shifted(50.0, -7.0), 16.0, style: "italic", color: "#75684d")
}
