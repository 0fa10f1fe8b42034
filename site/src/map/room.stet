// The room that things take on the sheet, and the search for the nearest that's free.
import ./sheet { Point }

pub data Rect { left: F64, top: F64, right: F64, bottom: F64 }

pub const no_shift = Point { x: 0.0, y: 0.0 }

const elbow_room = 4.0

// The hint and the report hang over the top. Rounding mustn't move what just touches a side.
const usable = Rect { left: -0.001, top: 24.0, right: sheet.width + 0.001, bottom: sheet.height }

pub fn Rect.stamped(self, origin: Point, scale: F64 = 1.0) -> Rect {
  Rect {
    left: origin.x + @left * scale,
    top: origin.y + @top * scale,
    right: origin.x + @right * scale,
    bottom: origin.y + @bottom * scale,
  }
}

// A point on the edge isn't inside.
pub fn Rect.has_inside(self, point: Point) -> Bool {
  @left < point.x < @right and @top < point.y < @bottom
}

pub fn Rect.has(self, point: Point) -> Bool {
  @left <= point.x <= @right and @top <= point.y <= @bottom
}

fn Rect.holds(self, other: Rect) -> Bool {
  @left <= other.left and @top <= other.top and other.right <= @right and other.bottom <= @bottom
}

// The same ground, without those that lie inside another.
pub fn outermost(rects: [Rect]) -> List<Rect> {
  var kept = List<Rect>()
  for rect in rects {
    if kept.any(other => other.holds(rect)) { continue }
    kept.retain(other => not rect.holds(other))
    kept.push(rect)
  }

  kept
}

// The shifts that leave all of these on the sheet.
pub fn shifts_on_sheet(own: [Rect]) -> Rect {
  var allowed = Rect {
    left: -sheet.width,
    top: -sheet.height,
    right: sheet.width,
    bottom: sheet.height,
  }

  for rect in own {
    allowed.left = max(allowed.left, usable.left - rect.left)
    allowed.top = max(allowed.top, usable.top - rect.top)
    allowed.right = min(allowed.right, usable.right - rect.right)
    allowed.bottom = min(allowed.bottom, usable.bottom - rect.bottom)
  }

  allowed
}

// The shifts that would bring one of these nearer than the gap to one that's taken.
pub fn clashes(own: [Rect], taken: [Rect], gap: F64) -> List<Rect> {
  own.flat_map(mine => taken.map(theirs => Rect {
    left: theirs.left - mine.right - gap,
    top: theirs.top - mine.bottom - gap,
    right: theirs.right - mine.left + gap,
    bottom: theirs.bottom - mine.top + gap,
  }))
}

// Where these go to be clear of what's taken. On a full sheet, they stay.
pub fn step_aside(own: [Rect], taken: [Rect]) -> Point {
  least_shift(shifts_on_sheet(own), clashes(own, taken, elbow_room)) else no_shift
}

// The shortest shift in reach that's allowed and isn't barred. If it goes up or down at all, it's
// level with some edge, so only those levels are tried.
pub fn least_shift(allowed: Rect, barred: [Rect], reach: F64 = sheet.width) -> Point? {
  claim if result is some(found) { is_free(found, allowed, barred) }
  claim if is_free(no_shift, allowed, barred) { result == no_shift }

  if is_free(no_shift, allowed, barred) { return no_shift }
  var levels: List<F64> = [0.0, allowed.top, allowed.bottom]
  for rect in barred { levels.extend([rect.top, rect.bottom]) }
  levels.retain(y => allowed.top <= y <= allowed.bottom)
  levels.sort_with((a, b) => a.abs() < b.abs())
  var eastward: List<Rect> = copy barred, westward: List<Rect> = copy barred
  eastward.sort_with((a, b) => a.left < b.left)
  westward.sort_with((a, b) => a.right > b.right)

  var best: Point? = none, least = reach
  for y in levels {
    if y.abs() >= least { break }
    var east = Point { x: max(allowed.left, 0.0), y }
    var west = Point { x: min(allowed.right, 0.0), y }
    for rect in eastward {
      if rect.has_inside(east) { east.x = rect.right }
    }

    for rect in westward {
      if rect.has_inside(west) { west.x = rect.left }
    }

    for shift in [east, west] {
      length = no_shift.distance_to(shift)
      if length < least and is_free(shift, allowed, barred) {
        (best, least) = (some(shift), length)
      }
    }
  }

  best
}

pub fn is_free(shift: Point, allowed: Rect, barred: [Rect]) -> Bool {
  allowed.has(shift) and barred.all(rect => not rect.has_inside(shift))
}
