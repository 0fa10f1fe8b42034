// Where the people of one address stand.
import ./sheet { Point }

const figure_width = 44.0
const gap_between_tags = 8.0
const first_row_drop = 50.0
const row_height = 60.0
const people_per_row = 6
const widest_row = 330.0

// They stand in rows before their door, each with room for their name. A row is moved in where the
// sheet's side would cut it off.
pub fn feet(door: Point, tag_widths: [F64], scale: F64) -> List<Point> {
  var placed = List<Point>()
  rows = rows_of(tag_widths)
  top = min(door.y, sheet.height - (F64(rows.size) + 0.4) * row_height * scale)
  for number, row in rows {
    width = row.sum() * scale
    y = top + (first_row_drop + F64(number) * row_height) * scale
    var left = (door.x - width / 2.0).clamp(0.0, sheet.width - width)
    for step in row {
      placed.push(Point { x: left + step * scale / 2.0, y })
      left += step * scale
    }
  }

  placed
}

// The width of each person's place, row by row.
fn rows_of(tag_widths: [F64]) -> List<List<F64>> {
  var rows = List<List<F64>>()
  for tag_width in tag_widths {
    step = max(tag_width + gap_between_tags, figure_width)
    has_room =
      rows.last() is some(row) and row.size < people_per_row and row.sum() + step <= widest_row
    if has_room { rows[rows.size - 1].push(step) } else { rows.push([step]) }
  }

  rows
}
