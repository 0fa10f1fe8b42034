// Where the people of one address stand.
import ./room { Rect }
import ./sheet { Point }
import ./sprites

const figure_width = 44.0
const gap_between_tags = 8.0
const first_row_drop = 50.0
const row_height = 60.0
const people_per_row = 6
const widest_row = 330.0

pub data Row { feet: List<Point>, extent: Rect }

// They stand in rows before their address, each with room for their name. A row is moved in where
// the sheet's side would cut it off, and then shifted along with their house.
pub fn rows(address: Point, shift: Point, tag_widths: [F64], scale: F64) -> List<Row> {
  var placed = List<Row>()
  for number, steps in steps_by_row(tag_widths) {
    width = steps.sum()
    start = Point {
      x: (address.x - width * scale / 2.0).clamp(0.0, sheet.width - width * scale),
      y: address.y + (first_row_drop + F64(number) * row_height) * scale,
    }.plus(shift)

    top = sprites.figure_extent.top
    placed.push(Row {
      feet: List.filled_by(
        steps.size,
        at => start.shifted((steps[..at].sum() + steps[at] / 2.0) * scale, 0.0),
      ),
      extent: Rect { left: 0.0, top, right: width, bottom: top + row_height }.stamped(
        start,
        scale: scale,
      ),
    })
  }

  placed
}

// The width of each person's place, row by row. Even the broadest names go two to a row.
fn steps_by_row(tag_widths: [F64]) -> List<List<F64>> {
  var rows = List<List<F64>>()
  for tag_width in tag_widths {
    step = max(tag_width + gap_between_tags, figure_width)
    has_room = rows.last() is some(row)
      and row.size < people_per_row
      and (row.size == 1 or row.sum() + step <= widest_row)
    if has_room { rows[rows.size - 1].push(step) } else { rows.push([step]) }
  }

  rows
}
