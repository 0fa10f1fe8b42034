// Paints a scene, from the back to the front.
import browser
import ../colors
import ./pen { Pen, stamp, write }
import ./scene { Figure, House, Scene }
import ./sprites

const longest_tag = 6

pub fn paint(pen: Pen, scene: Scene) {
  for house in scene.houses { paint_house(pen, house, scene.scale) }
  for figure in scene.figures { paint_figure(pen, figure, scene.scale) }
}

fn paint_house(pen: Pen, house: House, scale: F64) {
  stamp(pen, house.door, scale, () => {
    if house.is_host { sprites.flag(pen) }
    sprites.house(pen, house.is_lived_in)
  })

  color = if house.is_lived_in { colors.ink } else { "#8d7f62" }
  rise = if house.is_host { 65.0 } else { 54.0 }
  write(
    pen,
    house.sign,
    house.door.shifted(0.0, -rise * scale),
    19.0 * scale,
    style: "italic 600",
    color: color,
  )
}

fn paint_figure(pen: Pen, figure: Figure, scale: F64) {
  if figure.size < 0.02 { return }
  stamp(
    pen,
    figure.feet,
    scale * figure.size,
    () => sprites.figure(pen, colors.of_person(figure.person)),
  )
  if figure.size > 0.4 {
    write(pen, tag(figure.name), figure.feet.shifted(0.0, 17.0 * scale), 15.0 * scale)
  }
}

// There's only room under a figure for the start of a long name.
fn tag(name: Str) -> Text {
  if name.char_count() <= longest_tag { return name }
  var short = ""
  for letter in name.chars {
    if short.char_count() < longest_tag - 1 { short.push_char(letter) }
  }

  "{short.trim()}…"
}

expect [tag("Hannah"), tag("Émilienne")] == ["Hannah", "Émili…"]
