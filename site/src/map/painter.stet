// Paints a scene, from the back to the front.
import browser
import ../colors
import ./strokes { Pen, fill, fill_and_ink, oval, path, stamp, stroke, stroke_dashed, write }
import ./lettering { Label }
import ./picking
import ./scene { Figure, House, Lead, Marker, Scene }
import ./sheet
import ./sprites

// In the screen's pixels. A ring this large shows around a fingertip.
const finger_ring_radius = 36.0

pub fn paint(pen: Pen, scene: Scene) {
  paint_trail(pen, scene)
  if scene.markers.first_where(marker => marker.pot == scene.followed) is some(followed) {
    paint_hints(pen, followed, scene)
    stamp(pen, followed.base, sprites.followed_pot_size * scene.scale, () => sprites.glow(pen))
    paint_bands(pen, followed, scene)
  }

  for ghost in scene.ghosts { paint_ghost(pen, ghost, scene) }
  for marker in scene.markers { paint_tether(pen, marker) }
  for lead in scene.leads { paint_lead(pen, lead) }
  for house in scene.houses { paint_house(pen, house, scene.scale) }
  for marker in reverse scene.markers { paint_pot(pen, marker, scene) }
  for figure in scene.figures { paint_figure(pen, figure, scene.scale) }
  paint_welcome(pen, scene)
  paint_finger_ring(pen, scene)
}

// The way that the pot has come is dotted, and the way ahead is faint.
fn paint_trail(pen: Pen, scene: Scene) {
  path(pen, scene.trail.map(stop => stop.at))
  stroke_dashed(pen, "rgb(120 95 50 / 0.18)", 2.0, 0.1, 7.0)
  passed = scene.trail.filter(stop => stop.year <= scene.year)
  path(pen, passed.map(stop => stop.at))
  stroke_dashed(pen, "#94794a", 2.6, 0.1, 7.0)

  var taken = scene.markers.map(marker => marker.base)
    + scene.houses.map(house => house.door.shifted(0.0, -30.0))
  for stop in passed {
    oval(pen, stop.at.x, stop.at.y, 4.0, 4.0)
    fill(pen, colors.of_pot(scene.followed))
    stroke(pen, "#94794a", 1.2)
    if taken.any(other => other.distance_to(stop.at) < 48.0 * scene.scale) { continue }
    taken.push(stop.at)
    write(
      pen,
      "{stop.year}",
      stop.at.shifted(0.0, 19.0 * scene.scale),
      14.0 * scene.scale,
      color: "#7d6538",
    )
  }
}

// Gold shows the stretch where it ties, and copper the circle that holds everyone.
fn paint_hints(pen: Pen, followed: Marker, scene: Scene) {
  path(pen, scene.tied_stretch)
  stroke(pen, "rgb(240 178 28 / 0.3)", 14.0)
  if followed.pot != :copper { return }

  radius = scene.bands.map(band => band.address.distance_to(followed.at)).max() else return
  oval(pen, followed.at.x, followed.at.y, radius, radius)
  fill(pen, "rgb(201 112 60 / 0.07)")
  stroke_dashed(pen, colors.of_pot(:copper), 2.0, 9.0, 9.0)
}

fn paint_bands(pen: Pen, followed: Marker, scene: Scene) {
  pen.global_alpha = 0.8
  for band in scene.bands {
    path(pen, band.outline(followed.base, scene.scale))
    fill(pen, colors.of_person(band.person))
  }

  pen.global_alpha = 1
}

// A pot that has been set aside is tied to the point where it belongs.
fn paint_tether(pen: Pen, marker: Marker) {
  if marker.base == marker.at { return }
  pin = marker.at.shifted(0.0, 4.0)
  path(pen, [marker.base, marker.base.shifted(0.0, 4.0), pin])
  stroke(pen, colors.ink, 1.2)
  oval(pen, pin.x, pin.y, 3.0, 3.0)
  fill_and_ink(pen, colors.of_pot(marker.pot))
}

fn paint_lead(pen: Pen, lead: Lead) {
  path(pen, [lead.door, lead.address])
  stroke(pen, colors.ink, 1.2)
  oval(pen, lead.address.x, lead.address.y, 3.5, 3.5)
  fill(pen, colors.ink)
}

fn paint_ghost(pen: Pen, ghost: Marker, scene: Scene) {
  if scene.markers.first_where(marker => marker.pot == ghost.pot) is some(marker) {
    path(pen, [ghost.at, marker.at])
    stroke_dashed(pen, colors.ink, 2.0, 6.0, 6.0)
  }

  stamp(pen, ghost.base, 0.85 * scene.scale, () => {
    pen.global_alpha = 0.35
    sprites.pot(pen, colors.of_pot(ghost.pot))
  })
}

fn paint_pot(pen: Pen, marker: Marker, scene: Scene) {
  size = if marker.pot == scene.followed { sprites.followed_pot_size } else { 0.85 }
  stamp(pen, marker.base, size * scene.scale, () => sprites.pot(pen, colors.of_pot(marker.pot)))
}

// A ring marks the house that the person who is being carried would move to.
fn paint_welcome(pen: Pen, scene: Scene) {
  id = picking.house_at(scene, scene.carried_to else return) else return
  house = scene.houses.first_where(other => other.id == id) else return
  stamp(pen, house.door, scene.scale, () => {
    oval(pen, 0.0, -22.0, 46.0, 46.0)
    fill(pen, "rgb(47 158 99 / 0.2)")
    stroke(pen, "#2f9e63", 2.5)
  })

  write(
    pen,
    "Move here in {scene.year}",
    house.door.shifted(0.0, 46.0 * scene.scale),
    18.0 * scene.scale,
    style: "600",
    color: "#1d6b41",
  )
}

// It has the color of the person that the finger has picked up, or is dark for a house.
fn paint_finger_ring(pen: Pen, scene: Scene) {
  (foot, color) = match scene.picked_up {
    some(:person(id)) =>
      (scene.figures.first_where(figure => figure.person == id)?.feet, colors.of_person(id))
    some(:house(id)) => (scene.houses.first_where(house => house.id == id)?.door, colors.ink)
    else => return
  }

  middle = (foot else return).shifted(0.0, -20.0 * scene.scale)
  stamp(pen, middle, sheet.width / F64(pen.canvas.client_width), () => {
    oval(pen, 0.0, 0.0, finger_ring_radius, finger_ring_radius)
    stroke(pen, "white", 8.0)
    stroke(pen, color, 4.0)
  })
}

fn paint_house(pen: Pen, house: House, scale: F64) {
  stamp(pen, house.door, scale, () => {
    if house.is_host { sprites.flag(pen) }
    sprites.house(pen, house.is_lived_in)
  })

  if house.has_bunting { stamp(pen, house.door, scale, () => sprites.bunting(pen)) }
  color = if house.is_sign_faint { "#8d7f62" } else { colors.ink }
  if house.sign is some(sign) { paint_label(pen, sign, "italic 600", color) }
}

fn paint_label(pen: Pen, label: Label, style: Str, color: Str) {
  for from_last, line in label.lines.reversed() {
    at = label.at.shifted(0.0, -F64(from_last) * lettering.line_spacing * label.size)
    write(pen, line, at, label.size, style: style, color: color, room: label.width)
  }
}

fn paint_figure(pen: Pen, figure: Figure, scale: F64) {
  if figure.size < 0.02 { return }
  color = colors.of_person(figure.person)
  if figure.is_lifted {
    stamp(pen, figure.feet, scale, () => sprites.balloon(pen, color))
  }

  stamp(pen, figure.feet, scale * figure.size, () => sprites.figure(pen, color))
  if figure.size > 0.4 {
    paint_label(pen, lettering.tag_under(figure.feet, figure.name, scale), "", colors.ink)
  }
}
