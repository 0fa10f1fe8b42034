// Taps, swipes and drags on the map, by finger.
import random
import test_tabs { BrowserTab, css, role, wait }
import ../colors
import ../map/plan { Plan }
import ../map/scene { Scene, Setting, setting_in }
import ../map/sheet
import ../rules/sample { sample_family }
import ../rules/spot { at_km }
import ./helpers {
  drag_and_drop, home_of, kept_family, kept_text, open_phone, paint_at_pixel, pixel_of,
}

with test_tabs

// These are where things are drawn on a phone, in kilometers.
const millbrook = (430, 510)
const highfell = (480, 60)
const mei = (465, 605)
const open_land = (250, 250)

fn put_finger(tab: BrowserTab, place: (Int, Int)) -> (F64, F64) {
  (x, y) = pixel_of(tab, place.0, place.1)
  tab.finger_down(css("#map"), x, y)
  (x, y)
}

fn scrolled(tab: BrowserTab) -> F64 { -tab.bounding_box(css("html")).y }

fn is_untouched(tab: BrowserTab) -> Bool {
  tab.is_disabled("Undo") and kept_text(tab) is none and tab.count(css(".report, dialog")) == 0
}

test "a swipe up from a house, a person or open land scrolls the page, and does nothing else" {
  tab = open_phone(412, 800)
  (x, y) = put_finger(tab, each(millbrook, mei, open_land))
  tab.finger_move(css("#map"), x, y - 100.0)
  tab.finger_up()
  wait(1s)
  expect is_untouched(tab)
  expect scrolled(tab) > 50.0
}

test "a finger that rests first drags a person or a house, and the page holds still" {
  tab = open_phone(412, 800)
  _ = put_finger(tab, mei)
  wait(1s)
  (across, down) = pixel_of(tab, highfell.0, highfell.1)
  tab.finger_move(css("#map"), across, down)
  tab.finger_up()
  expect scrolled(tab) == 0.0 and tab.is_visible("Highfell should host in 2027")
  expect tab.texts(css(".host p"))[0].starts_with("2,844 km in all")
  tab.tap("Undo")

  (x, y) = put_finger(tab, millbrook)
  wait(1s)
  tab.finger_move(css("#map"), x, y - 100.0)
  tab.finger_up()
  kept = kept_family(tab)
  expect scrolled(tab) == 0.0 and kept.homes[2].spot == at_km(430, 244)
}

// The ring is this many pixels from the middle of what it's around.
const ring_radius = 36.0

test "a ring shows after half a second, and letting go without a drag does nothing" {
  (place, color) = each((millbrook, colors.ink), (mei, colors.of_person(7)))
  tab = open_phone(412, 800)
  (x, y) = put_finger(tab, place)
  tab.finger_move(css("#map"), x + 4.0, y - 4.0)
  wait(450ms)
  expect paint_at_pixel(tab, x + ring_radius, y) != color
  wait(100ms)
  expect paint_at_pixel(tab, x + ring_radius, y) == color
  tab.finger_move(css("#map"), x - 4.0, y + 4.0)
  tab.finger_up()
  wait(50ms)
  expect paint_at_pixel(tab, x + ring_radius, y) != color and is_untouched(tab)
}

test "resting on open land picks nothing up, and a tap's time doesn't count for the next touch" {
  tab = open_phone(412, 800)
  _ = put_finger(tab, (-60, 300))
  tab.finger_up()
  wait(300ms)
  (place, rest) = each((millbrook, 300ms), (open_land, 1s))
  (x, y) = put_finger(tab, place)
  wait(rest)
  tab.finger_move(css("#map"), x, y - 100.0)
  tab.finger_up()
  expect is_untouched(tab) and scrolled(tab) > 50.0
}

test "a slow swipe isn't a rest" {
  tab = open_phone(412, 800)
  (x, y) = put_finger(tab, millbrook)
  for pixels in 1..=10 {
    tab.finger_move(css("#map"), x, y - F64(pixels))
    wait(65ms)
  }

  tab.finger_move(css("#map"), x, y - 100.0)
  tab.finger_up()
  expect is_untouched(tab) and scrolled(tab) > 50.0
}

test "a second finger doesn't scroll the page under a drag, wherever it is" {
  tab = open_phone(412, 800)
  (x, y) = put_finger(tab, millbrook)
  wait(1s)
  other = css(each("#map", "hgroup"))
  tab.finger_down(other, 150.0, 70.0, finger: 2)
  tab.finger_move(other, 150.0, -5.0, finger: 2)
  tab.finger_up(finger: 2)
  tab.finger_move(css("#map"), x, y - 100.0)
  tab.finger_up()
  expect scrolled(tab) == 0.0 and tab.is_enabled("Undo")
}

test "a mouse drags with no wait, even on a touch screen" {
  tab = open_phone(412, 800)
  for (from, to) in [(mei, highfell), (millbrook, open_land)] {
    drag_and_drop(tab, from, to)
    expect tab.is_enabled("Undo")
    tab.click("Undo")
  }
}

test "a tap lifts a person or opens a house's form" {
  tab = open_phone(412, 800)
  _ = put_finger(tab, mei)
  tab.finger_up()
  expect tab.texts(css(".report strong")) == ["Without Mei,"]
  wait(1s)
  _ = put_finger(tab, millbrook)
  tab.finger_up()
  expect tab.count(role(:dialog)) == 1 and tab.value("Name") == "Millbrook"
}

// The middle of every house, person and pot that a phone shows, and some land and sea.
fn places_to_touch() -> List<(Int, Int)> {
  plan = Plan(sample_family(), sheet.sprite_scales(392.0, 7))
  shown = Scene(Setting { ..setting_in(2027), plan })
  feet = shown.houses.map(house => house.door)
    + shown.figures.filter(figure => figure.size > 0.0).map(figure => figure.feet)
    + shown.markers.map(marker => marker.base)
  feet.map(at => ((at.x - 80.0).to_int_clamped(), (at.y - 130.0).to_int_clamped()))
    + [open_land, (-60, 300)]
}

// Each swipe starts in under half a second. It goes any way, at any pace, and may stop for a while
// on its way or come back to where it began.
test "a finger that doesn't rest first never changes the family, lifts anyone or opens a form" {
  set_time_limit(300s)
  tab = open_phone(412, 800)
  var rng = random.new(1)
  for place in places_to_touch() {
    for (right, down) in [
      (0.0, -1.0),
      [(1.0, 0.0), (-1.0, 0.2), (0.3, 1.0), (0.5, -1.0)][rng.below(4)],
    ] {
      (x, y) = put_finger(tab, place)
      wait([0ms, 200ms, 450ms][rng.below(3)])
      first = [10.0, 14.0, 40.0, 90.0][rng.below(4)]
      tab.finger_move(css("#map"), x + right * first, y + down * first)
      wait([0ms, 700ms][rng.below(2)])
      expect is_untouched(tab)
      then = [0.0, first, 100.0][rng.below(3)]
      if then != first {
        tab.finger_move(css("#map"), x + right * then, y + down * then)
      }

      tab.finger_up()
      expect is_untouched(tab)
      if right == 0.0 and then >= 40.0 { expect scrolled(tab) > 0.0 }
      if scrolled(tab) > 0.0 { tab.scroll_by(css("#map"), 0.0, -1000.0) }
      expect scrolled(tab) == 0.0
    }
  }
}

test "a second finger is ignored, a canceled touch changes nothing, and a tap opens a form" {
  tab = open_phone(1400, 900)
  otto = pixel_of(tab, 100, 188)
  lark_rise = pixel_of(tab, 720, 308)
  saltby = pixel_of(tab, 100, 128)
  tab.finger_down(css("#map"), otto.0, otto.1)
  wait(1s)
  tab.finger_move(css("#map"), lark_rise.0, lark_rise.1)
  tab.finger_down(css("#map"), saltby.0, saltby.1, finger: 2)
  tab.finger_up(finger: 2)
  expect tab.has_text(css(".report"), "Without Otto") and tab.count(role(:dialog)) == 0
  tab.cancel_touch()
  expect tab.count(css(".report")) == 0 and home_of(tab, "Otto", 2027) == "Saltby"
  tab.finger_down(css("#map"), saltby.0, saltby.1)
  tab.finger_up()
  expect tab.value("Name") == "Saltby"
}
