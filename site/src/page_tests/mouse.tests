// Clicks and drags on the map, by mouse.
import test_tabs { BrowserTab, css, role }
import ../colors
import ../families { family_with_neighbors, one_district }
import ../map/scene { Scene, setting_in }
import ../map/sheet { Point }
import ./helpers {
  carry, click_at, column, drag_and_drop, go_to, home_of, host_and_total, kept_text, open_page,
  paint_at, point_at, show_family,
}

with test_tabs

// In 2027, Otto stands before Saltby, which is at (100, 150). Lark Rise is at (720, 330).
const otto = (100, 188)
const otto_aloft = (24, 95)
const saltby = (100, 128)
const lark_rise = (720, 308)
const open_land = (250, 300)

test "dropping someone on a house moves them there from this year on" {
  tab = open_page()
  go_to(tab, 2020)
  carry(tab, otto, lark_rise)
  expect tab.has_text(css(".report"), "Without Otto")
  tab.pointer_up()
  expect tab.texts(css("#news")) == ["Otto moves to Lark Rise."] and tab.count(css(".report")) == 0
  expect home_of(tab, "Otto", 2019) == "Saltby"
  expect home_of(tab, "Otto", 2027) == "Lark Rise"
  tab.click("Undo")
  expect home_of(tab, "Otto", 2027) == "Saltby"
}

// In 2010 Rosa stands before Lark Rise, and she's to move to Applegarth in 2019.
test "someone who is dropped on the wrong house and then back keeps their later moves" {
  tab = open_page()
  go_to(tab, 2010)
  drag_and_drop(tab, (698, 368), (150, 408))
  expect tab.texts(css("#news")) == ["Rosa moves to Applegarth."]
  drag_and_drop(tab, (150, 468), lark_rise)
  go_to(tab, 2019)
  expect tab.texts(css("#news"))
    == ["Reunion at Millbrook. Rosa moves to Applegarth. Amir moves to Applegarth."]
  go_to(tab, 2027)
  expect tab.is_visible("Millbrook should host in 2027")
}

test "someone who is let go over open land stays lifted, and at their own house is put back" {
  tab = open_page()
  drag_and_drop(tab, otto, open_land)
  expect tab.has_text(css(".report"), "Without Otto") and tab.count(role(:dialog)) == 0
  drag_and_drop(tab, otto_aloft, saltby)
  expect tab.count(css(".report")) == 0 and tab.is_disabled("Undo")
}

test "a click lifts a person, follows a pot, edits a house or builds one" {
  set_time_limit(120s)
  tab = open_page()
  click_at(tab, (450, 312))
  expect tab.count(css(".pot-silver[aria-pressed=true]")) == 1
  click_at(tab, otto)
  expect tab.has_text(css(".report"), "Without Otto")
  click_at(tab, saltby)
  expect tab.value("Name") == "Saltby"
  tab.click("Cancel")
  click_at(tab, (-60, 300))
  expect tab.count(role(:dialog)) == 0
  click_at(tab, open_land)
  expect [tab.value("Km from the west"), tab.value("Km from the north")] == ["250", "300"]
}

test "a house that's dragged near another shares its address, in one step" {
  tab = open_page()
  carry(tab, saltby, open_land)
  point_at(tab, (488, 75))
  expect tab.is_visible("Saltby & Highfell should host in 2027") and tab.is_disabled("Undo")
  tab.pointer_up()
  expect tab.is_visible("Saltby & Highfell should host in 2027")
  tab.click("Undo")
  expect tab.is_visible("Millbrook should host in 2027") and tab.is_disabled("Undo")
}

// Saltby and Highfell are both at (480, 90), and Highfell is drawn 50 km to the east.
test "a house that's second in its row can be dropped on, and follows the pointer" {
  tab = open_page()
  show_family(tab, family_with_neighbors())
  highfell = (530, 68)
  drag_and_drop(tab, (930, 98), highfell)
  expect tab.is_visible("Saltby, Highfell & Far Skerry should host in 2027")
  tab.click("Undo")

  carry(tab, highfell, open_land)
  point_at(tab, highfell)
  tab.pointer_up()
  expect tab.is_visible("Saltby & Highfell should host in 2027") and tab.is_disabled("Undo")

  drag_and_drop(tab, highfell, lark_rise)
  click_at(tab, lark_rise)
  expect ["Name", "Km from the west", "Km from the north"].map(field => tab.value(field))
    == ["Highfell", "720", "330"]
}

test "Escape calls off a drag" {
  tab = open_page()
  before = tab.screen()
  for from in [otto, saltby] {
    carry(tab, from, lark_rise)
    expect tab.screen() != before
    tab.press("escape")
    tab.pointer_up()
    expect tab.screen() == before and tab.is_disabled("Undo")
  }
}

// The kilometers of a place this far above a point on the sheet.
fn above(point: Point, rise: F64) -> (Int, Int) {
  ((point.x - 80.0).round().to_int_clamped(), (point.y - 110.0 - rise).round().to_int_clamped())
}

fn open_district() -> (BrowserTab, Scene) {
  tab = open_page()
  show_family(tab, one_district())
  (tab, Scene(setting_in(2027, family: one_district())))
}

test "in one district, each house and person is painted, and a click picks that one" {
  set_time_limit(180s)
  (tab, scene) = open_district()
  kept = kept_text(tab)
  expect host_and_total(tab) == "Oak Street should host in 2027: 1,587 km"
  expect tab.texts(css(".total b"))[1..] == ["2,179 km", "3,215 km"]
  forms = scene.houses.map(house => {
    (x, y) = above(house.door, 32.0)
    expect paint_at(tab, x, y) == "#b9593f"
    click_at(tab, (x, y))
    fields = ["Name", "Km from the west", "Km from the north"].map(field => tab.value(field))
    tab.click("Cancel")
    fields.join(" ")
  })

  expect forms == [
    "Gran's 300 300", "Oak Street 312 306", "The flat 296 288", "Mill Lane 330 322", "Leeds 520 90",
    "Coast 880 480",
  ]
  for figure in scene.figures {
    (x, y) = above(figure.feet, 8.0)
    expect paint_at(tab, x, y) == colors.of_person(figure.person)
    click_at(tab, (x, y))
    expect tab.texts(css(".report strong")) == ["Without {figure.name},"]
  }

  expect kept_text(tab) == kept
}

test "in one district, someone who is dropped on a house moves to that very house" {
  (tab, scene) = open_district()
  for (house, home, total) in [(0, "Gran's", "1,301 km"), (1, "Oak Street", "1,287 km")] {
    drag_and_drop(tab, above(scene.figures[8].feet, 12.0), above(scene.houses[house].door, 22.0))
    expect column(tab, 1)[8] == "Tia" and column(tab, 2)[8] == home
    expect host_and_total(tab) == "Oak Street should host in 2027: {total}"
    tab.click("Undo")
  }
}

test "a house that's drawn aside can be put back, or dropped on another that is" {
  (tab, scene) = open_district()
  (oak_street, mill_lane) = (above(scene.houses[1].door, 22.0), above(scene.houses[3].door, 22.0))
  carry(tab, mill_lane, lark_rise)
  expect paint_at(tab, lark_rise.0, lark_rise.1 - 10) == "#b9593f"
  point_at(tab, mill_lane)
  tab.pointer_up()
  expect tab.is_disabled("Undo")
  drag_and_drop(tab, mill_lane, oak_street)
  expect tab.is_visible("Oak Street & Mill Lane should host in 2027")
}

test "undoing in the middle of a drag calls the drag off" {
  tab = open_page()
  tab.click("Edit Wren")
  tab.click("Remove")
  carry(tab, (100, 128), (480, 68))
  tab.press("ctrl+z")
  tab.pointer_up()
  expect tab.texts(css(".host p")) == [
    "3,151 km in all, 221 km more than at the gold.",
    "Taking turns: Port Ember, for June. 4,999 km in all, 1,848 km more.",
    "By car to Millbrook: 5 cars, 2,398 km driven.",
  ]
  tab.press("ctrl+shift+z")
  expect not column(tab, 1).has("Wren")
}
