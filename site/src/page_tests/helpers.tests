// What the page tests share. A place on the map is in kilometers from the west and the north.
import json
import test_tabs { BrowserTab, css, open_blank_tab, open_tab, role, wait }
import ../rules/family { Family }

// Nothing glides in this tab, so what it shows can be read back at once.
pub fn open_page() -> BrowserTab {
  tab = open_tab("/")
  tab.set_reduced_motion(true)
  tab.resize(1400, 900)
  wait(50ms)
  tab
}

// As `open_page`, on a touch screen.
pub fn open_phone(width: Int, height: Int) -> BrowserTab {
  tab = open_blank_tab()
  tab.add_touch_screen()
  tab.resize(width, height)
  tab.visit("/")
  tab.set_reduced_motion(true)
  wait(50ms)
  tab
}

pub fn go_to(tab: BrowserTab, year: Int) { tab.type(css(".timeline input"), "{year}") }

// Storage and files

// It isn't taken from the page's code, since a new key would lose everyone's family.
pub const storage_key = "moving-middle"

pub fn kept_text(tab: BrowserTab) -> Text? { tab.stored(:local, storage_key) }

pub fn kept_family(tab: BrowserTab) -> Family {
  json.decode<Family>(kept_text(tab) else panic("a family is kept"))
}

// The page takes this as a change from another tab.
pub fn set_kept_text(tab: BrowserTab, text: Str?) { tab.store(:local, storage_key, text) }

pub fn show_family(tab: BrowserTab, family: Family) { set_kept_text(tab, json.encode(family)) }

pub fn open_file(tab: BrowserTab, contents: Str) {
  tab.add_file("family.json", "application/json", contents.bytes)
  tab.type(css("input[type=file]"), "family.json")
}

// The map

// It hangs 6 km east of a house's door, and 20 km north.
pub const blue_pennant = "#2f9bff"

// Turns kilometers on the map into pixels on its canvas.
pub fn pixel_of(tab: BrowserTab, x: Int, y: Int) -> (F64, F64) {
  pixels_per_km = tab.bounding_box(css("#map")).width / 1160.0
  (F64(x + 80) * pixels_per_km, F64(y + 110) * pixels_per_km)
}

// What's painted over the land there right now, such as "#e5484d", or "" if nothing is.
pub fn paint_at_pixel(tab: BrowserTab, across: F64, down: F64) -> Text {
  color = tab.color_at(css("#map"), across, down)
  if color.a == 0 { "" } else { "#{color.r.hex(2)}{color.g.hex(2)}{color.b.hex(2)}" }
}

// The same for a place, once the map has had time to be painted.
pub fn paint_at(tab: BrowserTab, x: Int, y: Int) -> Text {
  wait(50ms)
  (across, down) = pixel_of(tab, x, y)
  paint_at_pixel(tab, across, down)
}

pub fn point_at(tab: BrowserTab, place: (Int, Int)) {
  (across, down) = pixel_of(tab, place.0, place.1)
  tab.point_at(css("#map"), across, down)
}

// It leaves the mouse's button down.
pub fn carry(tab: BrowserTab, from: (Int, Int), to: (Int, Int)) {
  point_at(tab, from)
  tab.pointer_down()
  point_at(tab, to)
}

pub fn drag_and_drop(tab: BrowserTab, from: (Int, Int), to: (Int, Int)) {
  carry(tab, from, to)
  tab.pointer_up()
}

pub fn click_at(tab: BrowserTab, place: (Int, Int)) { drag_and_drop(tab, place, place) }

// The host card

// As in "Millbrook should host in 2027: 3,151 km".
pub fn host_and_total(tab: BrowserTab) -> Text {
  "{tab.texts(css(".host h2"))[0]}: {tab.texts(css(".host p"))[0].cut_text(" in all").0}"
}

// What the card says of the year's reunion or turn, or "" if there's neither.
pub fn book_note(tab: BrowserTab) -> Text { tab.texts(css("#book-note")).join("") }

// What the card says of the cars, or "" if it has no line on them.
pub fn cars_note(tab: BrowserTab) -> Text { tab.texts(css("#cars-note")).join("") }

// The tables

// A column of whichever table is showing, counted from 1.
pub fn column(tab: BrowserTab, number: Int) -> List<Text> {
  tab.texts(css("tbody tr > :nth-child({number})"))
}

// Turns to one of the tables, and gives each row as in "Al | 500 km | −200 km | 0 km".
pub fn rows_of(tab: BrowserTab, title: Str) -> List<Text> {
  tab.click(role(:tab, title))
  columns = [1, 2, 3, 4].map(number => column(tab, number))
  List.filled_by(columns[3].size, row => columns.map(cells => cells[row]).join(" | "))
}

// Goes to that year, and gives what the table of people, which has to be showing, has for them.
pub fn home_of(tab: BrowserTab, name: Text, year: Int) -> Text {
  go_to(tab, year)
  column(tab, 2)[column(tab, 1).find(name) else return "nobody"]
}

// Turns to the balances, and gives them from the highest down, as in "Ed +340 km, Di +140 km".
pub fn balances_listed(tab: BrowserTab) -> Text {
  rows = rows_of(tab, "Balances").map(row => row.split_text(" | "))
  rows.map(cells => "{cells[0]} {cells[2]}").join(", ")
}

// How that gives the three who live at Oak, in `families.oak_elm_and_fir`.
pub fn oaks_three(balance: Str) -> Text { "Al {balance}, Bea {balance}, Cy {balance}" }

// Turns to the homes, and gives their cars by name, as in "Barn -, Elm 1". A dash is for a blank.
pub fn cars_listed(tab: BrowserTab) -> Text {
  rows = rows_of(tab, "Homes").map(row => row.split_text(" | "))
  rows.map(cells => "{cells[0]} {if cells[3] == "" { "-" } else { cells[3] }}").sorted().join(", ")
}

pub fn lift(tab: BrowserTab, name: Str) {
  tab.click(role(:tab, "People"))
  tab.click("Lift {name} away")
}

// The forms

pub fn edit_from(tab: BrowserTab, table: Str, what: Str) {
  tab.click(role(:tab, table))
  tab.click("Edit {what}")
}

// Fills in one field and presses Save. It gives all that the form says, or "saved" if that closes.
pub fn answer_to(tab: BrowserTab, field: Str, typed: Str) -> Text {
  tab.type(field, typed)
  tab.click("Save")
  if tab.count(role(:dialog)) == 0 { return "saved" }
  tab.texts(css("dialog [role=alert]")).join("")
}

pub fn add_person(tab: BrowserTab, name: Str, first_year: Int, home: Str) {
  tab.click("Add a person")
  tab.type("Name", name)
  tab.type("First year", "{first_year}")
  tab.type("First home", home)
  tab.click("Save")
}

pub fn record(tab: BrowserTab, year: Int, home: Str) {
  tab.click("Record a reunion")
  tab.type("Held in", "{year}")
  tab.type("Held at", home)
  tab.click("Save")
}
