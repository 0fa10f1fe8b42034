// What the page tests share.
import json
import test_tabs { BrowserTab, css, open_blank_tab, open_tab, role, wait }
import ./rules/family { Family }

// It hangs 6 km east of a house's door, and 20 km north.
pub const blue_pennant = "#2f9bff"

// Nothing glides in this tab, so what it shows can be read back at once.
pub fn open_page() -> BrowserTab {
  tab = open_tab("/")
  tab.set_reduced_motion(true)
  tab.resize(1400, 900)
  wait(50ms)
  tab
}

// Turns kilometers on the map into pixels on its canvas.
pub fn pixel_of(tab: BrowserTab, x: Int, y: Int) -> (F64, F64) {
  pixels_per_km = tab.bounding_box(css("#map")).width / 1160.0
  (F64(x + 80) * pixels_per_km, F64(y + 110) * pixels_per_km)
}

// What's painted over the land there, such as "#e5484d", or "" if nothing is.
pub fn paint_at(tab: BrowserTab, x: Int, y: Int) -> Text {
  wait(50ms)
  (across, down) = pixel_of(tab, x, y)
  color = tab.color_at(css("#map"), across, down)
  if color.a == 0 { "" } else { "#{color.r.hex(2)}{color.g.hex(2)}{color.b.hex(2)}" }
}

// A column of whichever table is showing, counted from 1.
pub fn column(tab: BrowserTab, number: Int) -> List<Text> {
  tab.texts(css("tbody tr > :nth-child({number})"))
}

pub fn point_at(tab: BrowserTab, x: Int, y: Int) {
  (across, down) = pixel_of(tab, x, y)
  tab.point_at(css("#map"), across, down)
}

// The page takes this as a change from another tab.
pub fn show_family(tab: BrowserTab, family: Family) {
  tab.store(:local, "moving-middle", json.encode(family))
}

pub fn open_file(tab: BrowserTab, contents: Str) {
  tab.add_file("family.json", "application/json", contents.bytes)
  tab.type(css("input[type=file]"), "family.json")
}

// Turns to one of the tables, and gives each row as in "Al | 500 km | −200 km | 0 km".
pub fn rows_of(tab: BrowserTab, title: Str) -> List<Text> {
  tab.click(role(:tab, title))
  columns = [1, 2, 3, 4].map(number => column(tab, number))
  List.filled_by(columns[3].size, row => columns.map(cells => cells[row]).join(" | "))
}

pub fn go_to(tab: BrowserTab, year: Int) { tab.type(css(".timeline input"), "{year}") }

pub fn record(tab: BrowserTab, year: Int, home: Str) {
  tab.click("Record a reunion")
  tab.type("Held in", "{year}")
  tab.type("Held at", home)
  tab.click("Save")
}

pub fn edit_from(tab: BrowserTab, table: Str, what: Str) {
  tab.click(role(:tab, table))
  tab.click("Edit {what}")
}

// What the card says of the year's reunion or turn, or "" if there's neither.
pub fn book_note(tab: BrowserTab) -> Text { tab.texts(css("#book-note")).join("") }

// What the card says of the cars, or "" if it has no line on them.
pub fn cars_note(tab: BrowserTab) -> Text { tab.texts(css("#cars-note")).join("") }

// Turns to the homes, and gives their cars by name, as in "Barn -, Elm 1". A dash is for a blank.
pub fn cars_listed(tab: BrowserTab) -> Text {
  rows = rows_of(tab, "Homes").map(row => row.split_text(" | "))
  rows.map(cells => "{cells[0]} {if cells[3] == "" { "-" } else { cells[3] }}").sorted().join(", ")
}

// As `open_page`, on a touch screen.
pub fn open_phone(width: Int, height: Int) -> BrowserTab {
  tab = open_blank_tab()
  tab.add_touch_screen()
  tab.resize(width, height)
  tab.visit("/")
  tab.set_reduced_motion(true)
  wait(50ms)
  tab
}
