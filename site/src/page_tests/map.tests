// What's painted on the map.
import test_tabs { BrowserTab, css, wait }
import ../colors
import ../families { family_of, family_with_neighbors, south_coast, with_reunions }
import ../rules/family { Home }
import ../rules/sample { sample_family }
import ../rules/spot { at_km }
import ./helpers { blue_pennant, go_to, open_page, paint_at, pixel_of, show_family }

with test_tabs

// Four people live at (150, 430) in 1980, and one at (480, 90). A pot's belly is above its place.
test "each pot is painted at its own place" {
  tab = open_page()
  go_to(tab, 1980)

  // It stands beside the house that it's at.
  expect paint_at(tab, 210, 422) == colors.of_pot(:gold)
  expect paint_at(tab, 315, 253) == colors.of_pot(:copper)

  // Silver steps clear of Applegarth's sign. In 2027 it's on open land, at (451, 323).
  expect paint_at(tab, 228, 355) == colors.of_pot(:silver)
  go_to(tab, 2027)
  expect paint_at(tab, 451, 316) == colors.of_pot(:silver)
}

test "a person is painted at their home of that year" {
  tab = open_page()
  go_to(tab, 1979)
  expect paint_at(tab, 480, 132) == colors.of_person(2)
  go_to(tab, 1978)
  expect paint_at(tab, 480, 132) == ""
}

// An arc is see-through, and the canvas rounds its color, so this finds the person with the
// nearest.
fn owner_of_arc(tab: BrowserTab, x: Int, y: Int) -> Int? {
  wait(50ms)
  (across, down) = pixel_of(tab, x, y)
  found = tab.color_at(css("#map"), across, down)
  if found.a < 200 { return none }
  List.filled_by(24, id => id).min_by(id => {
    rgb = colors.of_person(id)[1..].parse_digits(16) else panic("a color is in hex")
    (rgb / 65536 - found.r).abs() + (rgb / 256 % 256 - found.g).abs() + (rgb % 256 - found.b).abs()
  })
}

test "an arc has its person's color, and goes to the pot that's followed" {
  tab = open_page()
  go_to(tab, 1980)
  expect owner_of_arc(tab, 281, 153) == 2
  tab.click(css(".pot-copper"))
  expect owner_of_arc(tab, 281, 153) is none
}

// Whose arcs a line down the map crosses, from north to south.
fn owners_along(tab: BrowserTab, x: Int, from: Int, to: Int) -> List<Int> {
  var owners = List<Int>()
  for y in from..to by 5 {
    owner = owner_of_arc(tab, x, y) else continue
    if owners.last() != owner { owners.push(owner) }
  }

  owners
}

test "the arcs of two homes at one address lie side by side, and a lifted person's goes" {
  var family = sample_family()
  family.replace_home(1, Home { name: "Saltby", spot: at_km(930, 120) })  // Otto is next to Kit.
  tab = open_page()
  show_family(tab, family)
  tab.click(css(".pot-copper"))
  expect owners_along(tab, 800, -20, 100) == [8, 9]
  tab.click("Lift Otto away")
  expect owners_along(tab, 800, -20, 100) == [9]
}

test "the flag flies from the host's roof alone" {
  tab = open_page()
  go_to(tab, 1980)
  expect [paint_at(tab, 126, 380), paint_at(tab, 76, 100)] == ["#2f9e63", ""]
}

test "two homes at the host's address both fly a flag, until one has nobody left to host" {
  tab = open_page()
  show_family(tab, family_with_neighbors())
  expect tab.is_visible("Saltby & Highfell should host in 2027")
  expect [456, 506].map(x => paint_at(tab, x, 40)) == ["#2f9e63", "#2f9e63"]
  tab.click("Lift Otto away")
  expect tab.is_visible("Highfell should host in 2027")
  expect [456, 506].map(x => paint_at(tab, x, 40) == "#2f9e63") == [false, true]
}

// The houses stand 50 km apart, with their doors from (400, 300) on, and Ash has the flag.
test "bunting is painted in its year, and on nothing but its own house" {
  set_time_limit(120s)
  tab = open_page()
  row = family_of([("Ash", 400, 300, "Al"), ("Barn", 400, 300, ""), ("Cot", 400, 300, "Cy")])
  around = [424, 476].flat_map(x => [272, 276, 284, 292].map(y => (x, y)))
    + [428, 444, 456, 472].flat_map(x => [(x, 268), (x, 296)])
  show_family(tab, with_reunions(row, [(2026, "Barn")]))
  bare = around.map(((x, y)) => paint_at(tab, x, y))
  expect paint_at(tab, 456, 280) != blue_pennant
  go_to(tab, 2026)
  expect [406, 456, 506].map(x => paint_at(tab, x, 280) == blue_pennant) == [false, true, false]
  expect around.map(((x, y)) => paint_at(tab, x, y)) == bare
}

test "the trail marks where the pot has been, and leaves out someone who is lifted" {
  tab = open_page()
  tab.click(css(".pot-silver"))
  expect paint_at(tab, 216, 362) == colors.of_pot(:silver)
  tab.click("Lift Rosa away")
  expect paint_at(tab, 216, 362) != colors.of_pot(:silver)
}

test "the house of someone who lives alone is faint while they are lifted" {
  tab = open_page()
  show_family(tab, family_of([
    ("West", 200, 100, "Al"),
    ("East", 800, 100, "Bea"),
    ("South", 500, 550, "Cy"),
    ("Middle", 500, 280, "Mo"),
  ]))
  (lit_window, green_flag) = ("#ffd966", "#2f9e63")
  expect tab.is_visible("Middle should host in 2027")
  expect tab.texts(css(".host p"))[0].starts_with("970 km in all")
  tab.click("Lift Mo away")
  expect tab.is_visible("South should host in 2027")
  expect tab.texts(css(".host p"))[0].starts_with("1,082 km in all")
  expect paint_at(tab, 509, 268) != lit_window and paint_at(tab, 476, 230) != green_flag
  tab.click("Put back")
  expect paint_at(tab, 509, 268) == lit_window and paint_at(tab, 476, 230) == green_flag
}

test "a large household on the south coast hosts, with a dot at its address" {
  tab = open_page()
  show_family(tab, south_coast())
  expect tab.is_visible("Seaview should host in 2027")
  expect tab.texts(css(".host p"))[0].starts_with("583 km in all")
  expect paint_at(tab, 500, 600) == colors.ink
}

// Nothing stands in the top 24 of the sheet's 800 km.
test "neither the hint nor a long report hides anything on the north coast" {
  tab = open_page()
  name = "Nether Long Sutton Manor"
  show_family(
    tab,
    family_of(["Al", "Bo", "Cy", "Di", "Ed", "Flo", "Gus"].map(who => (name, 500, 0, who))),
  )
  for banner in [".hint", ".report"] {
    (box, map) = (tab.bounding_box(css(banner)), tab.bounding_box(css("#map")))
    expect box.y + box.height <= map.y + map.height * 24.0 / 800.0
    tab.click("Lift Al away")
  }
}
