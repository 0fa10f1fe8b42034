// What every form does. It saves just what its fields show, or else refuses and says why, and a
// change to one part of it never erases another.
import random
import test_tabs { BrowserTab, css, role }
import ../families { fullest_family }
import ../rules/sample { sample_family }
import ../rules/spot { at_km }
import ./helpers { answer_to, column, edit_from, kept_family, open_page, show_family }

with test_tabs

// None of these is a year or a place.
const slips: List<Text> = ["2101", "20177", "-3", "19.5", "199o", "soon"]

// A home is given by its id, as its select gives it.
data LifeShown { name: Text, stays: List<(Text, Text)>, last_year: Text }

fn fields_of_stay(at: Int) -> (Text, Text) {
  if at == 0 { ("First year", "First home") } else { ("Year of move {at}", "Home of move {at}") }
}

fn life_shown(tab: BrowserTab) -> LifeShown {
  fields = List.filled_by(tab.count(css(".step")), at => fields_of_stay(at))
  LifeShown {
    name: tab.value("Name"),
    stays: fields.map(((year, home)) => (tab.value(year), tab.value(home))),
    last_year: tab.value("Last year present"),
  }
}

fn some_year(edit rng: random.Rng, around: Int) -> Text {
  match rng.below(5) {
    0 => ""
    1 | 2 => slips[rng.below(slips.size)]
    else => "{around + rng.below(10)}"
  }
}

// Changes one part of a person's form, and gives what the whole form should then show.
fn change_a_part(tab: BrowserTab, take wanted: LifeShown, edit rng: random.Rng) -> LifeShown {
  at = rng.below(wanted.stays.size)
  match rng.below(6) {
    0 => {
      wanted.stays[at].0 = some_year(edit rng, 1950 + 20 * at)
      tab.type(fields_of_stay(at).0, wanted.stays[at].0)
    }
    1 => {
      wanted.last_year = some_year(edit rng, 2030)
      tab.type("Last year present", wanted.last_year)
    }
    2 => {
      home = rng.below(7)
      wanted.stays[at].1 = "{home}"
      tab.type(fields_of_stay(at).1, sample_family().homes[home].name)
    }
    3 | 4 if at > 0 => {
      _ = wanted.stays.remove(at)
      tab.click("Remove move {at}")
    }
    else => {
      tab.click("Add a move")
      (year, home) = fields_of_stay(wanted.stays.size)
      wanted.stays.push((tab.value(year), tab.value(home)))
    }
  }

  wanted
}

// Gives each stay a year that fits, and leaves the last year as it is unless that's a slip.
fn put_right(tab: BrowserTab, take wanted: LifeShown) -> LifeShown {
  for at, edit stay in wanted.stays {
    stay.0 = "{1950 + at}"
    tab.type(fields_of_stay(at).0, stay.0)
  }

  if slips.has(wanted.last_year) {
    wanted.last_year = "2030"
    tab.type("Last year present", wanted.last_year)
  }

  wanted
}

test "whatever is done in a person's form, it keeps the rest, and saves that or nothing" {
  set_time_limit(300s)
  tab = open_page()
  for seed in 0..14 {
    var rng = random.new(seed)
    show_family(tab, sample_family())
    id = [0, 2, 7][seed % 3]
    tab.click("Edit {sample_family().people[id].name}")
    var wanted = life_shown(tab)
    for _ in 0..4 {
      wanted = change_a_part(tab, wanted, edit rng)
      expect life_shown(tab) == wanted
    }

    tab.click("Save")
    if tab.count(role(:dialog)) == 1 {
      expect life_shown(tab) == wanted and kept_family(tab) == sample_family()
      expect tab.texts(css("dialog [role=alert]")).join("") != ""
      wanted = put_right(tab, wanted)
      tab.click("Save")
    }

    saved = kept_family(tab).people[id]
    expect saved.name == wanted.name and tab.count(role(:dialog)) == 0
    expect saved.stays.map(stay => ("{stay.from}", "{stay.home}")) == wanted.stays.sorted()
    expect (saved.last_year.map(year => "{year}") else "") == wanted.last_year
  }
}

test "a slip in a home's or a reunion's form outlasts a change to any other part of it" {
  set_time_limit(180s)
  tab = open_page()
  for at, slip in slips {
    edit_from(tab, "Reunions", "the reunion of 2022")
    tab.type("Held in", slip)
    tab.click("Kit")
    tab.type("Held at", "Saltby")
    tab.click("Save")
    expect tab.value("Held in") == slip and tab.is_checked("Kit") and tab.value("Held at") == "1"
    tab.click("Cancel")

    places = ["Km from the west", "Km from the north"]
    edit_from(tab, "Homes", "Lark Rise")
    tab.type(places[at % 2], slip)
    tab.type(places[1 - at % 2], "50")
    for button in ["Remove", "Save"] { tab.click(button) }
    expect tab.value(places[at % 2]) == slip and tab.value(places[1 - at % 2]) == "50"
    tab.click("Cancel")
  }

  expect tab.is_disabled("Undo")
}

const year_range = "Enter a year from 1850 to 2100."
const west_range = "Enter a whole number from 0 to 1000."
const north_range = "Enter a whole number from 0 to 600."

test "a year that's out of range is refused with the range" {
  tab = open_page()
  tab.click("Add a person")
  tab.type("Name", "Gus")
  expect ["1845", "1849", "2101", "abc", "1850"].map(year => answer_to(tab, "First year", year))
    == [year_range, year_range, year_range, year_range, "saved"]
  tab.click("Record a reunion")
  expect ["2101", "2100"].map(year => answer_to(tab, "Held in", year)) == [year_range, "saved"]
  tab.click("Edit Nell")
  expect answer_to(tab, "Last year present", "217") == year_range
}

test "a place that's off the map is refused with its own range" {
  tab = open_page()
  edit_from(tab, "Homes", "Saltby")
  expect answer_to(tab, "Km from the north", "700") == north_range
  tab.type("Km from the north", "600")
  expect ["1001", "12.5", "1000"].map(km => answer_to(tab, "Km from the west", km))
    == [west_range, west_range, "saved"]
  expect kept_family(tab).homes[1].spot == at_km(1000, 600)
}

// It finds the fields on the page, so one that's added later is tried too.
test "a slip in any field for a number gets that field's range, just under it" {
  set_time_limit(300s)
  (table, what) = each(("People", "Rosa"), ("Homes", "Saltby"), ("Reunions", "the reunion of 2022"))
  tab = open_page()
  edit_from(tab, table, what)
  names = tab.screen()
    .lines()
    .flat_map(line => line.split('<').list()[1..].map(field => Text(field.cut(':').0)))
  numeric = names.filter(name => tab.attribute(role(:field, name), "inputmode") == "numeric")
  expect numeric.size == tab.count(css("dialog [inputmode=numeric]")) and numeric.size > 0
  for field in numeric {
    (range, too_low, too_high) = match field {
      "Km from the west" => (west_range, "-1", "1001")
      "Km from the north" => (north_range, "-1", "601")
      else => (year_range, "1849", "2101")
    }

    before = tab.value(field)
    for slip in [too_low, too_high, "1990.5", "9x", "99999999999999999999"] {
      expect answer_to(tab, field, slip) == range
      expect tab.is_focused(field) and tab.name_of(css("[aria-invalid=true]")) == field
    }

    (box, note) = (tab.bounding_box(field), tab.bounding_box(css("dialog p", text: range)))
    expect 0.0 <= note.y - (box.y + box.height) < 16.0 and note.x <= box.x < note.x + note.width
    tab.type(field, before)
    expect tab.count(css("[aria-invalid=true]")) == 0 and not tab.is_visible(range)
  }

  expect tab.is_disabled("Undo")
}

test "a person's form tells of a slip, then of a blank name, and then of a blank year" {
  tab = open_page()
  tab.click("Add a person")
  tab.type("First year", "")
  expect answer_to(tab, "Last year present", "217") == year_range
  expect answer_to(tab, "Last year present", "") == "Give them a name."
  expect answer_to(tab, "Name", "Gus") == "Say which year they arrive in."
  expect answer_to(tab, "First year", "2000") == "saved" and column(tab, 1).has("Gus")
}

test "a home's form tells of a slip, then of each blank, and then of a name that's taken" {
  tab = open_page()
  tab.click("Add a home")
  expect [tab.value("Km from the west"), tab.value("Km from the north")] == ["400", "300"]
  tab.type("Km from the west", "")
  expect answer_to(tab, "Km from the north", "700") == north_range
  expect answer_to(tab, "Km from the north", "300") == "Give the home a name."
  expect answer_to(tab, "Name", "Saltby") == "Say where the home is."
  expect answer_to(tab, "Km from the west", "1,000") == "Another home is called Saltby."
  expect answer_to(tab, "Name", "Fern") == "saved"
  expect kept_family(tab).homes[7].spot == at_km(1000, 300)
}

test "a reunion's form tells of a blank year, and of one that's taken" {
  tab = open_page()
  tab.click("Record a reunion")
  expect answer_to(tab, "Held in", "") == "Say which year it’s in."
  expect answer_to(tab, "Held in", "2022") == "There’s already a reunion in 2022."
}

test "a full map refuses another person or home, and the form keeps the name" {
  set_time_limit(120s)
  tab = open_page()
  show_family(tab, fullest_family())
  for (button, name, refusal) in [
    ("Add a person", "Gus", "The map has room for 24 people."),
    ("Add a home", "Fern", "The map has room for 24 homes."),
  ] {
    tab.click(button)
    expect tab.texts(css("dialog [role=alert]")).join("") == ""
    expect answer_to(tab, "Name", name) == refusal and tab.value("Name") == name
    tab.click("Cancel")
  }
}

test "a stray click beside a form doesn't throw away what was typed, and Escape cancels" {
  tab = open_page()
  tab.click(each("Add a person", "Add a home"))
  tab.type("Name", "Gus")
  tab.point_at(role(:dialog), -100.0, 20.0)
  tab.pointer_down()
  tab.pointer_up()
  expect tab.count(role(:dialog)) == 1 and tab.value("Name") == "Gus"
  tab.press("escape")
  expect tab.count(role(:dialog)) == 0 and tab.is_disabled("Undo")
}
