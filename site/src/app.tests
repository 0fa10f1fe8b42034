import json
import test_tabs { BrowserTab, css, open_tab, role, wait }
import ./families { fullest_book, fullest_family }
import ./page_tests/helpers { column, go_to, open_page, set_kept_text, show_family, storage_key }
import ./rules/crowd { km }
import ./rules/model { Guest, Model }
import ./rules/spot

with test_tabs

test "the page opens on the present year" {
  tab = open_tab("/")
  expect tab.value("Year") == "2027"
}

test "the keys step through the years, choose a pot and put someone back" {
  tab = open_page()
  for key in ["k", "k", "j", "j", "j", "2"] { tab.press(key) }
  expect tab.value("Year") == "2025" and tab.count(css(".pot-silver[aria-pressed=true]")) == 1
  tab.click("Lift Kit away")
  tab.focus("Year")
  tab.press("escape")
  expect tab.count(css(".report")) == 0
  tab.press("?")
  expect tab.is_visible("Three ways to be fair")
  tab.press("j")
  tab.click("Close")
  expect tab.value("Year") == "2025" and tab.count(role(:dialog)) == 0
}

test "Help explains balances, cars and dragging by finger" {
  tab = open_page()
  tab.click("Help")
  expect tab.has_text(role(:dialog), "A balance is someone’s trips less their shares")
  expect tab.has_text(role(:dialog), "in as few five-seat cars as will hold those who come")
  expect tab.has_text(role(:dialog), "rest on a house or a person for half a second")
}

test "a saved family that can't be read is set aside, and the sample shows" {
  tab = open_page()
  set_kept_text(tab, "\{broken")
  tab.reload()
  expect tab.is_visible("Millbrook should host in 2027")
  tab.click("Edit Wren")
  tab.click("Remove")
  expect tab.stored(:local, "{storage_key}.unread") == "\{broken"
}

const cut_short = `{"homes":[[0,{"name":"Gran`

fn has_notice(tab: BrowserTab) -> Bool {
  tab.is_visible("Your family couldn’t be read, so this is the sample.")
}

fn open_with_kept(text: Str) -> BrowserTab {
  tab = open_page()
  set_kept_text(tab, text)
  tab.reload()
  tab
}

test "a kept family that can't be read has a notice on each visit, and no other does" {
  tab = open_with_kept(cut_short)
  expect tab.is_visible("Millbrook should host in 2027") and has_notice(tab)
  tab.click("Dismiss")
  expect not has_notice(tab)
  tab.reload()
  expect has_notice(tab)

  set_kept_text(tab, none)
  tab.reload()
  expect not has_notice(tab)
  show_family(tab, Model(1).family())
  tab.reload()
  expect tab.is_visible("Person 0") and not has_notice(tab)
}

test "the notice outlasts a change to the sample, and still saves the unreadable text" {
  tab = open_with_kept(cut_short)
  tab.click("Edit Kit")
  tab.type("Name", "Kat")
  tab.click("Save")
  expect tab.is_visible("Kat") and has_notice(tab)
  tab.click("Save the unreadable text")
  expect tab.downloads().map(file => file.text()) == [cut_short]
}

// Each is damaged in another way: it isn't JSON, isn't a family, or breaks one of the rules.
fn unreadable_texts() -> List<Text> {
  good = json.encode(Model(1).family())
  [
    "",
    "null",
    `{"name": "a package"}`,
    " Zoë’s 🏠\r\n\t",
    good[..good.size - 1],
    good.replace(`"from":20`, `"from":10`),
    good.replace(`"home":`, `"home":1`),
  ]
}

test "whenever and however the kept family turns unreadable, a notice offers its very text" {
  set_time_limit(120s)
  is_found_on_opening = each(true, false)
  tab = open_page()
  var has_read_a_family = false
  for text in unreadable_texts() {
    set_kept_text(tab, text)
    if is_found_on_opening { tab.reload() }
    if has_read_a_family and not is_found_on_opening {
      expect tab.is_visible("Person 0")
      expect tab.is_visible(
        "Your family couldn’t be read, so this is the last version that could be."
      )
    } else {
      expect tab.is_visible("Millbrook should host in 2027") and has_notice(tab)
    }

    // Another tab saves over every other one.
    if tab.downloads().size % 2 == 1 {
      show_family(tab, Model(1).family())
      has_read_a_family = true
    }

    tab.click("Save the unreadable text")
    tab.click("Dismiss")
    expect tab.count(css(".notice")) == 0
  }

  expect tab.downloads().map(file => file.text()) == unreadable_texts()
}

test "random steps never break the page" {
  set_time_limit(180s)
  tab = open_page()
  tab.set_frame_rate(4)
  tab.run_random_steps(80)
}

test "the fullest family can be shown and lifted" {
  set_time_limit(120s)
  tab = open_page()
  show_family(tab, fullest_family())
  tab.click("Lift Bartholomew the 5th away")
  expect tab.has_text(css(".report"), "Without Bartholomew the 5th")
  go_to(tab, 1850)
  expect tab.texts(css(".total b")) == ["0 km", "0 km", "0 km"]
  expect not tab.overflows_horizontally(css("html"))
}

test "when the browser's storage is full, the person is told and the change still shows" {
  tab = open_page()
  tab.set_storage_full(true)
  tab.click("Edit Wren")
  tab.click("Remove")
  expect tab.has_text(css("body"), "saved")
  expect not column(tab, 1).has("Wren")
}

fn expect_host_and_homes(tab: BrowserTab, plain: Model, guests: [Guest], year: Int) {
  host = model.host_of(guests) else {
    expect tab.is_visible("Nobody to meet in {year}") and tab.count(css(".host")) == 0
    return
  }

  names = model.hosting_homes(guests).map(home => "Home {home}")
  (others, last) = (names[..names.size - 1].join(", "), names[names.size - 1])
  hosts = if names.size == 1 { last } else { "{others} & {last}" }
  expect tab.texts(css(".host h2")) == ["{hosts} should host in {year}"]
  expect tab.texts(css(".host p"))[0].starts_with("{km_to(guests, host)} in all, ")
  expect names.has(column(tab, 1)[0])

  (homes, people, totals) = (column(tab, 1), column(tab, 2), column(tab, 3))
  expect homes.size == plain.addresses.size
  for home, address in plain.addresses {
    row = homes.find("Home {home}") else panic("Home {home} isn't listed")
    count = guests.count(guest => guest.home == home)
    expect people[row] == "{count}"
    expect totals[row] == if count == 0 { "" } else { km_to(guests, address) }
  }
}

fn km_to(guests: [Guest], place: spot.Spot) -> Text {
  "{((model.total_to(guests, place) + km / 2) / km).with_commas()} km"
}

// No proof reaches from the vars to the rules, or from the rules to the views.
test "the page gives a plain model's host and totals for made-up families" {
  set_time_limit(180s)
  tab = open_page()
  for seed in 0..8 {
    plain = Model(u32(seed))
    show_family(tab, plain.family())
    go_to(tab, 2017)
    tab.click(role(:tab, "Homes"))
    guests = plain.guests(2017, none)
    expect_host_and_homes(tab, plain, guests, 2017)

    lifted = (guests.last() else continue).person
    tab.click(role(:tab, "People"))
    expect column(tab, 1)[..guests.size] == guests.map(guest => "Person {guest.person}")
    expect column(tab, 2)[..guests.size] == guests.map(guest => "Home {guest.home}")
    tab.click("Lift Person {lifted} away")
    tab.click(role(:tab, "Homes"))
    expect_host_and_homes(tab, plain, plain.guests(2017, lifted), 2017)
    tab.click("Put back")
  }
}
