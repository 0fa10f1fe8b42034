// The page's figures against rules/model.tests, for made-up families. No proof reaches from the
// vars to the rules, or from the rules to the views.
import test_tabs { BrowserTab, css, role }
import ../rules/crowd
import ../rules/family { PersonId }
import ../rules/model { Guest, Model }
import ../rules/spot
import ../words
import ./helpers { book_note, cars_note, column, go_to, lift, open_page, rows_of, show_family }

with test_tabs

fn expect_host_and_homes(tab: BrowserTab, plain: Model, guests: [Guest], year: Int) {
  host = model.host_of(guests) else {
    expect tab.is_visible("Nobody to meet in {year}") and tab.count(css(".host")) == 0
    return
  }

  names = model.hosting_homes(guests).map(home => "Home {home}")
  (others, last) = (names[..names.size - 1].join(", "), names[names.size - 1])
  hosts = if names.size == 1 { last } else { "{others} & {last}" }
  expect tab.texts(css(".host h2")) == ["{hosts} should host in {year}"]
  expect tab.texts(css(".host p"))[0].starts_with("{km_to(guests, host)} in all, ")
  expect names.has(column(tab, 1)[0])

  (homes, people, totals) = (column(tab, 1), column(tab, 2), column(tab, 3))
  expect homes.size == plain.addresses.size
  for home, address in plain.addresses {
    row = homes.find("Home {home}") else panic("Home {home} isn't listed")
    count = guests.count(guest => guest.home == home)
    expect people[row] == "{count}"
    expect totals[row] == if count == 0 { "" } else { km_to(guests, address) }
  }
}

fn km_to(guests: [Guest], place: spot.Spot) -> Text {
  (total, km) = (model.total_to(guests, place), Int(crowd.km))
  "{((total + km / 2) / km).with_commas()} km"
}

test "the page gives a plain model's host and totals for made-up families" {
  set_time_limit(180s)
  tab = open_page()
  for seed in 0..8 {
    plain = Model(u32(seed))
    show_family(tab, plain.family())
    go_to(tab, 2017)
    tab.click(role(:tab, "Homes"))
    guests = plain.guests(2017, none)
    expect_host_and_homes(tab, plain, guests, 2017)

    lifted = (guests.last() else continue).person
    tab.click(role(:tab, "People"))
    expect column(tab, 1)[..guests.size] == guests.map(guest => "Person {guest.person}")
    expect column(tab, 2)[..guests.size] == guests.map(guest => "Home {guest.home}")
    tab.click("Lift Person {lifted} away")
    tab.click(role(:tab, "Homes"))
    expect_host_and_homes(tab, plain, plain.guests(2017, lifted), 2017)
    tab.click("Put back")
  }
}

fn shown(km: F64) -> Text { "{model.rounded(km.abs()).with_commas()} km" }

fn expect_book(tab: BrowserTab, plain: Model, year: Int, lifted: PersonId?) {
  accounts = List.filled_by(plain.lives.size, person => plain.account(person, year))
  rounded = accounts.map(account => model.rounded(account.1))
  (party, guests) = (plain.party_in(year), plain.guests(year, lifted))
  (travelers, venue) = (plain.travelers(year, lifted), plain.destination(year, lifted))

  var wanted = List<Text>()
  for person, (traveled, balance) in accounts {
    sign = if rounded[person] > 0 { "+" } else if rounded[person] < 0 { "−" } else { "" }
    from = travelers.first_where(guest => guest.person == person)?.address
    trip = if (from, venue) is (some(a), some(b)) { shown(model.km_between(a, b)) } else { "" }
    wanted.push("Person {person} | {shown(traveled)} | {sign}{shown(balance)} | {trip}")
  }

  expect rows_of(tab, "Balances").sorted() == wanted.sorted()
  turn = model.turn_among(guests, rounded).map(guest => "Person {guest.person}")
  if party is some(held) {
    expect book_note(tab).starts_with("Reunion at Home {held.home}: {travelers.size} came, ")
  } else if turn.is_empty() {
    expect book_note(tab) == ""
  } else {
    expect book_note(tab).contains(", for {words.listed(turn)}. ")
  }
}

test "the page gives a plain model's balances, trips and turns for made-up families" {
  set_time_limit(180s)
  tab = open_page()
  for seed in 0..8 {
    plain = Model(u32(seed))
    show_family(tab, plain.family())
    go_to(tab, 2017)
    expect_book(tab, plain, 2017, none)
    lifted = (plain.guests(2018, none).last() else continue).person
    go_to(tab, 2018)
    lift(tab, "Person {lifted}")
    expect_book(tab, plain, 2018, PersonId.of(lifted))
    tab.click("Put back")
  }
}

fn expect_models_cars(tab: BrowserTab, plain: Model, year: Int, lifted: PersonId?) {
  go_to(tab, year)
  listed = rows_of(tab, "Homes").sorted().map(row => row.split_text(" | ")[3].to_int())
  expect listed == plain.cars_by_home(year, lifted)

  count = listed.sum(cars => cars else 0)
  km = model.rounded(plain.cars(year, lifted).sum(car => car.km))
  if count == 0 {
    expect cars_note(tab) == ""
  } else {
    expect cars_note(tab)
      .ends_with(": {count.with_noun("car", "cars")}, {km.with_commas()} km driven.")
  }
}

test "the list has a plain model's cars for made-up families, and they add up to the card's" {
  set_time_limit(240s)
  tab = open_page()
  for seed in 0..8 {
    plain = Model(u32(seed)).tripled()
    show_family(tab, plain.family())
    expect_models_cars(tab, plain, 2017, none)
    lifted = (plain.guests(2018, none).first() else continue).person
    go_to(tab, 2018)
    lift(tab, "Person {lifted}")
    expect_models_cars(tab, plain, 2018, PersonId.of(lifted))
    tab.click("Put back")
  }
}
