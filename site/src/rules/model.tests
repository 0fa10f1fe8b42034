// Made-up families, and slow, plain answers about them that share no code with the rules.
import random
import ./family { Family, Home, PersonId, Reunion }
import ./person { Person, Stay, Year }
import ./spot { Spot, at_km }

// Everything happens in these years, so that events often share one.
pub const first_year = 2010
pub const last_year = 2019

// It has the home for each of a person's years, and not their moves.
pub data Life { homes: Map<Int, Int>, is_cut_short: Bool }

// Some of those who are marked aren't present in its year anyway.
pub data Party { year: Int, home: Int, marked: List<Int> }

pub data Model { addresses: List<Spot>, lives: List<Life>, parties: List<Party> }

pub data Guest { person: Int, home: Int, address: Spot }

pub data Car { home: Int, riders: Int, km: F64 }

// Half of the maps have a coarse grid, which gives tied hosts. Any may have shared addresses.
pub fn Model.new(seed: u32) -> Model {
  var rng = random.new(seed), addresses = List<Spot>(), lives = List<Life>()
  step = if rng.below(2) == 0 { 300 } else { 1 }
  for home in 0..2 + rng.below(6) {
    address = at_km(step * rng.below(1000 / step + 1), step * rng.below(600 / step + 1))
    is_shared = home > 0 and rng.below(3) == 0
    addresses.push(if is_shared { addresses[rng.below(home)] } else { address })
  }

  for _ in 0..1 + rng.below(8) {
    from = first_year + rng.below(7)
    is_cut_short = rng.below(3) == 0
    until = if is_cut_short { from + rng.below(3) } else { last_year }
    var homes = Map<Int, Int>(), home = rng.below(addresses.size)
    for year in from..=until {
      if rng.below(4) == 0 { home = rng.below(addresses.size) }
      homes[year] = home
    }

    lives.push(Life { homes, is_cut_short })
  }

  var parties = List<Party>()
  for year in first_year - 1..=last_year {
    if rng.below(2) == 0 { continue }
    marked = List.filled_by(lives.size, number => number).filter(_ => rng.below(5) == 0)
    parties.push(Party { year, home: rng.below(addresses.size), marked })
  }

  rng.shuffle(edit parties)
  Model { addresses, lives, parties }
}

pub fn Model.family(self) -> Family {
  var built = Family()
  for home, address in @addresses {
    _ = built.add_home(Home { name: "Home {home}", spot: address })
  }

  for number, life in @lives {
    stays = life.homes
      .map((year, home) => Stay { from: year, home })
      .filter(stay => life.homes.get(stay.from - 1) != Int(stay.home))
    until: Year? = if life.is_cut_short {
      Year.of(stays[0].from + life.homes.size - 1)
    } else {
      none
    }

    _ = built.add_person(
      Person("Person {number}", stays[0], moves: stays[1..].reversed(), last_year: until)
    )
  }

  for party in @parties {
    stayed_away = Set.of(party.marked.filter_map(number => PersonId.of(number)))
    built.record_reunion(party.year, Reunion { home: party.home, stayed_away })
  }

  built
}

// The same lives, with everyone at an address in the first of its homes.
pub fn Model.merged(self) -> Model {
  var lives = copy @lives
  for edit life in lives {
    for year in life.homes.keys() {
      life.homes[year] = @addresses.find(@addresses[life.homes[year]]) else panic("it's listed")
    }
  }

  Model { ..self, lives }
}

// Each life is lived by three, so that households often overflow a car.
pub fn Model.tripled(self) -> Model { Model { ..self, lives: @lives + @lives + @lives } }

// Each of them in turn, and nobody.
pub fn Model.lifts(self) -> List<PersonId?> {
  List.filled_by(@lives.size, number => PersonId.of(number)) + [none]
}

pub fn Model.guests(self, year: Int, lifted: PersonId?) -> List<Guest> {
  var found = List<Guest>()
  for number, life in @lives {
    home = life.homes.get(year) else continue
    if lifted != PersonId.of(number) {
      found.push(Guest { person: number, home, address: @addresses[home] })
    }
  }

  found
}

// In meters, rounded down.
pub fn trip(from: Spot, to: Spot) -> Int {
  (across, down) = (F64(from.x - to.x), F64(from.y - to.y))
  (across * across + down * down).sqrt().floor().to_int_clamped()
}

// In nanometers, to an address in whole kilometers. Each trip is a multiple of the root of a
// number that no square divides. Equal totals have just as many of each such root, so counting
// those first makes them come out the very same.
pub fn total_to(guests: [Guest], place: Spot) -> Int {
  var roots = Map<Int, Int>()
  for guest in guests {
    var rest = square_km(guest.address, place), multiple = 1, factor = 2
    while factor * factor <= rest {
      if rest % (factor * factor) == 0 {
        (rest, multiple) = (rest / (factor * factor), multiple * factor)
      } else {
        factor += 1
      }
    }

    roots.get_or_insert(rest, 0) += multiple
  }

  roots.map((rest, count) => (F64(count) * F64(rest).sqrt() * 1e12).round().to_int_clamped()).sum()
}

fn square_km(from: Spot, to: Spot) -> Int {
  ((from.x - to.x) / 1000).pow(2) + ((from.y - to.y) / 1000).pow(2)
}

pub fn longest_to(guests: [Guest], place: Spot) -> Int {
  guests.map(guest => trip(guest.address, place)).max() else 0
}

pub fn host_of(guests: [Guest]) -> Spot? { best_among(guests, guests) }

fn best_among(rivals: [Guest], guests: [Guest]) -> Spot? {
  rivals.map(guest => guest.address).min_by(place => {
    farthest = guests.map(guest => square_km(guest.address, place)).max() else 0
    (total_to(guests, place), farthest, place.x, place.y)
  })
}

// Those whose turn it is, who all have one address.
pub fn turn_among(guests: [Guest], balances: [Int]) -> List<Guest> {
  var rivals = List<Guest>()
  for guest in guests {
    own = balances[guest.person]
    if own > 0 and not guests.any(other => balances[other.person] > own) { rivals.push(guest) }
  }

  rivals.filter(guest => best_among(rivals, guests) == guest.address)
}

// The homes at the host's address that a guest lives in.
pub fn hosting_homes(guests: [Guest]) -> List<Int> {
  hosts = guests.filter(guest => host_of(guests) == guest.address)
  Set.of(hosts.map(guest => guest.home)).keys().sorted()
}

pub fn Model.party_in(self, year: Int) -> Party? {
  @parties.first_where(party => party.year == year)
}

pub fn Model.who_came(self, party: Party) -> List<Guest> {
  @guests(party.year, none).filter(guest => not party.marked.has(guest.person))
}

pub fn Model.travelers(self, year: Int, lifted: PersonId?) -> List<Guest> {
  @party_in(year).map(party => @who_came(party)) else @guests(year, lifted)
}

pub fn Model.destination(self, year: Int, lifted: PersonId?) -> Spot? {
  @party_in(year).map(party => @addresses[party.home]) else host_of(@guests(year, lifted))
}

pub fn km_between(from: Spot, to: Spot) -> F64 { F64(square_km(from, to)).sqrt() }

// One at a time, each traveler takes a free seat at their address, or else another car.
pub fn Model.cars(self, year: Int, lifted: PersonId?) -> List<Car> {
  venue = @destination(year, lifted) else return []
  travelers = @travelers(year, lifted).sorted_by(guest => guest.home)
  var cars = List<Car>()
  for guest in travelers {
    if guest.address == venue { continue }
    if cars.find_where(car => @addresses[car.home] == guest.address and car.riders < 5)
        is some(at) {
      cars[at].riders += 1
    } else {
      first = travelers.first_where(other => other.address == guest.address) else guest
      cars.push(Car { home: first.home, riders: 1, km: km_between(guest.address, venue) })
    }
  }

  cars
}

pub fn Model.cars_by_home(self, year: Int, lifted: PersonId?) -> List<Int?> {
  (cars, travelers) = (@cars(year, lifted), @travelers(year, lifted))
  List.filled_by(@addresses.size, home => {
    if travelers.any(guest => guest.home == home) {
      some(Int(cars.count(car => car.home == home)))
    } else {
      none
    }
  })
}

// How far someone has traveled through that year, and their balance, both in kilometers.
pub fn Model.account(self, person: Int, through: Int) -> (F64, F64) {
  var trips = 0.0, shares = 0.0
  for party in @parties {
    (came, venue) = (@who_came(party), @addresses[party.home])
    guest = came.first_where(other => other.person == person) else continue
    if party.year > through { continue }
    trips += km_between(guest.address, venue)
    for other in came { shares += km_between(other.address, venue) / F64(came.size) }
  }

  (trips, trips - shares)
}

// Halves go away from zero, even if floats have left one a hair short.
pub fn rounded(km: F64) -> Int { (km * (1.0 + 1e-11)).round().to_int_clamped() }
