// The book of reunions: who came to each, and how their trips compare with their shares.
import ./family { Family, PersonId, Resident, max_people }
import ./length { Kilometers, Nanometers, meters_per_km, nanometers_per_meter }
import ./person { Year, earliest_year, latest_year }
import ./spot { trip }

// Shares and balances are in parts of a nanometer.
pub type Parts = i128

// Every headcount up to 24 divides this, so a share is never rounded.
const parts_per_nanometer = 5_354_228_880

const nanometers_per_km = nanometers_per_meter * meters_per_km

// Trips are rounded down, so each reunion can put a balance out by up to a nanometer.
const slack_nanometers = latest_year - earliest_year + 1

pub data Visit { person: PersonId, trip: Nanometers }

pub data Account { traveled: Nanometers = 0, balance: Parts = 0 }

pub spec fn has_come(family: Family, year: Year, id: PersonId) -> Bool {
  family.reunions.has(year)
    and family.people.get(id)?.home_in(year) is not none
    and not family.has_mark(year, id)
}

// Each is at their home of that year. It's empty in a year with no reunion.
pub fn who_came(family: Family, year: Year) -> List<Resident> {
  reunion = family.reunions.get(year) else return []
  family.residents(year).filter(resident => not reunion.stayed_away.has(resident.person))
}

// From their home in that year to the reunion's. It's 0 if they didn't come.
spec fn trip_made(family: Family, year: Year, id: PersonId) -> Int {
  reunion = family.reunions.get(year) else return 0
  home = family.people.get(id)?.home_in(year) else return 0
  if reunion.stayed_away.has(id) { return 0 }
  Int(trip(family.homes[home].spot, family.homes[reunion.home].spot))
}

// It's empty in a year with no reunion.
pub fn visits_in(family: Family, year: Year) -> List<Visit> {
  // Everyone who came counts exactly once, and nobody else counts.
  claim every id: PersonId {
    result.count(visit => visit.person == id) == if has_come(family, year, id) { 1 } else { 0 }
  }

  claim every visit in result { Int(visit.trip) == trip_made(family, year, visit.person) }
  claim result.size <= max_people

  reunion = family.reunions.get(year) else return []
  venue = family.homes[reunion.home].spot
  who_came(family, year).map(guest => Visit { person: guest.person, trip: trip(guest.spot, venue) })
}

pub fn total_of(visits: [Visit]) -> Nanometers { visits.sum(visit => visit.trip) }

// An equal part of the total.
fn share_of(visits: [Visit]) -> Parts {
  require visits.size <= max_people
  claim result * visits.size == Int(total_of(visits)) * parts_per_nanometer

  if visits.is_empty() { return 0 }
  i128(total_of(visits)) * (parts_per_nanometer / visits.size)
}

// What a reunion adds to someone's balance.
spec fn credit(family: Family, year: Year, id: PersonId) -> Int {
  if not has_come(family, year, id) { return 0 }
  trip_made(family, year, id) * parts_per_nanometer - share_of(visits_in(family, year))
}

// Each person's is at their id.
pub fn accounts(family: Family, through: Year) -> List<Account> {
  claim result.size == max_people
  claim result.sum(account => account.balance) == 0
  claim every id: PersonId {
    Int(result[id].traveled) == family.reunions.keys()
      .sum(year => if year <= through { trip_made(family, year, id) } else { 0 })
  }

  claim every id: PersonId {
    result[id].balance == family.reunions.keys()
      .sum(year => if year <= through { credit(family, year, id) } else { 0 })
  }

  var found = List.filled(max_people, Account {})
  years = family.reunions.keys()
  for at, year in years {
    invariant found.size == max_people and found.sum(account => account.balance) == 0
    invariant every id: PersonId {
      Int(found[id].traveled)
        == years[..at].sum(year => if year <= through { trip_made(family, year, id) } else { 0 })
    }

    invariant every id: PersonId {
      found[id].balance
        == years[..at].sum(year => if year <= through { credit(family, year, id) } else { 0 })
    }

    if year > through { continue }
    visits = visits_in(family, year)
    prove every id: PersonId { trips_in(visits, id) == trip_made(family, year, id) } by {
      trips_are_alike(visits, id, trip_made(family, year, id))
    }

    post(edit found, visits)
  }

  found
}

spec fn times_in(visits: [Visit], id: PersonId) -> Int { visits.count(visit => visit.person == id) }

spec fn trips_in(visits: [Visit], id: PersonId) -> Int {
  visits.sum(visit => if visit.person == id { Int(visit.trip) } else { 0 })
}

proof fn trips_are_alike(visits: [Visit], id: PersonId, length: Int) {
  require every visit in visits { visit.person != id or Int(visit.trip) == length }
  claim trips_in(visits, id) == times_in(visits, id) * length
}

fn post(edit ledger: List<Account>, visits: [Visit]) {
  require ledger.size == max_people and visits.size <= max_people
  claim ledger.size == max_people
  claim ledger.sum(account => account.balance) == (old ledger).sum(account => account.balance)
  claim every id: PersonId {
    Int(ledger[id].traveled) == Int((old ledger)[id].traveled) + trips_in(visits, id)
      and ledger[id].balance
        == (old ledger)[id].balance
          + trips_in(visits, id) * parts_per_nanometer
          - times_in(visits, id) * share_of(visits)
  }

  share = share_of(visits)
  for at, visit in visits {
    invariant ledger.size == max_people
    invariant ledger.sum(account => account.balance)
      == (old ledger).sum(account => account.balance)
        + visits[..at].sum(done => Int(done.trip)) * parts_per_nanometer
        - at * share
    invariant every id: PersonId {
      Int(ledger[id].traveled) == Int((old ledger)[id].traveled) + trips_in(visits[..at], id)
    }

    invariant every id: PersonId {
      ledger[id].balance
        == (old ledger)[id].balance
          + trips_in(visits[..at], id) * parts_per_nanometer
          - times_in(visits[..at], id) * share
    }

    ledger[visit.person].traveled += visit.trip
    ledger[visit.person].balance += i128(visit.trip) * parts_per_nanometer - share
  }
}

// The balance as it's shown, with halves away from zero. The slack keeps a real half from being
// taken for just under one.
pub fn Account.whole_km(self) -> Kilometers {
  spec km = nanometers_per_km * parts_per_nanometer
  spec size = @balance.abs() + slack_nanometers * parts_per_nanometer
  claim -km <= 2 * (size - Int(result).abs() * km) < km
  claim (if result > 0 { @balance > 0 }) and if result < 0 { @balance < 0 }

  nanometers = Int(@balance.abs() / parts_per_nanometer) + slack_nanometers
  rounded = (nanometers + nanometers_per_km / 2) / nanometers_per_km
  Kilometers(if @balance < 0 { -rounded } else { rounded })
}
