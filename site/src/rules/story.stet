// The family through the years: what happens when, and how the pots wander.
import ./family { Family, PersonId }
import ./gathering { crowd_of, guests_in }
import ./person { HomeId, Person, Year, earliest_year, latest_year }
import ./pots { Pot }
import ./spot { Spot }

const shortest_span = 10

pub type Happening =
  | reunion(HomeId)
  | born(PersonId, HomeId)
  | joined(PersonId, HomeId)
  | moved(PersonId, HomeId)
  | stayed(PersonId, HomeId)
  | gone(PersonId)

pub data Event { year: Year, happening: Happening }

pub data Span { first: Year, last: Year }

// A run of years in which nothing happens. It lasts until the next one, and has no pots if nobody
// is there.
pub data Era { from: Year, pots: Map<Pot, Spot> }

// A year's reunion comes first.
pub fn events(family: Family) -> List<Event> {
  reunions =
    family.reunions.map((year, reunion) => Event { year, happening: :reunion(reunion.home) })
  (reunions + life_events(family)).sorted_by(event => event.year)
}

// Each is dated to the first year in which it makes a difference.
pub fn life_events(family: Family) -> List<Event> {
  var found = List<Event>()
  for id, relative in family.people { found.append(events_of(id, relative)) }
  found.sorted_by(event => event.year)
}

fn events_of(person: PersonId, relative: Person) -> List<Event> {
  home = relative.stays[0].home
  happening: Happening = if relative.arrival == :born {
    :born(person, home)
  } else {
    :joined(person, home)
  }

  var found: List<Event> = [Event { year: relative.first_year(), happening }]

  // A move to the home that they already have is told too, since it ends a drop in an earlier year.
  changes = relative.changes_of_home()
  for move in relative.moves() {
    change: Happening = if changes.has(move) {
      :moved(person, move.home)
    } else {
      :stayed(person, move.home)
    }

    found.push(Event { year: move.from, happening: change })
  }

  if relative.last_year is some(last) and last < latest_year {
    found.push(Event { year: last + 1, happening: :gone(person) })
  }

  found
}

// The years to show, which take in every event, the present and next year.
pub fn span(events: [Event], this_year: Year) -> Span {
  claim result.first < result.last and result.first <= this_year <= result.last
  claim result.last > this_year or this_year == latest_year
  claim every event in events { result.first <= event.year <= result.last }

  var first = max(earliest_year, this_year - shortest_span)
  var last = min(this_year + 1, latest_year)
  for event in events {
    first = min(first, event.year)
    last = max(last, event.year)
  }

  Span { first, last }
}

pub fn eras(family: Family, lifted: PersonId?) -> List<Era> {
  var found = List<Era>()
  for event in life_events(family) {
    if found.last()?.from == event.year { continue }
    crowd = crowd_of(guests_in(family, event.year, lifted))
    var pots = Map<Pot, Spot>()
    for pot in Pot.all { pots[pot] = pot.place(crowd) else continue }
    found.push(Era { from: event.year, pots })
  }

  found
}
