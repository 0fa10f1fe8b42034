// The family through the years: what happens when, and how the pots wander.
import ./family { Family, PersonId }
import ./gathering { crowd_of, guests_in }
import ./person { HomeId, Person, Year, earliest_year, latest_year }
import ./pots { Pot }
import ./spot { Spot }

const shortest_span = 10

pub type Happening = born(HomeId) | joined(HomeId) | moved(HomeId) | stayed(HomeId) | gone

pub data Event { year: Year, person: PersonId, happening: Happening }

pub data Span { first: Year, last: Year }

// A run of years in which nothing happens. It lasts until the next one, and has no pots if nobody
// is there.
pub data Era { from: Year, pots: Map<Pot, Spot> }

// Each event is dated to the first year in which it makes a difference.
pub fn events(family: Family) -> List<Event> {
  var found = List<Event>()
  for id, relative in family.people { found.append(events_of(id, relative)) }
  found.sorted_by(event => event.year)
}

fn events_of(person: PersonId, relative: Person) -> List<Event> {
  home = relative.stays[0].home
  happening: Happening = if relative.arrival == :born { :born(home) } else { :joined(home) }
  var found: List<Event> = [Event { year: relative.first_year(), person, happening }]

  // A stay that's no move is told too, since it ends a drop in an earlier year.
  moves = relative.moves()
  for stay in relative.stays[1..] {
    change: Happening = if moves.has(stay) { :moved(stay.home) } else { :stayed(stay.home) }
    found.push(Event { year: stay.from, person, happening: change })
  }

  if relative.last_year is some(last) and last < latest_year {
    found.push(Event { year: last + 1, person, happening: :gone })
  }

  found
}

pub fn Event.describe(self, family: Family) -> Text {
  name = family.people[@person].name
  match @happening {
    :born(home) => "{name} is born at {family.homes[home].name}."
    :joined(home) => "{name} joins the family at {family.homes[home].name}."
    :moved(home) => "{name} moves to {family.homes[home].name}."
    :stayed(home) => "{name} is still at {family.homes[home].name}."
    :gone => "The first year without {name}."
  }
}

// The years to show, which take in every event and the present.
pub fn span(events: [Event], this_year: Year) -> Span {
  claim result.first < result.last and result.first <= this_year <= result.last
  claim every event in events { result.first <= event.year <= result.last }

  var first = max(earliest_year, this_year - shortest_span)
  var last = max(this_year, earliest_year + 1)
  for event in events {
    first = min(first, event.year)
    last = max(last, event.year)
  }

  Span { first, last }
}

pub fn eras(family: Family, lifted: PersonId?) -> List<Era> {
  var found = List<Era>()
  for event in events(family) {
    if found.last()?.from == event.year { continue }
    crowd = crowd_of(guests_in(family, event.year, lifted))
    var pots = Map<Pot, Spot>()
    for pot in Pot.all { pots[pot] = pot.place(crowd) else continue }
    found.push(Era { from: event.year, pots })
  }

  found
}
