// One relative's life: when they arrive, where they move, and when they are gone.
import json { Json }

pub const earliest_year = 1850
pub const latest_year = 2100
pub const max_homes = 24
pub const max_name_length = 24

pub type Year = Int where earliest_year <= it <= latest_year
pub type HomeId = Int where 0 <= it < max_homes
pub type Name = Text where not it.is_blank() and it.char_count() <= max_name_length

// Someone who marries in only starts to pull in the year that they join.
pub type Arrival is Json = born | joined

// A stay lasts until the next one begins, so there can be no gap or overlap between two.
pub data Stay is Json { from: Year, home: HomeId }

pub type Person {
  pub readonly name: Name,
  pub readonly arrival: Arrival,
  pub readonly stays: List<Stay>,
  pub readonly last_year: Year?,
}
  claim @stays.size > 0
  // allow(slow-guard): There are only 251 years, so a longer list is soon found out.
  claim every later in 0..@stays.size {
    every earlier in 0..later { @stays[earlier].from < @stays[later].from }
  }
  claim every stay in @stays { stay.from <= (@last_year else latest_year) }

pub Person is Json

pub type LifeError = move_before_arrival | two_moves_in(Year) | after_last_year(Year)

// Each move has a year of its own, which is after the arrival and not after the last year.
pub spec fn is_possible_life(first: Stay, moves: [Stay], last_year: Year?) -> Bool {
  end = last_year else latest_year
  first.from <= end
    and (every move in moves { first.from < move.from <= end })
    and every later in 0..moves.size {
      every earlier in 0..later { moves[earlier].from != moves[later].from }
    }
}

spec fn is_latest(move: Stay, moves: [Stay], year: Year) -> Bool {
  move.from <= year and every other in moves { other.from <= move.from or other.from > year }
}

// The moves may come in any order.
pub fn Person.new(
  name: Name,
  first: Stay,
  moves: [Stay] = [],
  last_year: Year? = none,
  arrival: Arrival = :born,
) -> Person {
  claim succeeds == is_possible_life(first, moves, last_year)
  claim if succeeds {
    result.name == name and result.arrival == arrival and result.last_year == last_year
  }

  // The stays are the arrival and the moves, with none left out and none made up.
  claim if succeeds {
    result.stays[0] == first
      and (every move in moves { result.stays.has(move) })
      and every stay in result.stays { stay == first or moves.has(stay) }
  }

  // Nobody pulls in a year outside their life, or from any home but the latest that was entered.
  claim if succeeds {
    every year: Year {
      (result.home_in(year) is not none) == (first.from <= year <= (last_year else latest_year))
    }
  }

  claim if succeeds {
    every year: Year {
      if result.home_in(year) is some(home) {
        (if moves.all(move => move.from > year) { home == first.home }) and every move in moves {
          if is_latest(move, moves, year) { home == move.home }
        }
      }
    }
  }

  if first.from > (last_year else latest_year) { fail LifeError.after_last_year(first.from) }
  var person = Person { name, arrival, stays: [first], last_year }
  for move in moves {
    if move.from <= first.from { fail LifeError.move_before_arrival }
    if not person.is_present(move.from) { fail LifeError.after_last_year(move.from) }
    if person.stays.any(stay => stay.from == move.from) { fail LifeError.two_moves_in(move.from) }
    person.begin_stay(move)
  }

  person
}

pub fn Person.first_year(self) -> Year { @stays[0].from }

pub fn Person.is_present(self, year: Year) -> Bool {
  @first_year() <= year <= (@last_year else latest_year)
}

// Every stay but the first. A move may be to the home that they already have, since an edit to
// another one can leave that.
pub fn Person.moves(self) -> List<Stay> { @stays[1..] }

pub fn Person.changes_of_home(self) -> List<Stay> {
  // These are the years in which they have another home than in the year before.
  claim every move: Stay {
    result.has(move)
      == (move.from > @first_year()
        and @home_in(move.from) == move.home
        and @home_in(move.from - 1) != move.home)
  }

  var found = List<Stay>()
  for index in 1..@stays.size {
    if @stays[index].home != @stays[index - 1].home { found.push(@stays[index]) }
  }

  found
}

spec fn Person.is_staying(self, index: Int, year: Year) -> Bool {
  require 0 <= index < @stays.size

  end = if index + 1 < @stays.size {
    @stays[index + 1].from
  } else {
    (@last_year else latest_year) + 1
  }

  @stays[index].from <= year < end
}

// A move counts from the year in which it's made.
pub fn Person.home_in(self, year: Year) -> HomeId? {
  claim (result is not none) == @is_present(year)
  claim if result is some(home) {
    any index in 0..@stays.size { @is_staying(index, year) and @stays[index].home == home }
  }

  // No other stay has a hold on that year.
  claim every index in 0..@stays.size {
    if @is_staying(index, year) { result == @stays[index].home }
  }

  if not @is_present(year) { return none }
  index = try @stays.find_last_where(stay => stay.from <= year)
  @stays[index].home
}

// This replaces a stay that begins in the same year.
pub fn Person.begin_stay(edit self, stay: Stay) {
  require @is_present(stay.from)
  claim @stays.has(stay)
  claim every kept in @stays { kept == stay or (old @stays).has(kept) }
  claim every other in old @stays { other.from == stay.from or @stays.has(other) }
  claim @first_year() == old @first_year() and @last_year == old @last_year
  claim @name == old @name and @arrival == old @arrival

  index = @stays.find_where(other => other.from >= stay.from) else @stays.size
  if index < @stays.size and @stays[index].from == stay.from {
    @stays[index] = stay
  } else {
    @stays.insert(index, stay)
  }
}

// They are present in all of those years, and no stay begins in any but the first.
pub spec fn Person.stays_put(self, from: Year, through: Year) -> Bool {
  @is_present(from)
    and @is_present(through)
    and every stay in @stays { stay.from <= from or stay.from > through }
}

// Nothing but where they live tells the two apart.
pub spec fn Person.is_same_relative(self, other: Person) -> Bool {
  @name == other.name
    and @arrival == other.arrival
    and @first_year() == other.first_year()
    and @last_year == other.last_year
}

// They live there until the next stay that was entered for them.
pub fn Person.move_to(edit self, home: HomeId, year: Year) {
  require @is_present(year)
  claim @is_same_relative(old self)
  claim every kept in @stays { kept.home == home or (old @stays).has(kept) }
  claim every stay: Stay {
    stay.from == year or @stays.has(stay) == (old @stays).has(stay)
  }

  claim every other: Year {
    if other >= year and (old self).stays_put(year, other) {
      @home_in(other) == home
    } else {
      @home_in(other) == (old self).home_in(other)
    }
  }

  // A move that's taken back leaves no stay behind, since that would end a drop in an earlier year.
  if year > @first_year() and @home_in(year - 1) == home {
    @stays.retain(stay => stay.from != year)
  } else {
    @begin_stay(Stay { from: year, home })
  }
}
