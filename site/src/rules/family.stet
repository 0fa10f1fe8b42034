// The homes, the people and their reunions, and the changes that can be made to them.
import json { Json }
import ./person { HomeId, Name, Person, Stay, Year, max_homes }
import ./spot { Spot }

pub const max_people = 24

pub type PersonId = Int where 0 <= it < max_people

pub data Home is Json { name: Name, spot: Spot }

// Everyone who is present in its year came, unless they are marked as having stayed away.
pub data Reunion is Json { home: HomeId, stayed_away: Set<PersonId> = Set() }

pub type Family {
  pub readonly homes: Map<HomeId, Home>,
  pub readonly people: Map<PersonId, Person>,
  pub readonly reunions: Map<Year, Reunion> = Map(),
}
  // Nobody ever lives in a home that isn't on the map.
  // allow(slow-guard): The ids and the years limit both loops.
  claim every _, relative in @people {
    every stay in relative.stays { @homes.has(stay.home) }
  }
  // No reunion is at a home that isn't on the map, or has a mark that a newcomer could inherit.
  // allow(slow-guard): The ids and the years limit both loops.
  claim every _, reunion in @reunions {
    @homes.has(reunion.home) and every id in reunion.stayed_away { @people.has(id) }
  }

pub Family is Json

pub type Refusal =
  | too_many_homes
  | too_many_people
  | unknown_home
  | unknown_person
  | home_is_lived_in
  | home_has_reunions(List<Year>)
  | year_has_reunion(Year)
  | not_present

pub fn Family.new() -> Family { Family { homes: Map(), people: Map() } }

// No other home was added, changed or removed, and nor was any person or reunion.
spec fn only_home_changed(before: Family, after: Family, id: HomeId) -> Bool {
  identical(after.people, before.people)
    and identical(after.reunions, before.reunions)
    and every other: HomeId {
      other == id or after.homes.get(other) == before.homes.get(other)
    }
}

// No other person was added, changed or removed, and nor was any home.
spec fn others_are_kept(before: Family, after: Family, id: PersonId) -> Bool {
  identical(after.homes, before.homes) and every other: PersonId {
    other == id or after.people.get(other) == before.people.get(other)
  }
}

spec fn only_person_changed(before: Family, after: Family, id: PersonId) -> Bool {
  others_are_kept(before, after, id) and identical(after.reunions, before.reunions)
}

pub spec fn only_reunions_changed(before: Family, after: Family) -> Bool {
  identical(after.homes, before.homes) and identical(after.people, before.people)
}

spec fn Family.has_homes_of(self, relative: Person) -> Bool {
  every stay in relative.stays { @homes.has(stay.home) }
}

pub fn Family.add_home(edit self, home: Home) -> HomeId {
  claim succeeds == any id: HomeId { not (old @homes).has(id) }
  claim if succeeds { not (old @homes).has(result) and @homes.get(result) == home }
  claim if fails { identical(self, old self) } else { only_home_changed(old self, self, result) }

  for id in 0..max_homes {
    if @homes.has(id) { continue }
    @homes[id] = home
    return id
  }

  fail Refusal.too_many_homes
}

pub fn Family.replace_home(edit self, id: HomeId, home: Home) {
  claim succeeds == (old @homes).has(id)
  claim if succeeds { @homes.get(id) == home }
  claim if fails { identical(self, old self) } else { only_home_changed(old self, self, id) }

  if not @homes.has(id) { fail Refusal.unknown_home }
  @homes[id] = home
}

pub fn Family.is_ever_lived_in(self, id: HomeId) -> Bool {
  @people.any((_, relative) => relative.stays.any(stay => stay.home == id))
}

fn Family.years_hosted_at(self, id: HomeId) -> List<Year> {
  claim every year: Year { result.has(year) == (@reunions.get(year)?.home == id) }

  @reunions.keys().filter(year => @reunions[year].home == id).sorted()
}

pub fn Family.remove_home(edit self, id: HomeId) {
  spec is_unused = every _, reunion in old @reunions { reunion.home != id }
  claim succeeds
    == (is_unused and every _, relative in old @people {
      every stay in relative.stays { stay.home != id }
    })

  claim if succeeds { not @homes.has(id) }
  claim if fails { identical(self, old self) } else { only_home_changed(old self, self, id) }

  years = @years_hosted_at(id)
  if not years.is_empty() { fail Refusal.home_has_reunions(years) }
  if @is_ever_lived_in(id) { fail Refusal.home_is_lived_in }
  @homes.retain((other, _) => other != id)
}

pub fn Family.add_person(edit self, relative: Person) -> PersonId {
  spec has_room = any id: PersonId { not (old @people).has(id) }
  claim succeeds == (has_room and old @has_homes_of(relative))
  claim if succeeds {
    not (old @people).has(result) and @people.get(result) == relative
  }

  // A newcomer never has the marks of someone who had that id before.
  claim if succeeds {
    every _, reunion in @reunions { not reunion.stayed_away.has(result) }
  }

  claim if fails { identical(self, old self) } else { only_person_changed(old self, self, result) }

  for id in 0..max_people {
    if @people.has(id) { continue }
    @set_person(id, relative)
    return id
  }

  fail Refusal.too_many_people
}

pub fn Family.set_person(edit self, id: PersonId, relative: Person) {
  claim succeeds == old @has_homes_of(relative)
  claim if succeeds { @people.get(id) == relative }
  claim if fails { identical(self, old self) } else { only_person_changed(old self, self, id) }

  if relative.stays.any(stay => not @homes.has(stay.home)) { fail Refusal.unknown_home }
  @people[id] = relative
}

pub fn Family.remove_person(edit self, id: PersonId) {
  claim not @people.has(id) and others_are_kept(old self, self, id)

  // Each reunion stays where it was, and loses no mark but theirs.
  claim every year: Year {
    @reunions.get(year)?.home == (old @reunions).get(year)?.home and every other: PersonId {
      @has_mark(year, other) == (other != id and old @has_mark(year, other))
    }
  }

  for _, edit reunion in @reunions { reunion.stayed_away.swap_remove(id) }
  @people.retain((other, _) => other != id)
}

// The person lives there from that year until the next move that was entered for them.
pub fn Family.move_person(edit self, id: PersonId, year: Year, home: HomeId) {
  spec mover = (old @people).get(id)
  claim succeeds == (mover?.home_in(year) is not none and (old @homes).has(home))
  claim if succeeds { @people.get(id)?.home_in(year) == home }

  // A move never rewrites the past, and never moves anyone else.
  claim every earlier: Year {
    earlier >= year or @people.get(id)?.home_in(earlier) == (old @people).get(id)?.home_in(earlier)
  }

  // Nothing that was entered for another year is lost, and nothing is made up for one.
  claim if mover is some(before) and @people.get(id) is some(after) {
    every stay: Stay {
      stay.from == year or after.stays.has(stay) == before.stays.has(stay)
    }
  }

  claim every other, someone in old @people { other == id or @people.get(other) == someone }
  claim if fails { identical(self, old self) } else { only_person_changed(old self, self, id) }

  // It lasts until their next stay begins, and the years after that are as they were.
  claim if succeeds and mover is some(before) and @people.get(id) is some(after) {
    after.is_same_relative(before) and every later: Year {
      if later >= year {
        if before.stays_put(year, later) {
          after.home_in(later) == home
        } else {
          after.home_in(later) == before.home_in(later)
        }
      }
    }
  }

  var relative = copy @people.get(id) else fail Refusal.not_present
  current = relative.home_in(year) else fail Refusal.not_present
  if current == home { return }
  relative.move_to(home, year)
  @set_person(id, relative)
}

pub spec fn Family.has_mark(self, year: Year, id: PersonId) -> Bool {
  @reunions.get(year) is some(reunion) and reunion.stayed_away.has(id)
}

// To edit a reunion, give the year that it had as `replacing`.
pub fn Family.record_reunion(edit self, year: Year, reunion: Reunion, replacing: Year? = none) {
  spec is_free = replacing == year or not (old @reunions).has(year)
  spec knows_everyone = every id in reunion.stayed_away { (old @people).has(id) }
  claim succeeds == (is_free and (old @homes).has(reunion.home) and knows_everyone)
  claim if succeeds {
    @reunions.get(year) == reunion and every other: Year {
      if other != year {
        @reunions.get(other) == if replacing == other { none } else { (old @reunions).get(other) }
      }
    }
  }

  claim if fails { identical(self, old self) } else { only_reunions_changed(old self, self) }

  if replacing != year and @reunions.has(year) { fail Refusal.year_has_reunion(year) }
  if not @homes.has(reunion.home) { fail Refusal.unknown_home }
  if reunion.stayed_away.any(id => not @people.has(id)) { fail Refusal.unknown_person }
  if replacing is some(former) { @remove_reunion(former) }
  @reunions[year] = reunion
}

pub fn Family.remove_reunion(edit self, year: Year) {
  claim not @reunions.has(year) and only_reunions_changed(old self, self)
  claim every other: Year {
    other == year or @reunions.get(other) == (old @reunions).get(other)
  }

  @reunions.retain((other, _) => other != year)
}

// Someone who is present in a certain year, and where they pull from.
pub data Resident { key person: PersonId, home: HomeId, spot: Spot }

pub fn Family.residents(self, year: Year) -> List<Resident> {
  // Each person who is present pulls exactly once, and nobody else pulls.
  claim every id, relative in @people {
    result.count(resident => resident.person == id) == if relative.is_present(year) { 1 } else { 0 }
  }

  claim result.size <= max_people

  // They pull from the home that they have in that year.
  claim every resident in result {
    @people.get(resident.person)?.home_in(year) == resident.home
      and @homes.get(resident.home)?.spot == resident.spot
  }

  proof pigeonhole_in_range(@people.keys(), id => id, 0, max_people)
  var found = List<Resident>()
  for id, relative in @people {
    home = relative.home_in(year) else continue
    found.push(Resident { person: id, home, spot: @homes[home].spot })
  }

  found
}
