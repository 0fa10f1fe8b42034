// The homes and the people, and the changes that can be made to them.
import json { Json }
import ./person { HomeId, Name, Person, Stay, Year, max_homes }
import ./spot { Spot }

pub const max_people = 24

pub type PersonId = Int where 0 <= it < max_people

pub data Home is Json { name: Name, spot: Spot }

pub type Family {
  pub readonly homes: Map<HomeId, Home>,
  pub readonly people: Map<PersonId, Person>,
}
  // Nobody ever lives in a home that isn't on the map.
  // allow(slow-guard): The ids and the years limit both loops.
  claim every _, relative in @people {
    every stay in relative.stays { @homes.has(stay.home) }
  }

pub Family is Json

pub type Refusal = too_many_homes | too_many_people | unknown_home | home_is_lived_in | not_present

pub fn Family.new() -> Family { Family { homes: Map(), people: Map() } }

pub fn Family.add_home(edit self, home: Home) -> HomeId {
  claim if succeeds { not (old @homes).has(result) and @homes.get(result) == home }

  for id in 0..max_homes {
    if @homes.has(id) { continue }
    @homes[id] = home
    return id
  }

  fail Refusal.too_many_homes
}

pub fn Family.replace_home(edit self, id: HomeId, home: Home) {
  if not @homes.has(id) { fail Refusal.unknown_home }
  @homes[id] = home
}

pub fn Family.is_ever_lived_in(self, id: HomeId) -> Bool {
  @people.any((_, relative) => relative.stays.any(stay => stay.home == id))
}

pub fn Family.remove_home(edit self, id: HomeId) {
  if @is_ever_lived_in(id) { fail Refusal.home_is_lived_in }
  @homes.retain((other, _) => other != id)
}

pub fn Family.add_person(edit self, relative: Person) -> PersonId {
  claim if succeeds {
    not (old @people).has(result) and @people.get(result) == relative
  }

  for id in 0..max_people {
    if @people.has(id) { continue }
    @set_person(id, relative)
    return id
  }

  fail Refusal.too_many_people
}

pub fn Family.set_person(edit self, id: PersonId, relative: Person) {
  if relative.stays.any(stay => not @homes.has(stay.home)) { fail Refusal.unknown_home }
  @people[id] = relative
}

pub fn Family.remove_person(edit self, id: PersonId) { @people.retain((other, _) => other != id) }

// The person lives there from that year until their next move.
pub fn Family.move_person(edit self, id: PersonId, year: Year, home: HomeId) {
  claim if succeeds { @people.get(id)?.home_in(year) == home }

  // A move never rewrites the past, and never moves anyone else.
  claim every earlier: Year {
    earlier >= year or @people.get(id)?.home_in(earlier) == (old @people).get(id)?.home_in(earlier)
  }

  claim every other, someone in old @people { other == id or @people.get(other) == someone }

  var relative = copy @people.get(id) else fail Refusal.not_present
  current = relative.home_in(year) else fail Refusal.not_present
  if current == home { return }
  relative.begin_stay(Stay { from: year, home })
  @set_person(id, relative)
}

// Someone who is present in a certain year, and where they pull from.
pub data Resident { key person: PersonId, home: HomeId, spot: Spot }

pub fn Family.residents(self, year: Year) -> List<Resident> {
  // Each person who is present pulls exactly once, and nobody else pulls.
  claim every id, relative in @people {
    result.count(resident => resident.person == id) == if relative.is_present(year) { 1 } else { 0 }
  }

  // They pull from the home that they have in that year.
  claim every resident in result {
    @people.get(resident.person)?.home_in(year) == resident.home
      and @homes.get(resident.home)?.spot == resident.spot
  }

  var found = List<Resident>()
  for id, relative in @people {
    home = relative.home_in(year) else continue
    found.push(Resident { person: id, home, spot: @homes[home].spot })
  }

  found
}
