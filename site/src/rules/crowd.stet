// Households, merged by address. The pots and the host are worked out from a Crowd alone, so
// they can't tell two households at one address from a single one of their combined size.
import ./length { Nanometers }
import ./spot { Spot, trip }

pub type Headcount = Int where it >= 1

pub data Household { spot: Spot, size: Headcount }

pub type Crowd { pub readonly households: List<Household> }
  // No address comes twice, and the order doesn't depend on how the households were entered.
  claim is_in_order(@households)

fn comes_before(a: Spot, b: Spot) -> Bool { a.x < b.x or (a.x == b.x and a.y < b.y) }

spec fn is_in_order(households: [Household]) -> Bool {
  every later in 0..households.size {
    every earlier in 0..later {
      comes_before(households[earlier].spot, households[later].spot)
    }
  }
}

pub spec fn has_address(households: [Household], address: Spot) -> Bool {
  any household in households { household.spot == address }
}

pub spec fn people_at(households: [Household], address: Spot) -> Int {
  households.sum(household => if household.spot == address { Int(household.size) } else { 0 })
}

pub spec fn travel_to(households: [Household], place: Spot) -> Int {
  households.sum(household => household.size * Int(trip(household.spot, place)))
}

pub spec fn people_in(households: [Household]) -> Int {
  households.sum(household => Int(household.size))
}

// These add up how far each person lives from the map's west edge, and from its north edge.
pub spec fn total_east(households: [Household]) -> Int {
  households.sum(household => household.size * household.spot.x)
}

pub spec fn total_south(households: [Household]) -> Int {
  households.sum(household => household.size * household.spot.y)
}

pub fn Crowd.new(households: [Household]) -> Crowd {
  claim every address: Spot {
    people_at(result.households, address) == people_at(households, address)
  }

  claim every place: Spot {
    travel_to(result.households, place) == travel_to(households, place)
  }

  claim people_in(result.households) == people_in(households)
  claim total_east(result.households) == total_east(households)
  claim total_south(result.households) == total_south(households)

  var crowd = Crowd { households: [] }
  for household in households { crowd.add(household) }

  crowd
}

fn Crowd.add(edit self, newcomer: Household) {
  claim every address: Spot {
    has_address(@households, address)
      == (has_address(old @households, address) or address == newcomer.spot)
  }

  claim every address: Spot {
    people_at(@households, address)
      == people_at(old @households, address)
        + if newcomer.spot == address { Int(newcomer.size) } else { 0 }
  }

  claim every place: Spot {
    travel_to(@households, place)
      == travel_to(old @households, place) + newcomer.size * Int(trip(newcomer.spot, place))
  }

  claim people_in(@households) == people_in(old @households) + newcomer.size
  claim total_east(@households) == total_east(old @households) + newcomer.size * newcomer.spot.x
  claim total_south(@households) == total_south(old @households) + newcomer.size * newcomer.spot.y

  index = @households.find_where(other => not comes_before(other.spot, newcomer.spot))
    else @households.size
  if index < @households.size and @households[index].spot == newcomer.spot {
    @households[index].size += newcomer.size
  } else {
    @households.insert(index, newcomer)
  }
}

pub fn Crowd.is_empty(self) -> Bool { @households.is_empty() }

pub fn Crowd.headcount(self) -> Int { @households.sum(household => Int(household.size)) }

// Everyone's one-way trip, added up.
pub fn Crowd.total_travel(self, place: Spot) -> Nanometers {
  claim Int(result) == travel_to(@households, place)

  @households.sum(household => household.size * trip(household.spot, place))
}

pub fn Crowd.longest_trip(self, place: Spot) -> Nanometers {
  claim every household in @households { trip(household.spot, place) <= result }
  claim @is_empty() or any household in @households { trip(household.spot, place) == result }

  @households.map(household => trip(household.spot, place)).max() else 0
}

// However the people at each address are split into households, and in whatever order those
// come, the crowd is the very same.
pub proof fn same_headcounts_same_crowd(a: Crowd, b: Crowd) {
  require every address: Spot {
    people_at(a.households, address) == people_at(b.households, address)
  }

  claim identical(a, b)

  same_headcounts_same_list(a.households, b.households)
}

// Both lists have to start with the same household, and the rest follows by induction.
proof fn same_headcounts_same_list(a: [Household], b: [Household]) {
  require is_in_order(a) and is_in_order(b)
  require every address: Spot { people_at(a, address) == people_at(b, address) }
  claim a == b

  if a.size > 0 { first_is_alone(a) }
  if b.size > 0 { first_is_alone(b) }
  if a.size > 0 and b.size > 0 { same_headcounts_same_list(a[1..], b[1..]) }
}

proof fn first_is_alone(households: [Household]) {
  require is_in_order(households) and households.size > 0
  claim people_at(households, households[0].spot) == households[0].size
  claim every address: Spot {
    if comes_before(address, households[0].spot) { people_at(households, address) == 0 }
  }
}
