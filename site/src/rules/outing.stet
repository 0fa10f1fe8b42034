// The year's trip: to its reunion, or else to the recommended host.
import ./book { has_come, who_came }
import ./family { Family, PersonId, Resident }
import ./gathering { Gathering }
import ./person { Year }
import ./spot { Spot }

// The travelers are all who come, even those who live there.
pub data Outing { destination: Spot, travelers: List<Resident> }

// The gathering is that year's, without whoever is lifted.
pub fn outing_in(family: Family, year: Year, gathering: Gathering?) -> Outing? {
  claim (result is none) == (not family.reunions.has(year) and gathering is none)

  // The gathering has no say in a reunion, so lifting someone doesn't keep them from it.
  claim if result is some(outing) and family.reunions.get(year) is some(reunion) {
    outing.destination == family.homes[reunion.home].spot and every id: PersonId {
      outing.travelers.count(traveler => traveler.person == id)
        == if has_come(family, year, id) { 1 } else { 0 }
    }
  }

  claim if result is some(outing) and family.reunions.has(year) {
    every traveler in outing.travelers {
      family.people.get(traveler.person)?.home_in(year) == traveler.home
        and family.homes.get(traveler.home)?.spot == traveler.spot
    }
  }

  claim if not family.reunions.has(year) and gathering is some(found) {
    result?.destination == found.host.spot and result?.travelers == found.guests
  }

  if family.reunions.get(year) is some(reunion) {
    return Outing {
      destination: family.homes[reunion.home].spot,
      travelers: who_came(family, year),
    }
  }

  gathering.map(found => Outing { destination: found.host.spot, travelers: found.guests })
}
