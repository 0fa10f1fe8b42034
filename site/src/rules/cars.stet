// The cars that take the family on the year's trip.
import ./family { Family }
import ./length { Nanometers }
import ./outing { Outing }
import ./person { HomeId }
import ./spot { Spot, trip }

const seats_per_car = 5

// The cars that set out from one home.
pub data Departure { home: HomeId, spot: Spot, cars: Int }

pub data Fleet { departures: List<Departure>, cars: Int, driven: Nanometers }

spec fn cars_at(departures: [Departure], address: Spot) -> Int {
  departures.sum(departure => if departure.spot == address { departure.cars } else { 0 })
}

spec fn seats_needed(outing: Outing, address: Spot) -> Int {
  if address == outing.destination { return 0 }
  outing.travelers.count(traveler => traveler.spot == address)
}

// The homes at an address are one household, whose cars set out from the first that anyone leaves.
pub fn fleet_for(family: Family, outing: Outing) -> Fleet {
  require outing.travelers.all(traveler => family.homes.get(traveler.home)?.spot == traveler.spot)

  // Everyone who has to travel has a seat, and no household could do with one car less.
  claim every address: Spot {
    0 <= 5 * cars_at(result.departures, address) - seats_needed(outing, address) < 5
  }

  // Each home that someone comes from is listed once, and no other is.
  claim every id: HomeId {
    result.departures.count(departure => departure.home == id)
      == if outing.travelers.any(traveler => traveler.home == id) { 1 } else { 0 }
  }

  claim every departure in result.departures {
    departure.cars >= 0 and family.homes.get(departure.home)?.spot == departure.spot
  }

  claim result.cars == result.departures.sum(departure => departure.cars)
  claim Int(result.driven)
    == result.departures.sum(from => from.cars * Int(trip(from.spot, outing.destination)))

  var departures = List<Departure>()
  for id, home in family.homes {
    invariant every address: Spot {
      cars_at(departures, address)
        == if departures.any(departure => departure.spot == address) {
          cars_needed(outing, address)
        } else {
          0
        }
    }

    if not outing.travelers.any(traveler => traveler.home == id) { continue }
    is_counted = departures.any(departure => departure.spot == home.spot)
    cars = if is_counted { 0 } else { cars_needed(outing, home.spot) }
    departures.push(Departure { home: id, spot: home.spot, cars })
  }

  prove every traveler in outing.travelers {
    departures.any(departure => departure.home == traveler.home)
  }

  prove every traveler in outing.travelers {
    departures.any(departure => departure.spot == traveler.spot)
  }

  Fleet {
    departures,
    cars: departures.sum(departure => departure.cars),
    driven: departures.sum(departure => departure.cars * trip(departure.spot, outing.destination)),
  }
}

fn cars_needed(outing: Outing, address: Spot) -> Int {
  if address == outing.destination { return 0 }
  outing.travelers.count(traveler => traveler.spot == address).ceil_div(seats_per_car)
}

// It's none if nobody comes from that home.
pub fn Fleet.cars_from(self, home: HomeId) -> Int? {
  claim (result is none) == every departure in @departures { departure.home != home }
  claim if result is some(cars) {
    any departure in @departures { departure.home == home and departure.cars == cars }
  }

  @departures.first_where(departure => departure.home == home)?.cars
}
