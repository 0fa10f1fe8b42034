import ../families { family_of, with_reunions }
import ./gathering { gather, guests_in }
import ./family { PersonId }
import ./model { Model }
import ./outing { outing_in }
import ./person { Year }

fn fleet_in(family: Family, year: Year, lifted: PersonId? = none) -> Fleet? {
  outing = try outing_in(family, year, gather(guests_in(family, year, lifted)))
  fleet_for(family, outing)
}

// The first home has the reunion.
fn cars_by_home(homes: [(Str, Int, Int, Str)]) -> List<Int?> {
  family = with_reunions(family_of(homes), [(2020, homes[0].0)])
  family.homes.keys().map(id => fleet_in(family, 2020)?.cars_from(id))
}

test "a household takes another car for its sixth, and for each five after that" {
  (people, cars) = each((1, 1), (5, 1), (6, 2), (10, 2), (11, 3), (24, 5))
  names = "Al ".repeat(people)
  expect cars_by_home([("Barn", 0, 0, ""), ("Oak", 300, 400, names[..])]) == [none, cars]
}

test "nobody is picked up on the way, or even from a kilometer off" {
  expect cars_by_home([("Oak", 0, 0, "Al"), ("Elm", 100, 0, "Bo"), ("Fir", 101, 0, "Cy")])
    == [0, 1, 1]
}

test "homes at one address share their cars, which the first that anyone comes from has" {
  for (cedars, cars) in [("Cy Di Ed", 1), ("Cy Di Ed Flo", 2)] {
    expect cars_by_home([
      ("Barn", 0, 0, ""),
      ("Shed", 300, 400, ""),
      ("Ash", 300, 400, "Al Bo"),
      ("Cedar", 300, 400, cedars),
    ]) == [none, none, cars, 0]
  }
}

test "a neighbor at the reunion's address is already there" {
  expect cars_by_home([("Barn", 0, 0, ""), ("Oak", 0, 0, "Al"), ("Elm", 9, 0, "Bo")])
    == [none, 0, 1]
}

test "the cars are a plain model's, in any family and year, whoever is lifted" (seed: u32) {
  plain = Model(seed).tripled()
  family = plain.family()
  for year in [model.first_year - 1, 2014, model.last_year] {
    for lifted in [none, PersonId.of(0)] {
      (fleet, cars) = (fleet_in(family, year, lifted: lifted), plain.cars(year, lifted))
      expect family.homes.keys().map(id => fleet?.cars_from(id)) == plain.cars_by_home(year, lifted)
      expect (fleet?.cars else 0) == cars.size
      expect (F64(fleet?.driven else 0) / 1e12).is_near(cars.sum(car => car.km), 1e-9)
    }
  }
}
