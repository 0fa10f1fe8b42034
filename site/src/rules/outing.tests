import ./gathering { gather, guests_in }
import ./model { Model }

test "the trip is a plain model's, in any family and year, whoever is lifted" (seed: u32) {
  plain = Model(seed)
  family = plain.family()
  for year in [model.first_year - 1, 2014, model.last_year] {
    for lifted in plain.lifts() {
      outing = outing_in(family, year, gather(guests_in(family, year, lifted)))
      expect outing?.destination == plain.destination(year, lifted)
      expect (outing?.travelers.map(one => (Int(one.person), Int(one.home), one.spot)) else [])
        == plain.travelers(year, lifted).map(guest => (guest.person, guest.home, guest.address))
    }
  }
}
