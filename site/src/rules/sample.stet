// The made-up family that a first visit shows.
import ./family { Family, Home, Reunion }
import ./person { Arrival, HomeId, Name, Person, Stay, Year }
import ./spot

pub fn sample_family() -> Family {
  build() catch _ { panic("the sample breaks a rule") }
}

fn build() -> Family {
  var family = Family()
  applegarth = family.add_home(home("Applegarth", 150, 430))
  saltby = family.add_home(home("Saltby", 100, 150))
  millbrook = family.add_home(home("Millbrook", 430, 540))
  highfell = family.add_home(home("Highfell", 480, 90))
  lark_rise = family.add_home(home("Lark Rise", 720, 330))
  port_ember = family.add_home(home("Port Ember", 910, 520))
  far_skerry = family.add_home(home("Far Skerry", 930, 120))

  for relative in [
    life("Nell", :joined, [(1958, applegarth), (2009, millbrook)], last_year: 2016),
    life("Tom", :joined, [(1958, applegarth)], last_year: 2004),
    life("Rosa", :born, [
      (1960, applegarth),
      (1979, highfell),
      (1986, lark_rise),
      (2019, applegarth),
    ]),
    life("Felix", :born, [(1963, applegarth), (1982, saltby), (1991, millbrook)]),
    life("June", :born, [(1967, applegarth), (1988, port_ember)]),
    life("Amir", :joined, [(1986, lark_rise), (2019, applegarth)]),
    life("Iris", :born, [(1989, lark_rise), (2008, far_skerry), (2014, highfell)]),
    life("Mei", :joined, [(1993, millbrook)]),
    life("Otto", :born, [(1996, millbrook), (2015, saltby)]),
    life("Kit", :born, [(1998, port_ember), (2024, far_skerry)]),
    life("Wren", :born, [(2022, highfell)]),
  ] {
    _ = family.add_person(relative)
  }

  otto = family.people.keys().filter(id => family.people[id].name == "Otto")
  family.record_reunion(2015, Reunion { home: millbrook })
  family.record_reunion(2019, Reunion { home: millbrook })
  family.record_reunion(2022, Reunion { home: millbrook, stayed_away: Set.of(otto) })
  family
}

fn home(name: Name, x: Int, y: Int) -> Home { Home { name, spot: spot.at_km(x, y) } }

fn life(name: Name, arrival: Arrival, homes: [(Year, HomeId)], last_year: Year? = none) -> Person {
  stays = homes.map(((from, home)) => Stay { from, home })
  Person(name, stays[0], moves: stays[1..], last_year: last_year, arrival: arrival)
}
