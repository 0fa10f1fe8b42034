// The families that several files of tests share.
import random
import ./rules/family { Family, Home, Reunion }
import ./rules/person { Arrival, Name, Person, Stay, Year }
import ./rules/sample { sample_family }
import ./rules/spot { at_km }

// Each home has its name, its kilometers from the west and the north, and who lives there.
pub fn family_of(homes: [(Str, Int, Int, Str)], since: Year = 2000) -> Family {
  var family = Family()
  for (name, x, y, people) in homes {
    home = family.add_home(Home { name, spot: at_km(x, y) })
    for person in people.words() {
      _ = family.add_person(Person(person, Stay { from: since, home }))
    }
  }

  family
}

// Each reunion is given by its year and its home's name, and everyone came.
pub fn with_reunions(take family: Family, reunions: [(Year, Str)]) -> Family {
  for (year, name) in reunions {
    home = family.homes.keys().first_where(id => family.homes[id].name == name)
    family.record_reunion(year, Reunion { home: home else panic("there's no {name}") })
  }

  family
}

// Oak to Elm is 300 km, Elm to Fir 400 km and Oak to Fir 500 km.
pub fn oak_elm_and_fir(reunions: [(Year, Str)] = []) -> Family {
  homes: List<(Str, Int, Int, Str)> = [
    ("Oak", 100, 100, "Al Bea Cy"),
    ("Elm", 400, 100, "Di"),
    ("Fir", 400, 500, "Ed"),
    ("Barn", 100, 500, ""),
  ]
  with_reunions(family_of(homes, since: 1990), reunions)
}

pub fn three_reunions() -> Family {
  oak_elm_and_fir([(2024, "Oak"), (2025, "Oak"), (2026, "Fir")])
}

pub fn shared_address() -> Family {
  family_of([
    ("Ash", 400, 300, "Christopher Christophe"),
    ("Cedar", 400, 300, "Bea"),
    ("Dell", 400, 300, "Cy"),
    ("Far", 800, 300, "Di"),
  ])
}

// In 2027, Otto lives alone at Saltby. Iris, Mei and Wren are next door at Highfell, which hosts
// with or without him.
pub fn family_with_neighbors() -> Family {
  var family = sample_family()
  family.replace_home(1, Home { name: "Saltby", spot: at_km(480, 90) })
  family.move_person(7, 2027, 3)
  family
}

pub fn one_district() -> Family {
  family_of([
    ("Gran's", 300, 300, "Gran Grandad"),
    ("Oak Street", 312, 306, "Sue Pete Max"),
    ("The flat", 296, 288, "Lily"),
    ("Mill Lane", 330, 322, "Rob Jan"),
    ("Leeds", 520, 90, "Tia"),
    ("Coast", 880, 480, "Ann Bo"),
  ])
}

pub fn south_coast() -> Family {
  family_of([("Seaview", 500, 600, "Al Bea Cy Di Ed Flo Gus Hal"), ("North", 200, 100, "Ivy")])
}

const first_names: List<Text> = [
  "Al", "Bea", "Lily", "Grandad", "Émilienne", "Christopher", "Maximilianus", "WWWWWWWWWWWW",
  "山田山田山田山田山田山田",
]

const home_names: List<Text> = [
  "A",
  "Leeds",
  "Oak Street",
  "Christchurch",
  "The Old Rectory",
  "Nether Long Sutton Manor",
  "WWWWWWWWWWWWWWWWWWWWWWWW",
]

// Up to 8 homes, mostly around one place, which is often on a coast or in a corner. Up to 12 people
// are present at once, and some give way to others. They move from 2000 to 2007, and in some
// families they all go from home to home together.
pub fn crowded(seed: u32) -> Family {
  var rng = random.new(seed), family = Family()
  (x, y) = ([0, 1000, rng.below(1001)][rng.below(3)], [0, 600, rng.below(601)][rng.below(3)])
  spread = [1, 10, 60, 200, 600][rng.below(5)]
  (homes, people) = (min(1 + rng.below(12), 8), min(1 + rng.below(18), 12))
  (signs, tags) = (1 + rng.below(home_names.size), 1 + rng.below(first_names.size))
  for _ in 0..homes {
    east = (x - spread + rng.below(2 * spread)).clamp(0, 1000)
    south = (y - spread + rng.below(2 * spread)).clamp(0, 600)
    _ = family.add_home(Home { name: home_names[rng.below(signs)], spot: at_km(east, south) })
  }

  are_together = rng.below(4) == 0
  for _ in 0..people {
    stays = List.filled_by(8, at => Stay {
      from: 2000 + at,
      home: if are_together { at % homes } else { rng.below(homes) },
    })

    for life in stays.chunks(4 + rng.below(8)) {
      (name, last) = (first_names[rng.below(tags)], life[life.size - 1].from)
      arrival: Arrival = if rng.below(4) == 0 { :born } else { :joined }
      _ = family.add_person(
        Person(name, life[0], moves: life[1..], last_year: last, arrival: arrival)
      )
    }
  }

  family
}

// It has every home and person that there's room for, long names, and a move in most years.
pub fn fullest_family() -> Family {
  var family = Family(), rng = random.new(7)
  for number in 0..24 {
    place = at_km(rng.below(1001), rng.below(601))
    _ = family.add_home(Home { name: "Nether Long Sutton No {number}", spot: place })
  }

  for number in 0..24 {
    moves = List.filled_by(8, step => Stay { from: 1852 + 20 * step + number, home: rng.below(24) })
    _ = family.add_person(
      Person("Bartholomew the {number}th", Stay { from: 1850, home: 0 }, moves: moves)
    )
  }

  family
}

// It has a reunion in every year, mostly at one home, so that the figures grow long.
pub fn fullest_book() -> Family {
  var family = fullest_family()
  for year in 1850..=2100 {
    stayed_away = Set.of(family.people.keys().filter(id => (id + year) % 9 == 0))
    if year != 2027 {
      family.record_reunion(year, Reunion { home: year % 2, stayed_away })
    }
  }

  family
}
