// Families that are hard to draw or to put into words.
import ./rules/family { Family, Home }
import ./rules/person { Name, Person, Stay }
import ./rules/spot { at_km }

// Each home has its name, its kilometers from the west and the north, and who lives there.
pub fn family_of(homes: [(Str, Int, Int, Str)]) -> Family {
  var family = Family()
  for (name, x, y, people) in homes {
    home = family.add_home(Home { name, spot: at_km(x, y) })
    for person in people.words() {
      _ = family.add_person(Person(person, Stay { from: 2000, home }))
    }
  }

  family
}

pub fn shared_address() -> Family {
  family_of([
    ("Ash", 400, 300, "Christopher Christophe"),
    ("Cedar", 400, 300, "Bea"),
    ("Dell", 400, 300, "Cy"),
    ("Far", 800, 300, "Di"),
  ])
}

pub fn one_district() -> Family {
  family_of([
    ("Gran's", 300, 300, "Gran Grandad"),
    ("Oak Street", 312, 306, "Sue Pete Max"),
    ("The flat", 296, 288, "Lily"),
    ("Mill Lane", 330, 322, "Rob Jan"),
    ("Leeds", 520, 90, "Tia"),
    ("Coast", 880, 480, "Ann Bo"),
  ])
}

pub fn south_coast() -> Family {
  family_of([("Seaview", 500, 600, "Al Bea Cy Di Ed Flo Gus Hal"), ("North", 200, 100, "Ivy")])
}
