// How figures, places, news and refusals are put into words.
import unicode
import ./direction { isolated }
import ./rules/family { Family, PersonId, Refusal, Resident, max_people }
import ./rules/length { Kilometers, Length }
import ./rules/outing { Outing }
import ./rules/person { HomeId, Name, Year, max_homes }
import ./rules/pots { Pot }
import ./rules/spot { Spot, distance }
import ./rules/story { Happening }

const compass = [
  "east", "south-east", "south", "south-west", "west", "north-west", "north", "north-east",
]

pub fn km<L: Length>(length: L) -> Text { "{Int(length.whole_km()).with_commas()} km" }

pub fn balance(shown: Kilometers) -> Text {
  if shown > 0 { "+{km(shown)}" } else if shown < 0 { "−{km(-shown)}" } else { km(shown) }
}

pub table title(pot: Pot) -> Str {
  :gold   => "Gold"
  :silver => "Silver"
  :copper => "Copper"
}

pub table aim(pot: Pot) -> Str {
  :gold   => "the least travel in all"
  :silver => "the average position"
  :copper => "spares the farthest"
}

pub table who_pulls(pot: Pot) -> Str {
  :gold   => "Everyone pulls equally hard, however far away they live."
  :silver => "The farther away someone lives, the harder they pull."
  :copper => "Only those who live farthest away pull at all."
}

pub fn listed(names: [Text], last_joint: Str = "and") -> Text {
  if names.size < 2 { return names.join("") }
  "{names[..names.size - 1].join(", ")} {last_joint} {names[names.size - 1]}"
}

// These two give a name that's ready to go in a sentence.
pub fn person_name(family: Family, id: PersonId) -> Text { isolated(family.people[id].name) }

pub fn home_name(family: Family, id: HomeId) -> Text { isolated(family.homes[id].name) }

// Names the homes that share an address, as in "Ash, Cedar & Dell".
pub fn together(names: [Text]) -> Text {
  listed(names.map(name => isolated(name)), last_joint: "&")
}

// The homes at an address that these guests live in.
pub fn names_at(family: Family, guests: [Resident], address: Spot) -> List<Text> {
  lived_in = family.homes.keys()
    .filter(id => guests.any(guest => guest.home == id and guest.spot == address))
  lived_in.map(id => family.homes[id].name)
}

pub fn homes_at(family: Family, guests: [Resident], address: Spot) -> Text {
  together(names_at(family, guests, address))
}

// A reunion is at its own home, but all the lived-in homes at the host's address would host.
pub fn destination(family: Family, year: Year, outing: Outing) -> Text {
  if family.reunions.get(year) is some(reunion) { return home_name(family, reunion.home) }
  homes_at(family, outing.travelers, outing.destination)
}

// Gives a place by the nearest home, as in "40 km north of Saltby".
pub fn whereabouts(family: Family, place: Spot) -> Text {
  home = family.homes.values().min_by(home => distance(home.spot, place)) else return ""
  away = distance(home.spot, place)
  name = isolated(home.name)
  if away.whole_km() == 0 { return "at {name}" }
  degrees = F64(place.y - home.spot.y).atan2(F64(place.x - home.spot.x)).to_degrees()
  "{km(away)} {compass[(degrees / 45.0).round().to_int_clamped().floor_mod(8)]} of {name}"
}

pub fn news(family: Family, happening: Happening) -> Text {
  match happening {
    :reunion(home) => "Reunion at {home_name(family, home)}."
    :born(id, home) => "{person_name(family, id)} is born at {home_name(family, home)}."
    :joined(id, home) => "{person_name(family, id)} joins the family at {home_name(family, home)}."
    :moved(id, home) => "{person_name(family, id)} moves to {home_name(family, home)}."
    :stayed(id, home) => "{person_name(family, id)} is still at {home_name(family, home)}."
    :gone(id) => "The first year without {person_name(family, id)}."
  }
}

pub const changed_elsewhere = "This was just changed in another tab. Cancel, and open it again."

pub fn explain(refusal: Refusal) -> Text {
  match refusal {
    :too_many_homes => "The map has room for {max_homes} homes."
    :too_many_people => "The map has room for {max_people} people."
    :unknown_home => "One of those homes is no longer on the map."
    :unknown_person => "One of those people is no longer in the family."
    :home_is_lived_in => "Someone lives here in some year. Change their moves first."
    :home_has_reunions([year]) => "The reunion of {year} is here. Move or remove it first."
    :home_has_reunions(years) =>
      "The reunions of {listed(years.map(year => "{year}"))} are here. Move or remove them first."
    :year_has_reunion(year) => "There’s already a reunion in {year}."
    :not_present => "They aren’t present in that year."
  }
}

// A name this short is never cut or broken. A letter with its accents counts as one.
pub const longest_short_name = 12

pub fn is_short(name: Str) -> Bool { unicode.grapheme_count(name) <= longest_short_name }

pub fn tidy_name(typed: Str) -> Name? { Name.of(unicode.trim(typed)) }
