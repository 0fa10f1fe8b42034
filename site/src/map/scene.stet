// Works out where everything stands on the sheet, without drawing any of it.
import ../rules/family { Family, PersonId }
import ../rules/gathering { Gathering }
import ../rules/person { HomeId, Person, Year }
import ../rules/median
import ../rules/pots { Pot }
import ../rules/story { Era }
import ./lettering { Label }
import ./picking { Target }
import ./plan { Plan, terrace_at }
import ./rainbow { Band }
import ./room { Rect }
import ./sheet { Point, point_of }
import ./sprites

const grown_up_age = 16.0

// What a scene is made from.
pub data Setting {
  family: Family,
  year: Year,
  gathering: Gathering?,
  eras: List<Era>,
  followed: Pot = :gold,
  lifted: PersonId? = none,
  // What a resting finger has picked up.
  picked_up: Target? = none,
  // Where the pointer is, if it's carrying the person who is lifted.
  carried_to: Point? = none,
  whole_gathering: Gathering? = none,
  plan: Plan = Plan {},
}

// Homes at one address stand side by side, and the first has the sign for them all. That's raised
// to clear a flag on any of them, and faint if they are all empty. A lifted person lives nowhere.
pub data House {
  id: HomeId,
  door: Point,
  sign: Label?,
  is_sign_faint: Bool,
  is_lived_in: Bool,
  is_host: Bool,
  has_bunting: Bool,
}

// Someone who isn't present has a size of 0, so that they can grow and fade.
pub data Figure { person: PersonId, name: Text, feet: Point, size: F64, is_lifted: Bool = false }

// A pot belongs `at` one point, but its `base` is set aside if a house or a pot is in the way.
pub data Marker { pot: Pot, at: Point, base: Point }

// Room is kept for a flag, whether or not it has one.
pub fn House.extents(self, scale: F64, has_flag: Bool = true) -> List<Rect> {
  var rects = sprites.house_extents(@door, scale, has_flag: has_flag)
  if @sign is some(sign) { rects.push(sign.extent()) }
  rects
}

pub fn Figure.extents(self, scale: F64) -> List<Rect> {
  if @size == 0.0 { return [] }
  var rects: List<Rect> = [
    sprites.figure_extent.stamped(@feet, scale: scale),
    lettering.tag_under(@feet, @name, scale).extent(),
  ]
  if @is_lifted {
    rects.push(sprites.balloon_extent.stamped(@feet, scale: scale))
  }

  rects
}

// Each pot has room to be followed, so choosing one doesn't move the others.
pub fn pot_extent(base: Point, scale: F64) -> Rect {
  sprites.pot_extent.stamped(base, scale: sprites.followed_pot_size * scale)
}

// It ties a house that's drawn aside to its address.
pub data Lead { address: Point, door: Point }

// A place that the followed pot reaches in some year.
pub data Stop { year: Year, at: Point }

pub data Scene {
  scale: F64,
  year: Year,
  followed: Pot,
  houses: List<House>,
  leads: List<Lead>,
  figures: List<Figure>,
  markers: List<Marker>,
  // These are where the pots would be if nobody had been lifted away.
  ghosts: List<Marker>,
  bands: List<Band>,
  trail: List<Stop>,
  tied_stretch: List<Point>,
  picked_up: Target?,
  carried_to: Point?,
}

// The pots keep clear of houses, people and dots, and whoever is lifted keeps clear of them all.
pub fn Scene.new(setting: Setting) -> Scene {
  scale = setting.plan.scale
  houses = setting.family.homes.keys().map(id => setting.house(id))
  standing = setting.family.people.map((id, relative) => setting.figure(id, relative))
  leads = setting.leads()
  var taken = houses.flat_map(house => house.extents(scale))
    + standing.flat_map(figure => figure.extents(scale))
    + leads.map(lead => sprites.dot_extent.stamped(lead.address))
  markers = setting.markers(edit taken)
  Scene {
    scale,
    year: setting.year,
    followed: setting.followed,
    houses,
    leads,
    figures: standing.map(figure => setting.lift_if_chosen(figure, taken)),
    markers,
    ghosts: setting.ghosts(),
    bands: setting.gathering.map(
      gathering => rainbow.bands(gathering, setting.followed, setting.plan)
    ) else [],
    trail: setting.trail(),
    tied_stretch: setting.tied_stretch(),
    picked_up: setting.picked_up,
    carried_to: setting.carried_to,
  }
}

fn Setting.house(self, id: HomeId) -> House {
  address = @family.homes[id].spot
  guests = @gathering?.guests.filter(guest => guest.spot == address) else []
  (is_first, is_raised) = (terrace_at(@family, address)[0] == id, @gathering?.host.spot == address)
  House {
    id,
    door: @plan.door_of(@family, id),
    sign: if is_first { @plan.sign_at(@family, address, is_raised) } else { none },
    is_sign_faint: guests.is_empty(),
    is_lived_in: guests.any(guest => guest.home == id),
    is_host: @gathering is some(gathering) and gathering.is_hosted_at(id),
    has_bunting: @family.reunions.get(@year)?.home == id,
  }
}

// A row has one, from its nearest door.
fn Setting.leads(self) -> List<Lead> {
  @plan.shifts.keys().filter(spot => @plan.is_aside(spot)).filter_map(spot => {
    address = point_of(spot)
    doors = terrace_at(@family, spot).map(id => @plan.door_of(@family, id))
    doors.min_by(door => door.distance_to(address)).map(door => Lead { address, door })
  })
}

fn Setting.figure(self, id: PersonId, relative: Person) -> Figure {
  home = relative.home_in(@year) else nearest_home(relative, @year)
  address = @family.homes[home].spot
  neighbors = @family.residents(@year).filter(resident => resident.spot == address)
  position = neighbors.find_where(resident => resident.person == id)
    else return Figure { person: id, name: relative.name, feet: @plan.place_of(address), size: 0.0 }

  feet = @plan.yard_at(@family, address, neighbors).flat_map(row => row.feet)[position]
  Figure { person: id, name: relative.name, feet, size: stature(relative, @year) }
}

fn Setting.lift_if_chosen(self, figure: Figure, taken: [Rect]) -> Figure {
  if @lifted != figure.person { return figure }
  home = @family.people[figure.person].home_in(@year) else return figure
  if @carried_to is some(pointer) {
    return Figure { ..figure, feet: pointer.shifted(0.0, 14.0 * @plan.scale), is_lifted: true }
  }

  door = @plan.place_of(@family.homes[home].spot)
  side = if door.x < 160.0 * @plan.scale { 1.0 } else { -1.0 }
  floating = Figure {
    ..figure,
    feet: door.shifted(side * 76.0 * @plan.scale, -44.0 * @plan.scale),
    is_lifted: true,
  }

  Figure {
    ..floating,
    feet: floating.feet.plus(room.step_aside(floating.extents(@plan.scale), taken)),
  }
}

fn nearest_home(relative: Person, year: Year) -> HomeId {
  relative.stays[if year < relative.first_year() { 0 } else { relative.stays.size - 1 }].home
}

fn stature(relative: Person, year: Year) -> F64 {
  if relative.arrival == :joined { return 1.0 }
  0.6 + 0.4 * min(F64(year - relative.first_year()) / grown_up_age, 1.0)
}

fn Setting.markers(self, edit taken: List<Rect>) -> List<Marker> {
  gathering = @gathering else return []
  var placed = List<Marker>()
  for pot in Pot.all {
    at = point_of(gathering.place_of(pot))
    base = at.plus(room.step_aside([pot_extent(at, @plan.scale)], taken))
    taken.push(pot_extent(base, @plan.scale))
    placed.push(Marker { pot, at, base })
  }

  placed
}

fn Setting.ghosts(self) -> List<Marker> {
  whole = @whole_gathering else return []
  moved = Pot.all.filter(pot => @gathering?.place_of(pot) != whole.place_of(pot))
  moved.map(pot => Marker {
    pot,
    at: point_of(whole.place_of(pot)),
    base: point_of(whole.place_of(pot)),
  })
}

fn Setting.trail(self) -> List<Stop> {
  var stops = List<Stop>()
  for era in @eras {
    at = point_of(era.pots.get(@followed) else continue)
    if stops.last()?.at != at { stops.push(Stop { year: era.from, at }) }
  }

  stops
}

fn Setting.tied_stretch(self) -> List<Point> {
  if @followed != :gold { return [] }
  (from, to) = median.tied_stretch((@gathering else return []).crowd) else return []
  [point_of(from), point_of(to)]
}
