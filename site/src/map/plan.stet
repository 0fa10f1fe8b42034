// Where the houses are drawn. One plan serves every year, whoever is lifted, so they never jump.
import ../rules/family { Family, Resident }
import ../rules/person { HomeId }
import ../rules/spot { Spot }
import ../rules/story
import ./lettering { Label }
import ./room { Rect, clashes, no_shift }
import ./sheet { Point, point_of }
import ./sprites
import ./yard

const house_width = 50.0

// A house's people stand clear of the dots, unless that would take it farther than this.
const short_shift = 160.0

// Everything is drawn smaller if a house would go farther than this. Small names are hard to read,
// so each smaller scale allows more.
const long_shift = 250.0
const longer_each_scale = 75.0

// A house that has to move leaves this gap, so that its people aren't taken for a neighbor's.
const hedge = 18.0

// The houses, sign and people of an address are all shifted together. One that isn't listed, such
// as that of a house that's being dragged, is drawn where it is.
pub data Plan { scale: F64 = 1.0, shifts: Map<Spot, Point> = Map() }

// It takes the first scale at which every house finds room nearby, or else the last.
pub fn Plan.new(family: Family, scales: [F64]) -> Plan {
  years = Set.of(story.life_events(family).map(event => event.year))
  eras = years.keys().map(year => family.residents(year))
  addresses = Set.of(family.homes.map((_, home) => home.spot)).keys()
  var tried = Plan {}
  for tries, scale in scales {
    tried = Plan { scale }
    plots = addresses.map(address => tried.plot_at(family, address, eras))
    reach = long_shift + longer_each_scale * F64(tries)
    if tried.settle(plots)
        and tried.shifts.all((_, shift) => no_shift.distance_to(shift) <= reach) {
      break
    }
  }

  tried
}

// All the homes at an address.
pub fn terrace_at(family: Family, address: Spot) -> List<HomeId> {
  family.homes.keys().filter(id => family.homes[id].spot == address)
}

fn Plan.shift_of(self, address: Spot) -> Point { @shifts.get(address) else no_shift }

pub fn Plan.is_aside(self, address: Spot) -> Bool { @shift_of(address) != no_shift }

pub fn Plan.place_of(self, address: Spot) -> Point { point_of(address).plus(@shift_of(address)) }

// Houses run east from their address, moved in and closed up where the sheet's edge would cut them
// off.
pub fn Plan.door_of(self, family: Family, id: HomeId) -> Point {
  address = family.homes[id].spot
  (start, terrace) = (point_of(address), terrace_at(family, address))
  position = terrace.find(id) else panic("a home is at its own address")
  (count, width) = (terrace.size, house_width * @scale)
  step = min(width, (sheet.width - 2.0 * width) / F64(count))
  left = min(start.x, sheet.width - width / 2.0 - F64(count - 1) * step)
  Point { x: left + F64(position) * step, y: start.y }.plus(@shift_of(address))
}

pub fn Plan.sign_at(self, family: Family, address: Spot, is_raised: Bool) -> Label {
  terrace = terrace_at(family, address)
  names = terrace.map(id => family.homes[id].name)
  unshifted_door = Plan { scale: @scale }.door_of(family, terrace[0])
  sign = lettering.sign_over(unshifted_door, names, is_raised, @scale)
  Label { ..sign, at: sign.at.plus(@shift_of(address)) }
}

// Where those of these residents who live at an address stand.
pub fn Plan.yard_at(self, family: Family, address: Spot, residents: [Resident]) -> List<yard.Row> {
  tag_widths = residents
    .filter(resident => resident.spot == address)
    .map(resident => lettering.tag_width(family.people[resident.person].name))
  yard.rows(point_of(address), @shift_of(address), tag_widths, @scale)
}

// The room that an address needs. Its `buildings` are there in every year, and any may come to
// host. It has a yard for each era, and two plots can use the same ground in different ones. `ever`
// has all the ground that it needs at one time or another.
data Plot { address: Spot, buildings: List<Rect>, yards: List<List<Rect>>, ever: List<Rect> }

fn Plan.plot_at(self, family: Family, address: Spot, eras: [List<Resident>]) -> Plot {
  var buildings: List<Rect> =
    [true, false].map(is_raised => @sign_at(family, address, is_raised).extent())
  for id in terrace_at(family, address) {
    buildings.append(sprites.house_extents(@door_of(family, id), @scale))
  }

  // Most eras change some other address, and leave this yard as it was.
  var yards = List<List<Rect>>(), household = List<Resident>(), ground = List<Rect>()
  for residents in eras {
    here = residents.filter(resident => resident.spot == address)
    if here != household {
      ground = @yard_at(family, address, here).map(row => row.extent)
    }

    household = here
    yards.push(ground)
  }

  Plot { address, buildings, yards, ever: buildings + room.outermost(yards.flat_map(rows => rows)) }
}

// Those that have room stay. The rest then take the nearest that's left, clear of every address's
// dot. It's false if any finds none.
fn Plan.settle(edit self, plots: [Plot]) -> Bool {
  dots = plots.map(plot => sprites.dot_extent.stamped(point_of(plot.address)))
  for at, plot in plots {
    barred = @clashes_of(plot, plots, 0.0) + clashes(plot.ever, dots[..at] + dots[at + 1..], 0.0)
    if room.is_free(no_shift, room.shifts_on_sheet(plot.ever), barred) {
      @shifts[plot.address] = no_shift
    }
  }

  var has_room_for_all = true
  for plot in plots {
    if @shifts.has(plot.address) { continue }
    on_sheet = room.shifts_on_sheet(plot.ever)
    barred = @clashes_of(plot, plots, hedge * @scale)
    found = room.least_shift(on_sheet, barred + clashes(plot.ever, dots, 0.0), reach: short_shift)
      else room.least_shift(on_sheet, barred + clashes(plot.buildings, dots, 0.0))
    if found is none { has_room_for_all = false }
    @shifts[plot.address] = found else room.step_aside(plot.ever, [])
  }

  has_room_for_all
}

// The shifts that would put this plot on one that's settled, in some year.
fn Plan.clashes_of(self, plot: Plot, plots: [Plot], gap: F64) -> List<Rect> {
  var barred = List<Rect>()
  for other in plots {
    shift = @shifts.get(other.address) else continue
    var found = clashes(plot.ever, other.buildings, gap) + clashes(plot.buildings, other.ever, gap)
    for era, rows in plot.yards {
      if rows.is_empty() or other.yards[era].is_empty() { continue }
      found.append(clashes(rows, other.yards[era], gap))
    }

    barred.append(room.outermost(found).map(rect => rect.stamped(shift)))
  }

  barred
}
