// Every home, what it would cost the family to meet there in this year, and the cars that leave it.
import fields
import icons { Icon }
import extra/data_table
import ../rules/family { Home }
import ../rules/hosts
import ../rules/length { Meters }
import ../rules/person { HomeId }
import ../state/album
import ../state/editing
import ../state/viewing
import ../words

// A home that nobody lives in can't host, so it has no total.
data HomeRow { id: HomeId, name: Text, people: Int, total: Meters?, cars: Int? }
HomeRow is fields.Fields

live ranking = viewing.gathering.map(gathering => hosts.ranking(gathering.crowd)) else []
live rows = album.family.homes.map((id, home) => row_of(id, home)).sorted_by(row => rank(row))

fn row_of(id: HomeId, home: Home) -> HomeRow {
  people = viewing.gathering?.guests.count(guest => guest.home == id) else 0
  venue = @ranking.first_where(venue => people > 0 and venue.spot == home.spot)
  HomeRow {
    id,
    name: home.name,
    people,
    total: venue?.total_travel.in_meters(),
    cars: viewing.fleet?.cars_from(id),
  }
}

fn rank(row: HomeRow) -> Int {
  address = album.family.homes[row.id].spot
  @ranking.find_where(venue => row.people > 0 and venue.spot == address) else @ranking.size
}

pub view HomesTable() {
  live columns = [
    data_table.column("name", "Home"),
    data_table.column("people", "People", width: 48, numeric: true),
    data_table.column("total", "Travel", width: 84, numeric: true),
    data_table.column("cars", "Cars", width: 48, numeric: true),
    data_table.actions_column("Actions"),
  ]
  live table = data_table.table(@rows, row => "{row.id}", @columns, is_paged: false)

  <data_table.Table
    table={@table}
    label="Homes"
    empty="There are no homes yet."
    cards={false}
    id="homes"
    class="roster-table"
  >
    view cell(row, field) {
      match field {
        "name" => <span class="name" class.muted={row.people == 0}><bdi>{row.name}</bdi></span>
        "people" => "{row.people}"
        "total" => if row.total is some(total) { <span class="figure">{words.km(total)}</span> }
        "cars" => if row.cars is some(cars) { "{cars}" }
        else => <span class="actions">
          <button
            class="ghost icon small"
            aria-label="Edit {row.name}"
            data-tip="Edit"
            on.click={editing.open(:home(row.id))}
          >
            <Icon name={icons.pencil}/>
          </button>
        </span>
      }
    }
  </data_table.Table>
  <p class="footnote">
    "Travel is everyone’s one-way trip to that home, added up. An empty home can’t host."
    <WhereCarsGo/>
  </p>
}

view WhereCarsGo() {
  outing = viewing.outing else return
  fleet = viewing.fleet else return
  place = words.destination(album.family, viewing.year, outing)

  if viewing.reunion is none {
    " Cars go to the recommended host, {place}."
  } else {
    " Cars go to the reunion at {place}."
  }
  if fleet.departures.any(from => from.cars == 0 and from.spot != outing.destination) {
    " Homes at one address share their cars, which are listed under one of them."
  }
}
