// Everyone in the family, and how their travel compares with their share of it.
import fields
import extra/data_table
import ../colors
import ../rules/family { PersonId }
import ../rules/length { Kilometers, Meters }
import ../rules/spot { distance }
import ../state/album
import ../state/viewing
import ../words

data BalanceRow { id: PersonId, name: Text, traveled: Meters, balance: Kilometers, trip: Meters? }
BalanceRow is fields.Fields

live rows =
  album.family.people.keys().sorted_by(id => -viewing.accounts[id].balance).map(id => row_of(id))

fn row_of(id: PersonId) -> BalanceRow {
  account = viewing.accounts[id]
  BalanceRow {
    id,
    name: album.family.people[id].name,
    traveled: account.traveled.in_meters(),
    balance: account.whole_km(),
    trip: trip_this_year(id),
  }
}

fn trip_this_year(id: PersonId) -> Meters? {
  outing = try viewing.outing
  traveler = try outing.travelers.first_where(other => other.person == id)
  distance(traveler.spot, outing.destination)
}

pub view BalancesTable() {
  live columns = [
    data_table.column("name", "Name"),
    data_table.column("traveled", "Traveled", width: 48, numeric: true),
    data_table.column("balance", "Balance", width: 48, numeric: true),
    data_table.column("trip", "Trip", width: 48, numeric: true),
  ]
  live table = data_table.table(@rows, row => "{row.id}", @columns, is_paged: false)

  <data_table.Table
    table={@table}
    label="Balances"
    empty="Nobody is here yet."
    cards={false}
    id="balances"
    class="roster-table"
  >
    view cell(row, field) {
      match field {
        "name" => <span class="name">
          <i style.background-color={colors.of_person(row.id)}></i><bdi>{row.name}</bdi>
        </span>
        "traveled" => <span class="figure">{words.km(row.traveled)}</span>
        "balance" => <b class="figure">{words.balance(row.balance)}</b>
        else => if row.trip is some(trip) { <span class="figure">{words.km(trip)}</span> }
      }
    }
  </data_table.Table>
  <p class="footnote">
    "A balance is someone’s trips less their shares, through {viewing.year}. The trip is to that year’s "
    if viewing.reunion is none { "recommended host." } else { "reunion." }
  </p>
}
