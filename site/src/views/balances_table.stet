// Everyone in the family, and how their travel compares with their share of it.
import fields
import extra/data_table
import ../colors
import ../rules/family { PersonId }
import ../rules/spot { in_meters, trip }
import ../state/album
import ../state/viewing
import ../words

// The balance is in whole kilometers, and the rest in meters.
data BalanceRow { id: PersonId, name: Text, traveled: Int, balance: Int, trip: Int? }
BalanceRow is fields.Fields

live rows =
  album.family.people.keys().sorted_by(id => -viewing.accounts[id].balance).map(id => row_of(id))

fn row_of(id: PersonId) -> BalanceRow {
  account = viewing.accounts[id]
  BalanceRow {
    id,
    name: album.family.people[id].name,
    traveled: in_meters(account.traveled),
    balance: account.whole_km(),
    trip: trip_this_year(id).map(nanometers => in_meters(nanometers)),
  }
}

fn trip_this_year(id: PersonId) -> Int? {
  outing = try viewing.outing
  traveler = try outing.travelers.first_where(other => other.person == id)
  trip(traveler.spot, outing.destination)
}

pub view BalancesTable() {
  live columns = [
    data_table.column("name", "Name"),
    data_table.column("traveled", "Traveled", width: 48, numeric: true),
    data_table.column("balance", "Balance", width: 48, numeric: true),
    data_table.column("trip", "Trip", width: 48, numeric: true),
  ]
  live table = data_table.table(@rows, row => "{row.id}", @columns, is_paged: false)

  <data_table.Table
    table={@table}
    label="Balances"
    empty="Nobody is here yet."
    cards={false}
    id="balances"
  >
    view cell(row, field) {
      match field {
        "name" => <span class="name">
          <i style.background-color={colors.of_person(row.id)}></i><bdi>{row.name}</bdi>
        </span>
        "traveled" => <span class="figure">{words.km(row.traveled)}</span>
        "balance" => <b class="figure">{words.balance(row.balance)}</b>
        else => if row.trip is some(meters) { <span class="figure">{words.km(meters)}</span> }
      }
    }
  </data_table.Table>
  <p class="footnote">
    "A balance is someone’s trips less their shares, through {viewing.year}. The trip is to that year’s "
    if viewing.reunion is none { "recommended host." } else { "reunion." }
  </p>
}
