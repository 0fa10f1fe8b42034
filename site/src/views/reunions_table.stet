// Every reunion, whichever year is showing.
import fields
import icons { Icon }
import extra/data_table
import ../rules/book
import ../rules/length { Meters }
import ../rules/person { Year }
import ../state/album
import ../state/editing
import ../words

data ReunionRow { id: Year, year: Text, home: Text, came: Int, total: Meters }
ReunionRow is fields.Fields

fn row_of(year: Year) -> ReunionRow {
  visits = book.visits_in(album.family, year)
  home = album.family.homes[album.family.reunions[year].home].name
  ReunionRow {
    id: year,
    year: "{year}",
    home,
    came: visits.size,
    total: book.total_of(visits).in_meters(),
  }
}

pub view ReunionsTable() {
  live rows = album.family.reunions.keys().sorted().map(year => row_of(year))
  live columns = [
    data_table.column("year", "Year", width: 48),
    data_table.column("home", "Home"),
    data_table.column("came", "Came", width: 48, numeric: true),
    data_table.column("total", "Travel", width: 84, numeric: true),
    data_table.actions_column("Actions"),
  ]
  live table = data_table.table(@rows, row => row.year, @columns, is_paged: false)

  <data_table.Table
    table={@table}
    label="Reunions"
    empty="No reunion has been recorded yet."
    cards={false}
    id="reunions"
    class="roster-table"
  >
    view cell(row, field) {
      match field {
        "year" => <span class="name figure">{row.year}</span>
        "home" => <bdi>{row.home}</bdi>
        "came" => "{row.came}"
        "total" => <span class="figure">{words.km(row.total)}</span>
        else => <span class="actions">
          <button
            class="ghost icon small"
            aria-label="Edit the reunion of {row.year}"
            data-tip="Edit"
            on.click={editing.open(:reunion(row.id))}
          >
            <Icon name={icons.pencil}/>
          </button>
        </span>
      }
    }
  </data_table.Table>
  <p class="footnote">"Travel is the one-way trips of those who came, added up."</p>
}
