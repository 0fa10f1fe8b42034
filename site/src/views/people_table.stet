// Everyone in the family: where they live in this year, and how much they matter.
import fields
import icons { Icon }
import extra/data_table
import ../colors
import ../rules/family { PersonId }
import ../rules/length { Meters }
import ../rules/person { Person }
import ../state/album
import ../state/editing
import ../state/viewing
import ../words

// `home` says why there is none if the person isn't present.
data PersonRow { id: PersonId, name: Text, home: Text, is_present: Bool, sway: Meters? }
PersonRow is fields.Fields

// Those who are present come first.
live rows = album.family.people
  .map((id, relative) => row_of(id, relative))
  .sorted_by(row => not row.is_present)

fn row_of(id: PersonId, relative: Person) -> PersonRow {
  home = relative.home_in(viewing.year) else return PersonRow {
    id,
    name: relative.name,
    home: absence(relative),
    is_present: false,
    sway: none,
  }

  sway = viewing.whole_gathering?.sway_of(viewing.followed, id)
  PersonRow { id, name: relative.name, home: album.family.homes[home].name, is_present: true, sway }
}

fn absence(relative: Person) -> Text {
  if relative.last_year is some(last) and last < viewing.year { return "until {last}" }
  "from {relative.first_year()}"
}

pub view PeopleTable() {
  live columns = [
    data_table.column("name", "Name"),
    data_table.column("home", "Home"),
    data_table.column("sway", "Sway", width: 84, numeric: true),
    data_table.actions_column("Actions", width: 72),
  ]
  live table = data_table.table(@rows, row => "{row.id}", @columns, is_paged: false)

  <data_table.Table
    table={@table}
    label="People"
    empty="Nobody is here yet."
    cards={false}
    id="people"
    class="roster-table"
  >
    view cell(row, field) {
      match field {
        "name" => <span class="name" class.whole={words.is_short(row.name)}>
          <i style.background-color={colors.of_person(row.id)}></i><bdi>{row.name}</bdi>
        </span>
        "home" => <span class.muted={not row.is_present} class.whole={words.is_short(row.home)}>
          <bdi>{row.home}</bdi>
        </span>
        "sway" => if row.sway is some(sway) { <span class="figure">{words.km(sway)}</span> }
        else => <Actions row={row}/>
      }
    }
  </data_table.Table>
  <p class="footnote">
    "Sway is how far the {viewing.followed.name} would move without that person."
  </p>
}

view Actions(row: PersonRow) {
  <span class="actions">
    <button
      class="ghost icon small"
      aria-label="Lift {row.name} away"
      data-tip="Lift away"
      aria-pressed={viewing.lifted == row.id}
      disabled={not row.is_present}
      on.click={viewing.toggle_lifted(row.id)}
    >
      <Icon name={icons.balloon}/>
    </button>
    <button
      class="ghost icon small"
      aria-label="Edit {row.name}"
      data-tip="Edit"
      on.click={editing.open(:person(row.id))}
    >
      <Icon name={icons.pencil}/>
    </button>
  </span>
}
