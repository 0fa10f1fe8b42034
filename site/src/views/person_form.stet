// Adds a person, or changes their birth, their moves and their last year.
import icons { Icon }
import ../rules/family { PersonId }
import ../rules/person { Person, Stay }
import ../state/album
import ../state/draft { Draft }
import ../state/editing
import ../state/viewing
import ./form { FormDialog, HomePicker, NameField, NumberCell, NumberField }

// A new person has no id yet.
pub view PersonForm(id: PersonId? = none) {
  var original: Person? = if id is some(known) { album.family.people.get(known) } else { none }
  var entry: Draft = @original.map(relative => draft.of_person(relative)) else newcomer()
  live is_stale = id is some(known) and album.family.people.get(known) != @original

  fn save() {
    relative = @entry.finish()
    album.change(it => if id is some(known) {
      it.set_person(known, relative)
    } else {
      _ = it.add_person(relative)
    })

    // Someone who was added to other years would seem not to have been added at all.
    if id is none and not relative.is_present(viewing.year) { viewing.go_to(relative.first_year()) }
  }

  fn remove() { album.change(it => it.remove_person(id else return)) }

  <FormDialog
    what="relative"
    is_new={id is none}
    is_stale={@is_stale}
    on.save={editing.submit(save)}
    on.remove={editing.submit(remove)}
  >
    <NameField name={edit @entry.name}/>
    <Life entry={edit @entry}/>
    <NumberField
      label="Last year present"
      placeholder="Leave blank if they’re still here"
      entry={edit @entry.last_year}
    />
  </FormDialog>
}

fn newcomer() -> Draft {
  Draft(Stay { from: viewing.year, home: album.family.homes.keys().first() else 0 })
}

view Life(edit entry: Draft) {
  <div class="life" role="group" aria-label="Where they live" tabindex="-1">
    <div class="step">
      <select aria-label="How they arrive" value={edit @entry.arrival}>
        <option value="born">"Born in"</option>
        <option value="joined">"Joins in"</option>
      </select>
      <NumberCell label="First year" placeholder="Year" entry={edit @entry.first_year}/>
      "at"
      <HomePicker label="First home" home={edit @entry.first_home}/>
    </div>
    for index, move in @entry.moves {
      <div class="step">
        <span>"Moves in"</span>
        <NumberCell
          label="Year of move {index + 1}"
          placeholder="Year"
          entry={edit @entry.moves[index].year}
        />
        "to"
        <HomePicker label="Home of move {index + 1}" home={edit @entry.moves[index].home}/>
        <button
          type="button"
          class="ghost icon small"
          aria-label="Remove move {index + 1}"
          on.click={@entry.moves.retain(other => other.number != move.number)}
        >
          <Icon name={icons.x}/>
        </button>
      </div>
    }
    <button
      type="button"
      class="small"
      on.click={@entry.add_move(viewing.year, album.family.homes.keys())}
    >
      <Icon name={icons.plus}/>"Add a move"
    </button>
  </div>
}
