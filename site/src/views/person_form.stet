// Adds a person, or changes their birth, their moves and their last year.
import icons { Icon }
import widgets/dialog
import ../rules/family { PersonId }
import ../rules/person { HomeId, Person, Stay, max_name_length }
import ../state/album
import ../state/draft { Draft, DraftMove }
import ../state/editing
import ../state/typed { Problem }
import ../state/viewing
import ../words
import ./number_field { FormNote, NumberField, SlipNote, focus_slip }

// A new person has no id yet.
pub view PersonForm(id: PersonId? = none) {
  var original: Person? = if id is some(known) { album.family.people.get(known) } else { none }
  var entry: Draft = @original.map(relative => draft.of_person(relative)) else newcomer()
  var problem: Problem? = none
  live is_stale = id is some(known) and album.family.people.get(known) != @original

  fn save() {
    relative = @entry.finish() catch found {
      @problem = found
      focus_slip(found)
      return
    }

    album.change(it => if id is some(known) {
      it.set_person(known, relative)
    } else {
      _ = it.add_person(relative)
    }) catch refusal {
      @problem = Problem { advice: words.explain(refusal) }
      return
    }

    // Someone who was added to other years would seem not to have been added at all.
    if id is none and not relative.is_present(viewing.year) { viewing.go_to(relative.first_year()) }
    editing.close()
  }

  // This kind stays open after a click outside, which would lose what was typed.
  <dialog.AlertDialog role="dialog" aria-labelledby="form-title" on.close={editing.close()}>
    <form on.submit={save()}>
      <h2 id="form-title">
        if id is none { "A new relative" } else { "Edit this relative" }
      </h2>
      <label>
        "Name"
        <input
          autofocus
          dir="auto"
          autocomplete="off"
          maxlength={max_name_length}
          value={edit @entry.name}
        />
      </label>
      <Life entry={edit @entry} problem={@problem}/>
      <div>
        <label>
          "Last year present"
          <NumberField
            placeholder="Leave blank if they’re still here"
            entry={edit @entry.last_year}
            problem={@problem}
          />
        </label>
        <SlipNote entry={@entry.last_year} problem={@problem}/>
      </div>
      <FormNote problem={@problem} is_stale={@is_stale}/>
      <footer>
        if id is some(known) {
          <button
            type="button"
            class="ghost danger remove"
            disabled={@is_stale}
            on.click={remove(known)}
          >
            "Remove"
          </button>
        }
        <button type="button" on.click={editing.close()}>"Cancel"</button>
        <button class="primary" disabled={@is_stale}>"Save"</button>
      </footer>
    </form>
  </dialog.AlertDialog>
}

fn newcomer() -> Draft {
  Draft(Stay { from: viewing.year, home: album.family.homes.keys().first() else 0 })
}

fn remove(id: PersonId) {
  album.change(it => it.remove_person(id))
  editing.close()
}

view Life(edit entry: Draft, problem: Problem?) {
  <div class="life" role="group" aria-label="Where they live" tabindex="-1">
    <div class="step">
      <select aria-label="How they arrive" value={edit @entry.arrival}>
        <option value="born">"Born in"</option>
        <option value="joined">"Joins in"</option>
      </select>
      <NumberField
        aria-label="First year"
        placeholder="Year"
        entry={edit @entry.first_year}
        problem={problem}
      />
      "at"
      <HomePicker label="First home" home={edit @entry.first_home}/>
      <SlipNote entry={@entry.first_year} problem={problem}/>
    </div>
    for index, move in @entry.moves {
      <div class="step">
        <span>"Moves in"</span>
        <NumberField
          aria-label="Year of move {index + 1}"
          placeholder="Year"
          entry={edit @entry.moves[index].year}
          problem={problem}
        />
        "to"
        <HomePicker label="Home of move {index + 1}" home={edit @entry.moves[index].home}/>
        <button
          type="button"
          class="ghost icon small"
          aria-label="Remove move {index + 1}"
          on.click={@entry.moves.retain(other => other.number != move.number)}
        >
          <Icon name={icons.x}/>
        </button>
        <SlipNote entry={move.year} problem={problem}/>
      </div>
    }
    <button
      type="button"
      class="small"
      on.click={@entry.add_move(viewing.year, album.family.homes.keys())}
    >
      <Icon name={icons.plus}/>"Add a move"
    </button>
  </div>
}

pub view HomePicker(label: Str, edit home: HomeId) {
  <select aria-label={label} value={edit @home}>
    for id, choice in album.family.homes key id {
      <option value="{id}" dir="auto">{choice.name}</option>
    }
  </select>
}
