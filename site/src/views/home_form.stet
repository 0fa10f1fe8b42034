// Adds a home, or renames, moves or removes one.
import widgets/dialog
import ../direction { isolated }
import ../rules/family { Home, Refusal }
import ../rules/person { HomeId, Name, max_name_length }
import ../rules/spot { Spot, map_height_km, map_width_km }
import ../state/album
import ../state/editing
import ../state/typed { Problem }
import ../words
import ./number_field { FormNote, NumberField, SlipNote, focus_slip }

// A new home has no id yet, and starts at `place`.
pub view HomeForm(id: HomeId? = none, place: Spot = spot.at_km(0, 0)) {
  var original: Home? = if id is some(known) { album.family.homes.get(known) } else { none }
  var name: Text = @original?.name else ""
  var east = typed.of_number("km-east", words.whole_km((@original?.spot else place).x))
  var south = typed.of_number("km-south", words.whole_km((@original?.spot else place).y))
  var problem: Problem? = none
  live is_stale = id is some(known) and album.family.homes.get(known) != @original

  fn save() {
    given = (@east.km(map_width_km), @south.km(map_height_km)) catch found {
      @problem = found
      focus_slip(found)
      return
    }

    title = words.tidy_name(@name) else {
      @problem = Problem { advice: "Give the home a name." }
      return
    }

    (some(x), some(y)) = given else {
      @problem = Problem { advice: "Say where the home is." }
      return
    }

    if is_name_taken(title, id) {
      @problem = Problem { advice: "Another home is called {isolated(title)}." }
      return
    }

    home = Home { name: title, spot: spot.at_km(x, y) }
    album.change(it => if id is some(known) {
      it.replace_home(known, home)
    } else {
      _ = it.add_home(home)
    }) catch refusal {
      @problem = Problem { advice: words.explain(refusal) }
      return
    }

    editing.close()
  }

  fn remove(known: HomeId) {
    album.change(it => it.remove_home(known)) catch refusal {
      @problem = Problem { advice: words.explain(refusal) }
      return
    }

    editing.close()
  }

  // This kind stays open after a click outside, which would lose what was typed.
  <dialog.AlertDialog role="dialog" aria-labelledby="form-title" on.close={editing.close()}>
    <form on.submit={save()}>
      <h2 id="form-title">
        if id is none { "A new home" } else { "Edit this home" }
      </h2>
      <label>
        "Name"
        <input
          autofocus
          dir="auto"
          autocomplete="off"
          maxlength={max_name_length}
          value={edit @name}
        />
      </label>
      <div class="pair">
        <div>
          <label>"Km from the west" <NumberField entry={edit @east} problem={@problem}/></label>
          <SlipNote entry={@east} problem={@problem}/>
        </div>
        <div>
          <label>"Km from the north" <NumberField entry={edit @south} problem={@problem}/></label>
          <SlipNote entry={@south} problem={@problem}/>
        </div>
      </div>
      <FormNote problem={@problem} is_stale={@is_stale}/>
      <footer>
        if id is some(known) {
          <button
            type="button"
            class="ghost danger remove"
            disabled={@is_stale}
            on.click={remove(known)}
          >
            "Remove"
          </button>
        }
        <button type="button" on.click={editing.close()}>"Cancel"</button>
        <button class="primary" disabled={@is_stale}>"Save"</button>
      </footer>
    </form>
  </dialog.AlertDialog>
}

// People's homes are picked by name, so two with the same one couldn't be told apart.
fn is_name_taken(name: Name, own_id: HomeId?) -> Bool {
  album.family.homes.any((id, home) => own_id != id and home.name == name)
}
