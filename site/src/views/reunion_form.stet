// Records a reunion, or changes or removes one.
import widgets/dialog
import ../rules/family { Family, PersonId, Reunion }
import ../rules/person { HomeId, Year }
import ../state/album
import ../state/editing
import ../state/typed { Problem }
import ../state/viewing
import ../words
import ./number_field { FormNote, NumberField, SlipNote, focus_slip }
import ./person_form { HomePicker }

// A new reunion has no `saved_year` yet.
pub view ReunionForm(saved_year: Year? = none) {
  var original: Family = album.family
  var year = typed.of_number("held-in", saved_year else viewing.year)
  var listed_year: Year = saved_year else viewing.year
  var entry: Reunion = first_entry(saved_year)
  var problem: Problem? = none

  // The entry has ids of homes and people, and any change elsewhere could give those to others.
  live is_stale = album.family != @original

  // The list of people holds still while a year is half typed.
  task follow_year {
    restart on @year

    @listed_year = @year.year_so_far() else return
  }

  fn save() {
    given = @year.year() catch found {
      @problem = found
      focus_slip(found)
      return
    }

    held = given else {
      @problem = Problem { advice: "Say which year it’s in." }
      return
    }

    reunion = copy @entry
    album.change(it => it.record_reunion(held, reunion, replacing: saved_year)) catch refusal {
      @problem = Problem { advice: words.explain(refusal) }
      return
    }

    editing.close()
  }

  // This kind stays open after a click outside, which would lose what was typed.
  <dialog.AlertDialog role="dialog" aria-labelledby="form-title" on.close={editing.close()}>
    <form on.submit={save()}>
      <h2 id="form-title">
        if saved_year is none { "A new reunion" } else { "Edit this reunion" }
      </h2>
      <div class="pair">
        <div>
          <label>
            "Held in"
            <NumberField autofocus autocomplete="off" entry={edit @year} problem={@problem}/>
          </label>
          <SlipNote entry={@year} problem={@problem}/>
        </div>
        <label>"Held at" <HomePicker label="Held at" home={edit @entry.home}/></label>
      </div>
      <Marks year={@listed_year} stayed_away={edit @entry.stayed_away}/>
      <FormNote problem={@problem} is_stale={@is_stale}/>
      <footer>
        if saved_year is some(known) {
          <button
            type="button"
            class="ghost danger remove"
            disabled={@is_stale}
            on.click={remove(known)}
          >
            "Remove"
          </button>
        }
        <button type="button" on.click={editing.close()}>"Cancel"</button>
        <button class="primary" disabled={@is_stale}>"Save"</button>
      </footer>
    </form>
  </dialog.AlertDialog>
}

fn first_entry(saved_year: Year?) -> Reunion {
  if saved_year is some(year) and album.family.reunions.get(year) is some(saved) { return saved }
  Reunion { home: offered_home() }
}

// If nobody is there to meet, no home is recommended.
fn offered_home() -> HomeId {
  homes = album.family.homes.keys()
  homes.first_where(id => viewing.gathering?.is_hosted_at(id) else false)
    else (homes.first() else 0)
}

fn remove(year: Year) {
  album.change(it => it.remove_reunion(year))
  editing.close()
}

// Someone who isn't present is listed only if they have a mark, so that it can be taken off.
view Marks(year: Year, edit stayed_away: Set<PersonId>) {
  live present = album.family.residents(year).map(resident => resident.person)

  <fieldset tabindex="-1">
    <legend>"Who stayed away?"</legend>
    <div class="marks">
      for id, relative in album.family.people key id {
        if not @present.has(id) and not @stayed_away.has(id) { continue }
        <label>
          <input
            type="checkbox"
            checked={@stayed_away.has(id)}
            on.change={if checked { @stayed_away.add(id) } else { @stayed_away.swap_remove(id) }}
          />
          <span>
            <bdi>{relative.name}</bdi>
            if not @present.has(id) {
              <span class="muted">" (not present)"</span>
            }
          </span>
        </label>
      }
    </div>
    <small class="muted">
      if @present.is_empty() {
        "Nobody is present in {year}."
      } else {
        "Everyone else who is present in {year} came."
      }
    </small>
  </fieldset>
}
