// Records a reunion, or changes or removes one.
import ../rules/family { Family, PersonId, Reunion }
import ../rules/person { HomeId, Year }
import ../state/album
import ../state/editing
import ../state/typed { Problem }
import ../state/viewing
import ./form { FormDialog, HomePicker, NumberField, Pair }

// A new reunion has no `saved_year` yet.
pub view ReunionForm(saved_year: Year? = none) {
  var original: Family = album.family
  var year = typed.of_number("held-in", saved_year else viewing.year)
  var listed_year: Year = saved_year else viewing.year
  var entry: Reunion = first_entry(saved_year)

  // The entry has ids of homes and people, and any change elsewhere could give those to others.
  live is_stale = album.family != @original

  // The list of people holds still while a year is half typed.
  task follow_year {
    restart on @year

    @listed_year = @year.year_so_far() else return
  }

  fn save() {
    held = @year.year() else fail Problem { advice: "Say which year it’s in." }
    reunion = copy @entry
    album.change(it => it.record_reunion(held, reunion, replacing: saved_year))
  }

  fn remove() {
    album.change(it => it.remove_reunion(saved_year else return))
  }

  <FormDialog
    what="reunion"
    is_new={saved_year is none}
    is_stale={@is_stale}
    on.save={editing.submit(save)}
    on.remove={editing.submit(remove)}
  >
    <Pair>
      <NumberField label="Held in" autofocus autocomplete="off" entry={edit @year}/>
      <label>"Held at" <HomePicker label="Held at" home={edit @entry.home}/></label>
    </Pair>
    <Marks year={@listed_year} stayed_away={edit @entry.stayed_away}/>
  </FormDialog>
}

fn first_entry(saved_year: Year?) -> Reunion {
  if saved_year is some(year) and album.family.reunions.get(year) is some(saved) { return saved }
  Reunion { home: offered_home() }
}

// If nobody is there to meet, no home is recommended.
fn offered_home() -> HomeId {
  homes = album.family.homes.keys()
  homes.first_where(id => viewing.gathering?.is_hosted_at(id) else false)
    else (homes.first() else 0)
}

// Someone who isn't present is listed only if they have a mark, so that it can be taken off.
view Marks(year: Year, edit stayed_away: Set<PersonId>) {
  live present = album.family.residents(year).map(resident => resident.person)

  <fieldset tabindex="-1">
    <legend>"Who stayed away?"</legend>
    <div class="marks">
      for id, relative in album.family.people key id {
        if not @present.has(id) and not @stayed_away.has(id) { continue }
        <label>
          <input
            type="checkbox"
            checked={@stayed_away.has(id)}
            on.change={if checked { @stayed_away.add(id) } else { @stayed_away.swap_remove(id) }}
          />
          <span>
            <bdi>{relative.name}</bdi>
            if not @present.has(id) {
              <span class="muted">" (not present)"</span>
            }
          </span>
        </label>
      }
    </div>
    <small class="muted">
      if @present.is_empty() {
        "Nobody is present in {year}."
      } else {
        "Everyone else who is present in {year} came."
      }
    </small>
  </fieldset>
}
