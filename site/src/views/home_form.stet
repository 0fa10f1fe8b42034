// Adds a home, or renames, moves or removes one.
import ../direction { isolated }
import ../rules/family { Home }
import ../rules/person { HomeId, Name }
import ../rules/spot { Spot, map_height_km, map_width_km }
import ../state/album
import ../state/editing
import ../state/typed { Problem }
import ../words
import ./form { FormDialog, NameField, NumberField, Pair }

// A new home has no id yet, and starts at `place`.
pub view HomeForm(id: HomeId? = none, place: Spot = spot.at_km(0, 0)) {
  var original: Home? = if id is some(known) { album.family.homes.get(known) } else { none }
  var name: Text = @original?.name else ""
  var east = typed.of_number("km-east", (@original?.spot else place).in_km().0)
  var south = typed.of_number("km-south", (@original?.spot else place).in_km().1)
  live is_stale = id is some(known) and album.family.homes.get(known) != @original

  fn save() {
    // A slip is told of before anything that's blank.
    given = (@east.km(map_width_km), @south.km(map_height_km))
    title = words.tidy_name(@name) else fail Problem { advice: "Give the home a name." }
    (some(x), some(y)) = given else fail Problem { advice: "Say where the home is." }
    if is_name_taken(title, id) {
      fail Problem { advice: "Another home is called {isolated(title)}." }
    }

    home = Home { name: title, spot: spot.at_km(x, y) }
    album.change(it => if id is some(known) {
      it.replace_home(known, home)
    } else {
      _ = it.add_home(home)
    })
  }

  fn remove() { album.change(it => it.remove_home(id else return)) }

  <FormDialog
    what="home"
    is_new={id is none}
    is_stale={@is_stale}
    on.save={editing.submit(save)}
    on.remove={editing.submit(remove)}
  >
    <NameField name={edit @name}/>
    <Pair>
      <NumberField label="Km from the west" entry={edit @east}/>
      <NumberField label="Km from the north" entry={edit @south}/>
    </Pair>
  </FormDialog>
}

// People's homes are picked by name, so two with the same one couldn't be told apart.
fn is_name_taken(name: Name, own_id: HomeId?) -> Bool {
  album.family.homes.any((id, home) => own_id != id and home.name == name)
}
