// Says what difference it makes that someone has been lifted away.
import ../colors
import ../rules/family { PersonId }
import ../rules/gathering { Gathering }
import ../rules/pots { Pot }
import ../rules/spot { distance }
import ../state/album
import ../state/viewing
import ../words

pub view LiftReport() {
  if viewing.lifted is some(id) {
    <Report id={id}/>
  } else if viewing.gathering is not none {
    <p class="hint">
      "Lift a person to see how much they matter, or drop them on a house to move them."
    </p>
  }
}

view Report(id: PersonId) {
  relative = album.family.people.get(id) else return

  <div class="report" style.border-color={colors.of_person(id)}>
    <p role="status">
      <strong>"Without {words.person_name(album.family, id)}, "</strong>
      if not relative.is_present(viewing.year) {
        "nothing changes in {viewing.year}, when they aren’t present anyway."
      } else if viewing.whole_gathering is some(before) and viewing.gathering is some(after) {
        "{shifts(before, after)} {hosting(before, after)}"
      } else {
        "there is nobody left to meet."
      }
    </p>
    <button class="small" on.click={viewing.put_back()}>"Put back"</button>
  </div>
}

fn shifts(before: Gathering, after: Gathering) -> Text {
  phrases = Pot.all.map(pot => {
    shift = distance(before.place_of(pot), after.place_of(pot))
    if shift.whole_km() == 0 {
      "{pot.name} stays put"
    } else {
      "{pot.name} moves {words.km(shift)}"
    }
  })

  "{words.listed(phrases)}."
}

fn hosting(before: Gathering, after: Gathering) -> Text {
  names = words.names_at(album.family, after.guests, after.host.spot)
  (host, verb) = (words.together(names), if names.size == 1 { "hosts" } else { "host" })
  if after.host.spot == before.host.spot { return "{host} still {verb}." }
  "{host} {verb} instead of {words.homes_at(album.family, before.guests, before.host.spot)}."
}
