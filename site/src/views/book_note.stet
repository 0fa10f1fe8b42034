// Tells of the year's reunion, or else of whose turn it is, and of the cars. It offers to record
// a reunion.
import icons { Icon }
import ../rules/book
import ../rules/gathering { Gathering }
import ../rules/turn { Turn, whose_turn }
import ../state/album
import ../state/editing
import ../state/viewing
import ../words

pub view BookNote() {
  live balances = viewing.accounts.map(account => account.whole_km())

  if viewing.reunion is some(reunion) {
    <p id="book-note">
      <b>"Reunion at {words.home_name(album.family, reunion.home)}:"</b>
      " {viewing.visits.size} came, "
      <span>"{words.km(book.total_of(viewing.visits))} in all."</span>
    </p>
  } else if viewing.gathering is some(gathering)
      and whose_turn(gathering, @balances) is some(turn) {
    <TurnNote turn={turn} gathering={gathering}/>
  }
  <CarsNote/>
  if not album.family.homes.is_empty() {
    <button class="small" on.click={editing.open(:new_reunion)}>
      <Icon name={icons.plus}/>"Record a reunion"
    </button>
  }
}

view TurnNote(turn: Turn, gathering: Gathering) {
  homes = words.homes_at(album.family, gathering.guests, turn.venue.spot)
  people = words.listed(turn.people.map(id => words.person_name(album.family, id)))
  total = turn.venue.total_travel
  excess = total.km_more_than(gathering.host.total_travel)

  <p id="book-note">
    <b>"Taking turns:"</b>
    " {homes}, for {people}. "
    if excess > 0 {
      <span>"{words.km(total)} in all,"</span>" "<span>"{words.km(excess)} more."</span>
    } else {
      <span>"{words.km(total)} in all."</span>
    }
  </p>
}

view CarsNote() {
  outing = viewing.outing else return
  fleet = viewing.fleet else return

  if fleet.cars > 0 {
    <p id="cars-note">
      <b>"By car to {words.destination(album.family, viewing.year, outing)}:"</b>
      " "<span>"{fleet.cars.with_noun("car", "cars")},"</span>
      " "<span>"{words.km(fleet.driven)} driven."</span>
    </p>
  }
}
