// Stands in for the host and the pots when nobody is there to meet, and says what to do next.
import ../state/album
import ../state/viewing
import ./book_note { BookNote }

pub view EmptyCard() {
  <section class="empty">
    if album.family.homes.is_empty() {
      <h2>"Mark your first home"</h2>
      <p>"Click the map where it stands. The map is 1,000 km across and 600 km down."</p>
    } else if album.family.people.is_empty() {
      <h2>"Who lives here?"</h2>
      <p>"Mark more homes, and add a person below. The pots appear with the first one."</p>
    } else {
      <h2>"Nobody to meet in {viewing.year}"</h2>
      <p>
        if viewing.whole_gathering is none {
          "Try another year."
        } else {
          "The only person here has been lifted away."
        }
      </p>
    }
    <BookNote/>
  </section>
}
