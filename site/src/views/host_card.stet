// The recommended host, and how it compares with the gold.
import icons { Icon }
import ../rules/gathering { Gathering }
import ../rules/hosts
import ../state/album
import ../state/viewing
import ../words
import ./book_note { BookNote }

pub view HostCard(gathering: Gathering) {
  total = gathering.host.total_travel
  detour = total.km_more_than(gathering.crowd.total_travel(gathering.gold))
  ties = hosts.ties(gathering.crowd)

  <section class="host" aria-label="Host">
    <Icon name={icons.flag}/>
    <div>
      <h2>
        "{words.homes_at(album.family, gathering.guests, gathering.host.spot)} should host in {viewing.year}"
      </h2>
      <p>
        "{words.km(total)} in all, "
        if detour > 0 {
          "{words.km(detour)} more than at the gold."
        } else {
          "as little as at the gold."
        }
        if not ties.is_empty() {
          " It ties with {words.listed(ties.map(venue => words.homes_at(album.family, gathering.guests, venue.spot)))}."
        }
      </p>
      <BookNote/>
    </div>
  </section>
}
