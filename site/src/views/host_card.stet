// The recommended host, and how it compares with the gold.
import icons { Icon }
import ../rules/gathering { Gathering }
import ../rules/hosts
import ../rules/spot { in_meters }
import ../state/album
import ../state/viewing
import ../words
import ./book_note { BookNote }

pub view HostCard(gathering: Gathering) {
  // The totals are rounded first, so that the figures on the page add up.
  detour = words.whole_km(in_meters(gathering.host.total_travel))
    - words.whole_km(in_meters(gathering.crowd.total_travel(gathering.gold)))
  ties = hosts.ties(gathering.crowd)

  <section class="host" aria-label="Host">
    <Icon name={icons.flag}/>
    <div>
      <h2>
        "{words.homes_at(album.family, gathering.guests, gathering.host.spot)} should host in {viewing.year}"
      </h2>
      <p>
        "{words.km(in_meters(gathering.host.total_travel))} in all, "
        if detour > 0 {
          "{detour.with_commas()} km more than at the gold."
        } else {
          "as little as at the gold."
        }
        if not ties.is_empty() {
          " It ties with {words.listed(ties.map(venue => words.homes_at(album.family, gathering.guests, venue.spot)))}."
        }
      </p>
      <BookNote/>
    </div>
  </section>
}
