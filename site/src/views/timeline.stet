// The years, as a slider over a stripe for each life and a pennant for each reunion, with Play and
// the news of the year.
import icons { Icon }
import ../colors
import ../rules/family { PersonId }
import ../rules/person { Person }
import ../state/album
import ../state/viewing
import ../words

pub view Timeline() {
  <section class="timeline" aria-label="Timeline">
    <div class="controls">
      <button class="primary play" on.click={viewing.toggle_playing()}>
        if viewing.is_playing {
          <Icon name={icons.pause}/>"Pause"
        } else {
          <Icon name={icons.play}/>"Play"
        }
      </button>
      <button
        class="ghost icon"
        aria-label="Previous event"
        disabled={viewing.previous_event is none}
        on.click={viewing.go_to(viewing.previous_event else return)}
      >
        <Icon name={icons.chevron_left}/>
      </button>
      <strong id="year">"{viewing.year}"</strong>
      <button
        class="ghost icon"
        aria-label="Next event"
        disabled={viewing.next_event is none}
        on.click={viewing.go_to(viewing.next_event else return)}
      >
        <Icon name={icons.chevron_right}/>
      </button>
      <News/>
    </div>
    <div class="years">
      <small>"{viewing.span.first}"</small>
      <div class="track">
        <div class="lives" aria-hidden="true">
          for id, relative in album.family.people key id { <Life id={id} relative={relative}/> }
          for year, _ in album.family.reunions key year {
            <span class="reunion" style.left="{percent_at(year)}%"></span>
          }
        </div>
        // A new key replaces the slider, since the browser would hold its value to the old limits.
        <input
          type="range"
          aria-label="Year"
          key={"{viewing.span.first}-{viewing.span.last}"}
          min={viewing.span.first}
          max={viewing.span.last}
          value={viewing.year}
          on.input={viewing.go_to(value)}
        />
      </div>
      <small>"{viewing.span.last}"</small>
    </div>
  </section>
}

// In a quiet year, the latest news stays up with its date.
view News() {
  latest = viewing.events.last_where(event => event.year <= viewing.year)?.year
  news = viewing.events
    .filter(event => latest == event.year)
    .map(event => words.news(album.family, event.happening))

  <p id="news" class.muted={latest != viewing.year}>
    if latest is some(year) and year != viewing.year { "{year}: " }
    {news.join(" ")}
  </p>
}

view Life(id: PersonId, relative: Person) {
  start = percent_at(relative.first_year())
  end = min(percent_at((relative.last_year else viewing.span.last) + 1), 100.0)

  <div class="life" style.color={colors.of_person(id)}>
    <span class="stripe" style.left="{start}%" style.right="{100.0 - end}%"></span>
    for move in relative.moves() key move.from {
      <span class="move" style.left="{percent_at(move.from)}%"></span>
    }
  </div>
}

fn percent_at(year: Int) -> F64 {
  100.0 * F64(year - viewing.span.first) / F64(viewing.span.last - viewing.span.first)
}
