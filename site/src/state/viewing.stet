// How the family is being looked at, and what follows from that.
import locale
import ../rules/book
import ../rules/cars { fleet_for }
import ../rules/family { PersonId }
import ../rules/gathering { gather, guests_in }
import ../rules/outing { outing_in }
import ../rules/person { Name, Year, earliest_year, latest_year }
import ../rules/pots { Pot }
import ../rules/story
import ./album

const quiet_year_time = 200ms
const eventful_year_time = 1200ms

pub var this_year: Year = Year.of(locale.local_date(Clock.now())?.year else 0) else latest_year
var chosen_year: Year = @this_year
pub var is_playing = false

// The pot whose arcs and trail are shown.
pub var followed = Pot.gold

// Lifting someone only asks "what if?", so it's no part of the family. It has their name too, since
// the id is someone else's in another family, or once they have been removed.
var aloft: (PersonId, Name)? = none

pub live lifted: PersonId? = match @aloft {
  some((id, name)) if album.family.people.get(id)?.name == name => id
  else => none
}

pub live events = story.events(album.family)
pub live span = story.span(@events, @this_year)
pub live year: Year = @chosen_year.clamp(@span.first, @span.last)
pub live previous_event = @events.last_where(event => event.year < @year)?.year
pub live next_event = @events.first_where(event => event.year > @year)?.year
pub live eras = story.eras(album.family, @lifted)
pub live gathering = gather(guests_in(album.family, @year, @lifted))
pub live whole_gathering = gather(guests_in(album.family, @year, none))
pub live outing = outing_in(album.family, @year, @gathering)
pub live fleet = @outing.map(found => fleet_for(album.family, found))

// Lifting someone changes none of these.
pub live reunion = album.family.reunions.get(@year)
pub live visits = book.visits_in(album.family, @year)
pub live accounts = book.accounts(album.family, @year)

// The timeline reaches next year, but the story ends with the present or the last event.
live last_played: Year = max(@this_year, @events.last()?.year else @this_year)

pub fn go_to(wanted: Int) {
  @is_playing = false
  @chosen_year = wanted.clamp(earliest_year, latest_year)
}

pub fn pause() { @is_playing = false }

pub fn toggle_playing() {
  if not @is_playing and @year >= @last_played { @chosen_year = @span.first }
  @is_playing = not @is_playing
}

// It lingers on a year with news, to give time to read it and to watch the pots move.
task play {
  run while @is_playing

  while @year < @last_played {
    has_news = @events.any(event => event.year == @year)
    await sleep(if has_news { eventful_year_time } else { quiet_year_time })
    @chosen_year = min(@year + 1, @last_played)
  }

  @is_playing = false
}

pub fn follow(pot: Pot) { @followed = pot }

pub fn toggle_lifted(id: PersonId) {
  if @lifted == id { put_back() } else { lift(id) }
}

pub fn lift(id: PersonId) {
  @aloft = album.family.people.get(id).map(relative => (id, relative.name))
}

pub fn put_back() { @aloft = none }

// Someone who comes back by Undo mustn't start out lifted.
task forget_removed_person {
  run while @aloft is not none and @lifted is none

  put_back()
}
