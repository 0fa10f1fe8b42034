// How the family is being looked at, and what follows from that.
import locale
import ../rules/gathering { gather, guests_in }
import ../rules/person { Year, earliest_year, latest_year }
import ../rules/pots { Pot }
import ../rules/story
import ./album

pub var this_year: Year = Year.of(locale.local_date(Clock.now())?.year else 0) else latest_year
var chosen_year: Year = @this_year

// The pot whose arcs and trail are shown.
pub var followed = Pot.gold

pub live events = story.events(album.family)
pub live span = story.span(@events, @this_year)
pub live year: Year = @chosen_year.clamp(@span.first, @span.last)
pub live eras = story.eras(album.family, none)
pub live reunion = gather(guests_in(album.family, @year, none))

pub fn go_to(wanted: Int) { @chosen_year = wanted.clamp(earliest_year, latest_year) }

pub fn follow(pot: Pot) { @followed = pot }
