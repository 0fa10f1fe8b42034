// Whose turn it is to stay home.
import ./family { PersonId, Resident, max_people }
import ./gathering { Gathering }
import ./hosts { Venue, is_best_of }
import ./length { Kilometers }

// It's for everyone at the venue who has the highest balance.
pub data Turn { venue: Venue, people: List<PersonId> }

spec fn leads(guest: Resident, guests: [Resident], balances: [Kilometers]) -> Bool {
  balances.size == max_people
    and balances[guest.person] > 0
    and every other in guests { balances[other.person] <= balances[guest.person] }
}

// The balances are as they are shown, each at its person's id.
pub fn whose_turn(gathering: Gathering, balances: [Kilometers]) -> Turn? {
  require balances.size == max_people
  spec guests = gathering.guests
  claim (result is none) == every guest in guests { balances[guest.person] <= 0 }

  // It's never for someone who isn't there, or who is owed less than another guest.
  claim if result is some(turn) {
    not turn.people.is_empty() and every id: PersonId {
      turn.people.has(id) == any guest in guests {
        guest.person == id and guest.spot == turn.venue.spot and leads(guest, guests, balances)
      }
    }
  }

  claim if result is some(turn) {
    is_best_of(
      turn.venue,
      gathering.crowd,
      guests.filter(guest => leads(guest, guests, balances)).map(guest => guest.spot),
    )
  }

  highest = try gathering.guests.map(guest => balances[guest.person]).max()
  if highest <= 0 { return none }
  leaders = gathering.guests.filter(guest => balances[guest.person] == highest)
  venue = hosts.best_of(gathering.crowd, leaders.map(guest => guest.spot))
  Turn {
    venue,
    people: leaders.filter(guest => guest.spot == venue.spot).map(guest => guest.person),
  }
}
