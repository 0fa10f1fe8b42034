// A card for each pot, which says where it is, what meeting there costs and who pulls on it.
import ../colors
import ../rules/gathering { Gathering }
import ../rules/median
import ../rules/pots { Pot }
import ../state/album
import ../state/viewing
import ../words

pub view PotCards(gathering: Gathering) {
  <section class="pots" aria-label="The three pots">
    for pot in Pot.all { <PotCard pot={pot} gathering={gathering}/> }
    <p class="muted" id="who-pulls">
      {words.who_pulls(viewing.followed)}
      if viewing.followed == :gold and median.tied_stretch(gathering.crowd) is not none {
        " It’s a tie, so anywhere on the shaded stretch is as good."
      }
    </p>
  </section>
}

view PotCard(pot: Pot, gathering: Gathering) {
  place = gathering.place_of(pot)
  total = gathering.crowd.total_travel(place)
  longest = gathering.crowd.longest_trip(place)

  <button
    class="plain pot pot-{pot.name}"
    aria-pressed={viewing.followed == pot}
    on.click={viewing.follow(pot)}
  >
    <svg viewBox="-20 -35 40 38" aria-hidden="true" fill={colors.of_pot(pot)}>
      <path d="M-14-25a6 6 0 0 1 8-5a6.5 6.5 0 0 1 12 0a6 6 0 0 1 8 5"/>
      <ellipse cy="-12" rx="18" ry="13"/>
      <path d="M-16-21l-1-4h34l-1 4z"/>
    </svg>
    <span class="aim"><strong>{words.title(pot)}</strong>" {words.aim(pot)}"</span>
    <span class="total"><b>{words.km(total)}</b>" in all"</span>
    <span class="where">{words.whereabouts(album.family, place)}</span>
    <span class="longest"><b>{words.km(longest)}</b>" at most"</span>
    <Pulls pot={pot} gathering={gathering}/>
  </button>
}

// Each person has a share of the bar that's as large as their pull.
view Pulls(pot: Pot, gathering: Gathering) {
  pullers = gathering.guests.filter(guest => gathering.pull_of(pot, guest) > 0.0)
  names = pullers.map(guest => album.family.people[guest.person].name)

  <span class="pulls" role="img" aria-label="Pulled by {words.listed(names)}">
    for guest in pullers {
      <span
        style.flex-grow={100.0 * gathering.pull_of(pot, guest)}
        style.background-color={colors.of_person(guest.person)}
      ></span>
    }
  </span>
}
