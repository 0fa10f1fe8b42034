import random
import ../families { family_of, oak_elm_and_fir }
import ./family { Family }
import ./gathering { gather, guests_in }
import ./model { Model }

fn turn_for(family: Family, balances: [Int], lifted: PersonId? = none) -> List<Int> {
  all = List.filled_by(max_people, id => Kilometers(balances.get(id) else 0))
  meeting = gather(guests_in(family, 2019, lifted)) else return []
  whose_turn(meeting, all)?.people.map(id => Int(id)) else []
}

test "the highest balance has the turn, unless it isn't above 0 or its person is lifted" {
  family = oak_elm_and_fir()
  expect turn_for(family, [-2, -2, -2, 2, 4]) == [4]
  expect turn_for(family, [-2, -2, -2, 2, 4], lifted: 4) == [3]
  expect turn_for(family, [-2, -2, 0, 0, 4], lifted: 4) == []
}

test "a tie goes to the better host, and is for all there who have that balance" {
  expect turn_for(oak_elm_and_fir(), [0, 0, 0, 5, 5]) == [3]
  expect turn_for(oak_elm_and_fir(), [5, 4, 5, 5, 5]) == [0, 2]
}

// On a straight road, the ends need the same total if the others are spread evenly about the
// middle.
test "rounding never settles a tie between two homes that wouldn't host" {
  for step in 1..=40 {
    stops = [(0, "Al"), (1, "Bo"), (6, "Cy"), (8, "Di"), (10, "Ed")]
    road = family_of(stops.map(((at, who)) => (who, at * step, at * step, who)))
    expect turn_for(road, [7, 0, 0, 0, 7]) == [0]
  }
}

test "the turn is a plain model's, in any family, with balances that often tie" (seed: u32) {
  plain = Model(seed)
  var rng = random.new(seed)
  for lifted in plain.lifts() {
    balances = plain.lives.map(_ => rng.below(4) - 1)
    expect turn_for(plain.family(), balances, lifted: lifted)
      == model.turn_among(plain.guests(2019, lifted), balances).map(guest => guest.person)
  }
}
