import ../families { family_of, oak_elm_and_fir, with_reunions }
import ./family { Home, Reunion }
import ./model { Model }
import ./person { Person, Stay }
import ./sample { sample_family }
import ./spot { at_km }

fn balances(family: Family, through: Year) -> List<Kilometers> {
  family.people.keys().map(id => accounts(family, through)[id].whole_km())
}

test "a balance counts the reunions through its year, and none that's later" {
  family = oak_elm_and_fir([(2026, "Fir"), (2024, "Oak"), (2025, "Oak")])
  expect balances(family, 2023) == [0, 0, 0, 0, 0]
  expect balances(family, 2024) == [-160, -160, -160, 140, 340]
  expect balances(family, 2026) == [-200, -200, -200, 300, 300]
}

test "a reunion that nobody came to counts for nothing" {
  var family = oak_elm_and_fir([(1980, "Oak")])
  family.record_reunion(2020, Reunion { home: 0, stayed_away: Set.of(family.people.keys()) })
  expect visits_in(family, 1980).is_empty() and visits_in(family, 2020).is_empty()
  expect accounts(family, 2027).all(account => account == Account {})
}

test "in the sample, Otto stayed away in 2022, and Nell's balance outlasts her" {
  family = sample_family()
  expect family.reunions.keys().map(year => visits_in(family, year).size) == [9, 8, 8]
  expect not visits_in(family, 2022).any(visit => family.people[visit.person].name == "Otto")
  expect balances(family, 2027)[..2] == [-293, 0]
}

test "halves are shown away from zero, and only the sum is rounded" {
  pair = family_of([("West", 0, 0, "Al"), ("East", 5, 0, "Bo")])
  expect balances(with_reunions(pair, [(2020, "West")]), 2027) == [-3, 3]
  expect balances(with_reunions(pair, [(2020, "West"), (2021, "West")]), 2027) == [-5, 5]
}

// Bo's one trip along a diagonal is as long as all of Al's, so only a last kilometer tells.
test "a half is still a half when it's left over from trips that aren't whole" {
  (times, last_host) = (each(2..=9), each("West", "East"))
  var family = family_of([("West", 0, 0, ""), ("East", 1, 0, ""), ("Near", 7, 7, "")])
  far = family.add_home(Home { name: "Far", spot: at_km(7 * times, 7 * times) })
  al_moves = [Stay { from: 2001, home: 2 }, Stay { from: 2020, home: 0 }]
  bo_moves = [Stay { from: 2001, home: 0 }, Stay { from: 2020, home: 1 }]
  _ = family.add_person(Person("Al", Stay { from: 2000, home: 0 }, moves: al_moves))
  _ = family.add_person(Person("Bo", Stay { from: 2000, home: far }, moves: bo_moves))
  for year in 2000..=2000 + times { family.record_reunion(year, Reunion { home: 0 }) }
  expect balances(with_reunions(family, [(2020, last_host)]), 2027)
    == if last_host == "West" { [-1, 1] } else { [1, -1] }
}

test "shares are exact for every headcount, over every year and the longest trip" {
  var family = family_of([("Here", 0, 0, ""), ("There", 1000, 600, "")])
  for number in 0..max_people {
    _ = family.add_person(Person("No {number}", Stay { from: 1850 + number, home: min(number, 1) }))
  }

  for year in 1850..=2100 { family.record_reunion(year, Reunion { home: 0 }) }
  for through in [1851, 1856, 1868, 1872, 2100] {
    expect accounts(family, through).sum(account => account.balance) == 0
  }

  expect accounts(family, 2100)[1].traveled == 250 * 1_166_190_378_969_060
}

test "who came and the balances are a plain model's, in any family and year" (seed: u32) {
  plain = Model(seed)
  family = plain.family()
  for year in model.first_year - 2..=model.last_year {
    came = plain.party_in(year).map(party => plain.who_came(party)) else []
    expect visits_in(family, year).map(visit => Int(visit.person))
      == came.map(guest => guest.person)
    for id, account in accounts(family, year) {
      (traveled, balance) = plain.account(id, year)
      expect (F64(account.traveled) / 1e12).is_near(traveled, 1e-9)
      expect (F64(account.balance) / F64(parts_per_nanometer) / 1e12).is_near(balance, 1e-9)
      expect Int(account.whole_km()) == model.rounded(balance)
    }
  }
}
