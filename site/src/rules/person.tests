fn stay(from: Year, home: HomeId) -> Stay { Stay { from, home } }

fn rosa() -> Person {
  Person("Rosa", stay(1950, 0), moves: [stay(1990, 2), stay(1970, 1)], last_year: 2010)
}

test "a move counts from its year, and the last year counts too" {
  years: List<Year> = [1949, 1950, 1969, 1970, 1989, 1990, 2010, 2011]
  person = rosa()
  expect years.map(year => person.home_in(year) else -1) == [-1, 0, 0, 1, 1, 2, 2, -1]
}

test "a life that contradicts itself is refused" {
  birth = stay(1950, 0)
  expect Person("A", birth, moves: [stay(1950, 1)]) fails LifeError.move_before_arrival
  expect Person("A", birth, moves: [stay(1960, 1), stay(1960, 2)]) fails LifeError.two_moves_in(
    1960
  )
  expect Person("A", birth, last_year: 1949) fails LifeError.after_last_year(1950)
  expect Person(
    "A",
    birth,
    moves: [stay(1961, 1)],
    last_year: 1960,
  ) fails LifeError.after_last_year(1961)
}

test "a second move in one year replaces the first" {
  var person = rosa()
  person.begin_stay(stay(1970, 5))
  person.begin_stay(stay(1980, 6))
  expect person.stays == [stay(1950, 0), stay(1970, 5), stay(1980, 6), stay(1990, 2)]
}

test "a saved person who lives in two homes at once can't be read" {
  text = json.encode(rosa())
  expect json.try_decode<Person>(text) == rosa()
  expect json.try_decode<Person>(text.replace("1990", "1970")) is none
}
