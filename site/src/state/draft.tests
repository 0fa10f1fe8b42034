import ../rules/sample { sample_family }

test "a draft that isn't touched gives back the same person" {
  for _, relative in sample_family().people { expect of_person(relative).finish() == relative }
}

test "a new move is only offered a year that can be right" {
  var draft = Draft { first_year: 1990, first_home: 0 }
  draft.add_move(2000, [0, 1])
  draft.add_move(2000, [0, 1])
  expect draft.moves
    == [DraftMove { number: 1, year: 2000, home: 1 }, DraftMove { number: 2, year: none, home: 0 }]
}
