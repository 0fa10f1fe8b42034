import ../rules/sample { sample_family }

test "a draft that isn't touched gives back the same person" {
  for _, relative in sample_family().people { expect of_person(relative).finish() == relative }
}

test "a new move is only offered a year that can be right" {
  var draft = Draft(Stay { from: 1990, home: 0 })
  draft.add_move(2000, [0, 1])
  draft.add_move(2000, [0, 1])
  expect draft.moves == [DraftMove(1, 2000, 1), DraftMove(2, none, 0)]
}

// It picks one of six years, so that two rows often have the same one.
type Tick = Int where 0 <= it <= 5

// Rows may be blank, out of order or in the same year, and the last year may come too early.
test "a draft is accepted just when it's whole and its years agree" (
  first: Tick,
  rows: List<(Tick?, HomeId)>,
  last: Tick?,
) {
  year_of = [1850, 1851, 1990, 1991, 2099, 2100]
  var draft = Draft(Stay { from: year_of[first], home: 0 }, last_year: last.map(at => year_of[at]))
  draft.name = " Gus "
  for number, (tick, home) in rows {
    draft.moves.push(DraftMove(number, tick.map(at => year_of[at]), home))
  }

  ticks = rows.filter_map(row => row.0) + [first]
  is_possible =
    Set.of(ticks).size == rows.size + 1 and ticks.all(tick => first <= tick <= (last else 5))
  if not is_possible {
    expect draft.finish() fails Problem { .. }
    return
  }

  relative = draft.finish()
  expect relative.name == "Gus" and relative.stays.size == rows.size + 1
  expect of_person(relative).finish() == relative
}
