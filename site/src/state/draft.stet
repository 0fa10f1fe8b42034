// A person as they are being typed in, which may be half filled or contradict itself.
import ../rules/person { Arrival, HomeId, LifeError, Person, Stay, Year }
import ../words
import ./typed { Problem, Typed }

// Its number tells a row from the others as they come and go.
pub data DraftMove { key number: Int, year: Typed, home: HomeId }

pub data Draft {
  name: Text = "",
  arrival: Arrival = :born,
  first_year: Typed,
  first_home: HomeId,
  moves: List<DraftMove> = [],
  last_year: Typed,
}

pub fn Draft.new(first: Stay, last_year: Year? = none) -> Draft {
  Draft {
    first_year: typed.of_number("first-year", first.from),
    first_home: first.home,
    last_year: typed.of_number("last-year", last_year),
  }
}

fn DraftMove.new(number: Int, year: Year?, home: HomeId) -> DraftMove {
  DraftMove { number, year: typed.of_number("move-{number}", year), home }
}

pub fn of_person(relative: Person) -> Draft {
  Draft {
    ..Draft(relative.stays[0], last_year: relative.last_year),
    name: relative.name,
    arrival: relative.arrival,
    moves: relative.moves().map(move => DraftMove(move.from, move.from, move.home)),
  }
}

// The new move is offered the given year if that's after all the others, and a different home.
pub fn Draft.add_move(edit self, year: Year, homes: [HomeId]) {
  latest = @moves.filter_map(move => move.year.year_so_far()).max()
    else (@first_year.year_so_far() else year)
  current = @moves.last()?.home else @first_home
  @moves.push(
    DraftMove(
      1 + (@moves.map(move => move.number).max() else 0),
      if year > latest { year } else { none },
      homes.first_where(home => home != current) else current,
    )
  )
}

spec fn DraftMove.says(self, stay: Stay) -> Bool {
  @year.number() == stay.from and @home == stay.home
}

pub fn Draft.finish(self) -> Person {
  // The person has the life that was typed in, with no move left out and none made up.
  claim if succeeds {
    @first_year.number() == result.stays[0].from
      and @first_home == result.stays[0].home
      and (@last_year.is_blank() or @last_year.number() == result.last_year)
      and @arrival == result.arrival
      and (every move in @moves {
        any stay in result.stays { move.says(stay) }
      })
      and every stay in result.stays {
        stay == result.stays[0] or any move in @moves { move.says(stay) }
      }
  }

  // Nobody is saved as still here unless their last year was left blank.
  claim if succeeds { (result.last_year is none) == @last_year.is_blank() }

  // A slip is told of before anything that's blank.
  first_year = @first_year.year()
  for move in @moves { _ = move.year.year() }
  last_year = @last_year.year()

  name = words.tidy_name(@name) else fail Problem { advice: "Give them a name." }
  from = first_year else fail Problem { advice: "Say which year they arrive in." }
  moves = @moves.map(move => Stay {
    from: move.year.year_so_far()
      else fail Problem { advice: "Give each move a year, or remove it." },
    home: move.home,
  })

  first = Stay { from, home: @first_home }
  Person(name, first, moves: moves, last_year: last_year, arrival: @arrival) catch mistake {
    fail Problem { advice: explain(mistake, from) }
  }
}

fn explain(mistake: LifeError, first_year: Year) -> Text {
  match mistake {
    :move_before_arrival => "Each move has to come after {first_year}."
    :two_moves_in(year) => "There are two moves in {year}, and a person has one home in a year."
    :after_last_year(year) => "Their last year can’t be before {year}."
  }
}
