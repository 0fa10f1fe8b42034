// A person as they are being typed in, which may be half filled or contradict itself.
import ../rules/person { Arrival, HomeId, LifeError, Person, Stay, Year }
import ../words

// Its number tells a row from the others as they come and go.
pub data DraftMove { key number: Int, year: Year?, home: HomeId }

pub data Draft {
  name: Text = "",
  arrival: Arrival = :born,
  first_year: Year?,
  first_home: HomeId,
  moves: List<DraftMove> = [],
  last_year: Year? = none,
}

pub data Unfinished { advice: Text }

pub fn of_person(relative: Person) -> Draft {
  Draft {
    name: relative.name,
    arrival: relative.arrival,
    first_year: relative.first_year(),
    first_home: relative.stays[0].home,
    moves: relative.stays[1..].map(stay => DraftMove {
      number: stay.from,
      year: stay.from,
      home: stay.home,
    }),
    last_year: relative.last_year,
  }
}

// The new move is offered the given year if that's after all the others, and a different home.
pub fn Draft.add_move(edit self, year: Year, homes: [HomeId]) {
  latest = @moves.filter_map(move => move.year).max() else (@first_year else year)
  current = @moves.last()?.home else @first_home
  @moves.push(DraftMove {
    number: 1 + (@moves.map(move => move.number).max() else 0),
    year: if year > latest { year } else { none },
    home: homes.first_where(home => home != current) else current,
  })
}

spec fn DraftMove.says(self, stay: Stay) -> Bool { @year == stay.from and @home == stay.home }

pub fn Draft.finish(self) -> Person {
  // The person has the life that was typed in, with no move left out and none made up.
  claim if succeeds {
    @first_year == result.stays[0].from
      and @first_home == result.stays[0].home
      and @last_year == result.last_year
      and @arrival == result.arrival
      and (every move in @moves {
        any stay in result.stays { move.says(stay) }
      })
      and every stay in result.stays {
        stay == result.stays[0] or any move in @moves { move.says(stay) }
      }
  }

  name = words.tidy_name(@name) else fail Unfinished { advice: "Give them a name." }
  from = @first_year else fail Unfinished { advice: "Say which year they arrive in." }
  moves = @moves.map(move => Stay {
    from: move.year else fail Unfinished { advice: "Give each move a year, or remove it." },
    home: move.home,
  })

  first = Stay { from, home: @first_home }
  Person(name, first, moves: moves, last_year: @last_year, arrival: @arrival) catch mistake {
    fail Unfinished { advice: explain(mistake, from) }
  }
}

fn explain(mistake: LifeError, first_year: Year) -> Text {
  match mistake {
    :move_before_arrival => "Each move has to come after {first_year}."
    :two_moves_in(year) => "There are two moves in {year}, and a person has one home in a year."
    :after_last_year(year) => "Their last year can’t be before {year}."
  }
}
