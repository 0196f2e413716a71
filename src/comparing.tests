// Helps tests compare the program with the plain solver in model.tests.
import ./model { Route, State }
import ./race { Race }
import ./rules { Sled }
import ./shortcuts { Shortcut }
import ./track { Point, Track }

// Returns the race for one of the plain solver's routes. A race that has fences borrows the ground
// of the one without, so the caller has to make `drawn`.
pub fn race_for(route: Route, course: Track, drawn: Race) -> Race {
  match route {
    :anywhere => drawn
    :on_course => drawn.on_course(course)
  }
}

// A racing line has to begin at the first start that has a perfect lap, and steer as little as it
// can.
pub fn check_line(line: [Sled], expected: model.Answer) {
  expect expected.par == line.size - 1
  states = line.map(sled => State {
    x: sled.at.x,
    y: sled.at.y,
    east: sled.velocity.x,
    south: sled.velocity.y,
    crossed: sled.crossed,
  })

  reached = Set.of(expected.perfect_moves.map(move => move.1))
  starts = expected.perfect_moves.map(move => move.0).filter(state => not reached.has(state))
  expect starts.sorted_by(start => (start.y, start.x))[0] == states[0]
  for turn in 1..states.size {
    taken = (states[turn - 1], states[turn])
    choices = expected.perfect_moves.filter(move => move.0 == taken.0)
    expect choices.has(taken) and choices.map(change_in).min() == change_in(taken)
  }
}

fn change_in(move: (State, State)) -> Int {
  (from, to) = move
  (to.east - from.east).abs() + (to.south - from.south).abs()
}

// A slow model of shortcuts.find. Each cell starts out named after itself, and keeps taking any
// earlier name from a cell beside it.
pub fn plain_shortcuts(cells: [(Int, Int)]) -> List<Shortcut> {
  var names = Map.of(cells, ((x, y)) => ((x, y), (y, x))), has_changed = true
  while has_changed {
    has_changed = false
    for (x, y) in cells {
      for beside in [(x - 1, y), (x + 1, y), (x, y - 1), (x, y + 1)] {
        if names.get(beside) is some(name) and name < names[(x, y)] {
          names[(x, y)] = name
          has_changed = true
        }
      }
    }
  }

  Set.of(names.values()).keys().sorted().map(((y, x)) => {
    shortcut_of(cells.filter(cell => names[cell] == (y, x)).sorted_by(cell => (cell.1, cell.0)))
  })
}

// The cells have to be in reading order.
pub fn shortcut_of(cells: [(Int, Int)]) -> Shortcut {
  points = cells.map(((x, y)) => Point { x, y })
  Shortcut { first: points[0], cells: points }
}

// Puts its cells in reading order, so that it can be compared.
pub fn tidied(shortcut: Shortcut) -> Shortcut {
  Shortcut { ..shortcut, cells: shortcut.cells.sorted_by(at => (at.y, at.x)) }
}
