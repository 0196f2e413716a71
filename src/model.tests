// A plain solver, written from the rules in README.md. It follows one sled at a time, keeps every
// state, and watches each move in small ticks. It uses none of the program's rules or geometry.
import ./track { Ground, Track }

pub data State { x: Int, y: Int, east: Int, south: Int, crossed: Int }

// Where a sled may go before it finishes.
pub type Route = anywhere | on_course

// The par is none if there's no lap. `touched_in_lap` has the used cells that some perfect lap
// touches at or before its finish.
pub data Answer {
  par: Int?,
  most_crossed: Int,
  stops: Set<(Int, Int)> = Set(),
  used: Set<(Int, Int)> = Set(),
  touched_in_lap: Set<(Int, Int)> = Set(),
  perfect_moves: List<(State, State)> = [],
}

fn speeds_after(ground: Ground, speed: Int) -> List<Int> {
  match (ground, speed) {
    (:wall, _) => panic("a sled is in a wall")
    (:ice, _) => [speed]
    (:packed_snow, _) | (:deep_snow, 0) => [speed - 1, speed, speed + 1]
    (:deep_snow, 1) => [0, 1]
    (:deep_snow, -1) => [0, -1]
    (:deep_snow, _) => if speed > 0 { [speed - 1, speed - 2] } else { [speed + 1, speed + 2] }
  }
}

// With this many ticks, a sled meets each cell's edge and center lines exactly on one.
fn ticks_in(east: Int, south: Int) -> Int { 2 * max(east.abs(), 1) * max(south.abs(), 1) }

// Returns the cells that a move from (0, 0) is in, or on the edge of, at any tick.
pub fn cells_under(east: Int, south: Int) -> List<(Int, Int)> {
  cells_until(east, south, ticks_in(east, south))
}

fn cells_until(east: Int, south: Int, last_tick: Int) -> List<(Int, Int)> {
  ticks = ticks_in(east, south)
  var cells = List<(Int, Int)>()
  for tick in 0..=last_tick {
    for a in [ticks / 2 - 1, ticks / 2] {
      for b in [ticks / 2 - 1, ticks / 2] {
        cells.push_unique(((east * tick + a).floor_div(ticks), (south * tick + b).floor_div(ticks)))
      }
    }
  }

  cells
}

// Returns the count of checkpoints after a move, and the tick when it finishes the lap, if it does.
fn watch(track: Track, from: State, east: Int, south: Int) -> (Int, Int?) {
  ticks = ticks_in(east, south)
  var crossed = from.crossed
  for tick in 1..=ticks {
    next = track.checkpoints[crossed]
    (x, y) = (from.x * ticks + east * tick, from.y * ticks + south * tick)
    is_on_column = x == next.first.x * ticks
      and next.first.y * ticks - ticks / 2 <= y <= next.last.y * ticks + ticks / 2
    is_on_row = y == next.first.y * ticks
      and next.first.x * ticks - ticks / 2 <= x <= next.last.x * ticks + ticks / 2
    counts = match next.direction {
      :north => is_on_row and south < 0
      :east => is_on_column and east > 0
      :south => is_on_row and south > 0
      :west => is_on_column and east < 0
    }

    if counts { crossed += 1 }
    if crossed == track.checkpoints.size { return (crossed, tick) }
  }

  (crossed, none)
}

// Each velocity's `cells_under`, once it has been needed.
pub type Paths = Map<(Int, Int), List<(Int, Int)>>

// Returns the state after a move at that velocity, or none if something is in the way.
pub fn slide(
  track: Track,
  route: Route,
  edit paths: Paths,
  from: State,
  east: Int,
  south: Int,
) -> State? {
  path = paths.get_or_insert_by((east, south), () => cells_under(east, south))
  if path.any(((x, y)) => track.cell(from.x + x, from.y + y).ground is :wall) { return none }

  (crossed, finish) = watch(track, from, east, south)
  if route is :on_course {
    in_lap = if finish is some(tick) { cells_until(east, south, tick) } else { path }
    if in_lap.any(((x, y)) => track.cell(from.x + x, from.y + y).is_off_course) { return none }
  }

  State { x: from.x + east, y: from.y + south, east, south, crossed }
}

fn next_states(track: Track, route: Route, edit paths: Paths, from: State) -> List<State> {
  ground = track.cell(from.x, from.y).ground
  var states = List<State>()
  for east in speeds_after(ground, from.east) {
    for south in speeds_after(ground, from.south) {
      if slide(track, route, edit paths, from, east, south) is some(to) { states.push(to) }
    }
  }

  states
}

// Returns each turn's moves into states that are new, until a sled finishes or there are none.
pub fn moves_by_turn(track: Track, route: Route = :anywhere) -> List<List<(State, State)>> {
  var paths: Paths = Map(), history = List<List<(State, State)>>()
  var layer = track.starts.map(at => State { x: at.x, y: at.y, east: 0, south: 0, crossed: 0 })
  var seen = Set.of(layer)
  while not layer.is_empty() and layer.all(state => state.crossed < track.checkpoints.size) {
    var moves = List<(State, State)>()
    for from in layer {
      for to in next_states(track, route, edit paths, from) {
        if not seen.has(to) { moves.push((from, to)) }
      }
    }

    layer = Set.of(moves.map(move => move.1)).keys()
    seen.extend(layer)
    history.push(moves)
  }

  history
}

// Solves the track with just those cells closed. A closed cell stops a sled as one off the course
// does in the race on the course, so it's drawn again with only those off the course.
pub fn solve_closing(track: Track, closed: Set<(Int, Int)>) -> Answer {
  symbols = List.filled_by(track.symbols.size, i => {
    kind = ",-:".find(track.symbols[i]) else return track.symbols[i]
    if closed.has((i % track.width, i / track.width)) { ",-:"[kind] } else { ".~*"[kind] }
  })

  solve(Track { ..track, symbols }, :on_course)
}

// Returns the cells that are off the course.
pub fn cells_off_course(track: Track) -> Set<(Int, Int)> {
  var cells = Set<(Int, Int)>()
  for i, symbol in track.symbols {
    if ",-:".has(symbol) { cells.add((i % track.width, i / track.width)) }
  }

  cells
}

pub fn solve(track: Track, route: Route = :anywhere) -> Answer {
  (finish, history) = (track.checkpoints.size, moves_by_turn(track, route))
  most_crossed = history.filter_map(moves => moves.map(move => move.1.crossed).max()).max() else 0
  if most_crossed < finish { return Answer { par: none, most_crossed } }

  layer = history[history.size - 1].map(move => move.1)
  var perfect = Set.of(layer.filter(state => state.crossed == finish)), used = Set<(Int, Int)>()
  var perfect_moves = List<(State, State)>(), touched_in_lap = Set<(Int, Int)>()
  for moves in reverse history {
    for (from, to) in moves {
      if not perfect.has(to) { continue }
      perfect.add(from)
      perfect_moves.push((from, to))
      for (x, y) in cells_under(to.east, to.south) { used.add((from.x + x, from.y + y)) }
      last_tick = watch(track, from, to.east, to.south).1 else ticks_in(to.east, to.south)
      for (x, y) in cells_until(to.east, to.south, last_tick) {
        touched_in_lap.add((from.x + x, from.y + y))
      }
    }
  }

  stops = Set.of(perfect.map(state => (state.x, state.y)))
  Answer { par: history.size, most_crossed, stops, used, touched_in_lap, perfect_moves }
}

// Returns the cells that are closed by racing until no fastest lap leaves the course, or no lap is
// left.
pub fn shortcut_cells(track: Track) -> Set<(Int, Int)> {
  var closed = Set<(Int, Int)>()
  loop {
    touched = solve_closing(track, closed).touched_in_lap.intersection(cells_off_course(track))
    if touched.is_empty() { return closed }
    closed.add_all(touched)
  }
}
