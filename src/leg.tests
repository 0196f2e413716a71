// A wrong ghost seldom changes a par, so these tests look at every sled that leaves a leg.
import ./block { Stash }
import ./comparing { race_for }
import ./courses { Layout, random_course, with_laps }
import ./guide { Guides }
import ./model { Route, State }
import ./rules { Velocity }
import ./sleds { Move, batches_of, moves_in }
import ./sweep { Batches }
import ./track { Point, Track }

fn move_between(from: State, to: State) -> Move {
  Move { at: Point { x: from.x, y: from.y }, velocity: Velocity { x: to.east, y: to.south } }
}

// Returns the plain solver's moves into a leg.
fn entries_into(race: Race, history: [List<(State, State)>], crossed: Size) -> Batches {
  if crossed == 0 { return race.first_moves() }
  var entries = List<Batch>()
  for i, moves in history {
    entering = moves.filter(((from, to)) => from.crossed < crossed and to.crossed == crossed)
    entries.append(
      batches_of(race.terrain, i + 1, entering.map(((from, to)) => move_between(from, to)))
    )
  }

  entries
}

// Returns the turn in which each move leaves the leg.
fn exit_turns(race: Race, leg: Leg) -> Map<Move, Int> {
  var turns = Map<Move, Int>()
  for exit in leg.exits {
    for move in moves_in(race.terrain, exit.batch) {
      expect not turns.has(move)
      turns[move] = exit.batch.turn
    }
  }

  turns
}

// Returns the turn in which a ghost makes a move.
fn ghost_turn(race: Race, ghosts: Ghosts, move: Move) -> Int {
  (group, bit) = race.terrain.groups.locate(move.velocity)
  (tile, cell) = race.terrain.grid.locate(move.at)
  var moves = Stash {}
  moves.add(tile, bit, cell)
  (first, last) = ghosts.turns() else panic("there are no ghosts")
  for turn in first..=last {
    if ghosts.make_any(race, Batch { turn, group, moves }) { return turn }
  }

  panic("no ghost makes the move")
}

test "every sled that leaves a leg is either followed, or has a ghost that's no later" (
  seed: u64,
  layout: Layout,
  margin: u8,
) {
  set_time_limit(120s)
  course = random_course(seed, layout)
  route = each(Route.all)
  race = race_for(route, course, Race(course))
  history = model.moves_by_turn(course, route)
  guides = Guides(race)
  var sweeper = Sweep.over_tiles(race.terrain, LegRecord {})
  for crossed in 0..course.checkpoints.size {
    (guide, entries) = (guides.of_leg(crossed), entries_into(race, history, crossed))
    plan = Plan { crossed, guide, entries, ghosts: Ghosts {}, margin: margin % 12 }
    leg = race_through(race, plan, edit sweeper)
    followed = exit_turns(race, leg)
    for i, moves in history {
      for (from, to) in moves {
        if from.crossed != crossed or to.crossed == crossed { continue }
        (move, turn) = (move_between(from, to), i + 1)
        if followed.get(move) == turn { continue }

        bound = leg.trace.bound else panic("a sled is missing from a leg that dropped none")
        expect ghost_turn(
          race,
          Ghosts { leg: crossed, goal: guides.goal_of_leg(crossed), bound },
          move,
        ) <= turn
      }
    }
  }
}

// Returns the plain solver's moves into the second leg, each in its ghost's turn. Other ghosts may
// be faster than a sled has room to get, and the guide needn't allow for them. One whose first move
// is over the next checkpoint is left out too, since it's a leg ahead at once.
fn sleds_as_early_as(race: Race, course: Track, route: Route, ghosts: Ghosts) -> Batches {
  var by_turn = Map<Int, List<Move>>(), entries = List<Batch>()
  for batch in entries_into(race, model.moves_by_turn(course, route), 1) {
    for move in moves_in(race.terrain, batch) {
      if rules.crossing(course.checkpoints[1], move.at, move.velocity) is not none { continue }
      by_turn.get_or_insert(ghost_turn(race, ghosts, move), []).push(move)
    }
  }

  for turn, moves in by_turn { entries.append(batches_of(race.terrain, turn, moves)) }
  sweep.sort(edit entries)
  entries
}

test "ghosts do all that their sleds could, or else are handed on as ghosts again" (
  seed: u64,
  layout: Layout,
  narrow: u8,
) {
  set_time_limit(120s)
  sketch = random_course(seed, layout)

  // It needs two legs.
  course = with_laps(sketch, if sketch.checkpoints.size == 1 { 2 } else { 1 })
  route = each(Route.all)
  race = race_for(route, course, Race(course))
  guides = Guides(race)
  var sweeper = Sweep.over_tiles(race.terrain, LegRecord {})
  ghosts = Ghosts { goal: guides.goal_of_leg(0), bound: 20 }
  entries = sleds_as_early_as(race, course, route, ghosts)
  plan = Plan { crossed: 1, guide: guides.of_leg(1), entries, ghosts: Ghosts {}, margin: 10_000 }
  of_sleds = exit_turns(race, race_through(race, plan, edit sweeper))
  for margin in [Int(narrow % 12), 10_000] {
    haunted = race_through(race, Plan { ..plan, entries: [], ghosts, margin }, edit sweeper)
    of_ghosts = exit_turns(race, haunted)
    for move, turn in of_sleds {
      if of_ghosts.get(move) is some(sooner) and sooner <= turn { continue }

      bound = haunted.trace.bound else panic("a ghost is missing from a leg that dropped none")
      expect ghost_turn(race, Ghosts { leg: 1, goal: guides.goal_of_leg(1), bound }, move) <= turn
    }
  }
}
