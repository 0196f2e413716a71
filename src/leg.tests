// A wrong ghost seldom changes a par, so these tests look at every sled that leaves a leg.
import ./block { Stash }
import ./courses { Layout, random_course }
import ./guide { Guides }
import ./model { State }
import ./rules { Velocity }
import ./sleds { Move, batches_of, moves_in }
import ./sweep { Batches }
import ./track { Point }

fn move_between(from: State, to: State) -> Move {
  Move { at: Point { x: from.x, y: from.y }, velocity: Velocity { x: to.east, y: to.south } }
}

// Returns the plain solver's moves into a leg.
fn entries_into(race: Race, history: [List<(State, State)>], crossed: Size) -> Batches {
  if crossed == 0 { return race.first_moves() }
  var entries = List<Batch>()
  for i, moves in history {
    entering = moves.filter(((from, to)) => from.crossed < crossed and to.crossed == crossed)
    entries.append(
      batches_of(race.terrain, i + 1, entering.map(((from, to)) => move_between(from, to)))
    )
  }

  entries
}

// Returns the turn in which each move leaves the leg.
fn exit_turns(race: Race, leg: Leg) -> Map<Move, Int> {
  var turns = Map<Move, Int>()
  for exit in leg.exits {
    for move in moves_in(race.terrain, exit.batch) {
      expect not turns.has(move)
      turns[move] = exit.batch.turn
    }
  }

  turns
}

fn has_ghost_by(race: Race, ghosts: Ghosts, move: Move, last_turn: Int) -> Bool {
  ((group, bit), (tile, cell)) =
    (race.terrain.groups.locate(move.velocity), race.terrain.grid.locate(move.at))
  var moves = Stash {}
  moves.add(tile, bit, cell)
  (first, last) = ghosts.turns() else return false
  for turn in first..=min(last, last_turn) {
    if ghosts.make_any(race.terrain.grid, Batch { turn, group, moves }) { return true }
  }

  false
}

test "every sled that leaves a leg is either followed, or has a ghost that's no later" (
  seed: u64,
  layout: Layout,
  margin: u8,
) {
  set_time_limit(120s)
  course = random_course(seed, layout)
  (race, history) = (Race(course), model.moves_by_turn(course))
  guides = Guides(race)
  var lanes = Sweep(race.terrain, Lane {})
  for crossed in 0..course.checkpoints.size {
    (guide, entries) = (guides.of_leg(crossed), entries_into(race, history, crossed))
    plan = Plan { crossed, guide, entries, ghosts: Ghosts {}, margin: margin % 12 }
    leg = race_through(race, plan, edit lanes)
    followed = exit_turns(race, leg)
    for i, moves in history {
      for (from, to) in moves {
        if from.crossed != crossed or to.crossed == crossed { continue }
        (move, turn) = (move_between(from, to), i + 1)
        if followed.get(move) == turn { continue }

        bound = leg.bound else panic("a sled is missing from a leg that dropped none")
        expect has_ghost_by(race, Ghosts { goal: guides.goal_of_leg(crossed), bound }, move, turn)
      }
    }
  }
}

// A ghost whose first move is over the next checkpoint leaves at once, so it's a leg ahead.
test "ghosts get as far as the sleds that they stand for, and as soon" (seed: u64, layout: Layout) {
  set_time_limit(120s)
  course = random_course(seed, layout)
  race = Race(course)
  guides = Guides(race)
  var lanes = Sweep(race.terrain, Lane {}), entries = List<Batch>()
  for batch in entries_into(race, model.moves_by_turn(course), 1) {
    moves = moves_in(race.terrain, batch).filter(move => {
      rules.crossing(course.checkpoints[1], move.at, move.velocity) is none
    })

    entries.append(batches_of(race.terrain, batch.turn, moves))
  }

  bound = (entries.first() else return).turn - 1
  plan = Plan { crossed: 1, guide: guides.of_leg(1), entries, ghosts: Ghosts {}, margin: 10_000 }
  haunted = Plan { ..plan, entries: [], ghosts: Ghosts { goal: guides.goal_of_leg(0), bound } }
  of_ghosts = exit_turns(race, race_through(race, haunted, edit lanes))
  for move, turn in exit_turns(race, race_through(race, plan, edit lanes)) {
    expect of_ghosts.get(move) is some(sooner) and sooner <= turn
  }
}
