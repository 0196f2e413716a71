// Races one leg of the lap, from one checkpoint to the next, so that all of its sleds have crossed
// the same number. It holds a bitboard of positions for every velocity, and advances them all a
// turn at a time.
//
// Each velocity gathers the sleds that can steer into it, masks out the moves that are too slow,
// have been made before or clip a wall, and shifts the rest.
import ./block { Board, Speeds }
import ./ghosts { Ghosts }
import ./grid { Group, Tile }
import ./guide { Guide }
import ./race { Exit, Race }
import ./sliding
import ./sweep { Batch, Sweep, groups_of, in_group, in_turn, no_score }
import ./visits { Visits }
import ./walls

// Moves with these velocities were first made from somewhere in this tile in this turn.
pub data Footfall { speeds: Speeds, tile: Tile, turn: i32 }

// How a leg begins. The entries are the moves that bring sleds into it. A move's *score* is its
// turn plus its guide's number, and the leg follows those within `margin` of the best entry.
pub data Plan { crossed: Size, guide: read Guide, entries: [Batch], ghosts: Ghosts, margin: Int }

// The trail has each group's footfalls in order. It's a small fraction of the size of the layer,
// and is enough to keep the way back from the finish narrow. Its turns are `delay` too early, if
// it's from an earlier lap. `best` is the lowest score of an exit. Moves with a score beyond the
// bound may have been dropped, and it's none if none was.
pub data Leg {
  trail: Frozen<List<List<Footfall>>>,
  delay: Int,
  exits: List<Exit>,
  best: Int,
  bound: Int?,
}

// What a group of velocities keeps during a leg.
pub data Lane { visits: Visits = Visits {}, trail: List<Footfall> = [], exits: List<Exit> = [] }

// The margin is meant for legs of up to this many turns, and grows with a longer one.
const usual_length = 35

// No score is beyond this.
const unbounded = no_score / 2

// The guide is hopeful, so scores rise along a leg, by an amount that can only be guessed. What's
// left of the margin then is the ghosts' handicap. If that's too little, the leg is raced again.
pub fn race_through(race: Race, plan: Plan, edit lanes: Sweep<Lane>) -> Leg {
  start = best_entry(race, plan)
  margin = plan.margin * max(plan.guide.length, usual_length) / usual_length
  handicap = if plan.crossed + 1 == race.checkpoints.size { 0 } else { plan.margin }
  var bound = min(start + if handicap == 0 { margin * 2 / 3 } else { margin }, unbounded)
  loop {
    leg = run(race, plan, bound, handicap * 4 / 5, edit lanes)
    used = leg.bound else return leg
    if leg.best + handicap / 3 <= used { return leg }
    bound = if leg.best != no_score {
      leg.best + handicap / 2
    } else if bound - start < 3 * margin {
      bound + (bound - start) / 2 + 1
    } else {
      unbounded
    }
  }
}

fn best_entry(race: Race, plan: Plan) -> Int {
  scores = plan.entries.map(batch => batch.turn + fewest_turns(race, plan.guide, batch))
  scores.min() else no_score
}

fn fewest_turns(race: Race, guide: Guide, batch: Batch) -> Int {
  var fewest = guide.most
  for patch in batch.moves.patches {
    fewest = min(
      fewest,
      guide.fewest(batch.group, race.terrain.grid.coarse_tile(patch.tile), patch.speeds),
    )
  }

  fewest
}

// The bound comes down as exits are found, so as to be at most `handicap` beyond the best.
fn run(race: Race, plan: Plan, first_bound: Int, handicap: Int, edit lanes: Sweep<Lane>) -> Leg {
  var (turn, last_entry) = plan.ghosts.turns() else (no_score, -no_score)
  for batch in plan.entries {
    (turn, last_entry) = (min(turn, batch.turn), max(last_entry, batch.turn))
  }

  var best = no_score, bound = first_bound, has_dropped = false
  while turn <= last_entry or not lanes.is_empty() {
    best = min(best, advance(race, plan, turn, bound - turn, edit lanes))
    has_dropped |= bound - turn < plan.guide.most
    bound = min(bound, best + handicap)
    turn += 1
  }

  var trail = List<List<Footfall>>(), exits = List<Exit>()
  lanes.restart(Lane {}, (_, take lane) => {
    trail.push(take lane.trail)
    exits.append(take lane.exits)
  })

  Leg {
    trail: Frozen.of(trail),
    delay: 0,
    exits,
    best,
    bound: if has_dropped { bound } else { none },
  }
}

// Makes a turn's moves that may leave at most `turns_left`, and returns the best score of an exit.
fn advance(race: Race, plan: Plan, turn: Int, turns_left: Int, edit lanes: Sweep<Lane>) -> Int {
  (terrain, guide) = (race.terrain, plan.guide)
  (entering, haunting) = (in_turn(plan.entries, turn), plan.ghosts.at(turn))
  lanes.advance(
    terrain,
    race.forward,
    groups_of(entering) + groups_of(haunting),
    (group, layer, edit lane, edit scratch, edit out) => {
      edit pile = scratch.pile
      race.forward.gather(terrain, layer, group, edit pile, edit scratch.sources, tile => {
        guide.within(group, terrain.grid.coarse_tile(tile), turns_left)
      })

      for batch in in_group(haunting, group) {
        ghosts.add(terrain, guide, turns_left, group, batch.moves, edit pile)
      }

      lane.keep_new(edit pile.board)
      walls.keep_clear(terrain, race.fans[group], edit pile.board)
      pile.board.each((patch, _) => {
        lane.trail.push(Footfall { speeds: patch.speeds, tile: patch.tile, turn: i32(turn) })
      })

      known = lane.exits.size
      race.split_off(plan.crossed, turn, group, edit pile.board, edit lane.exits)
      for batch in in_group(entering, group) {
        pile.add(
          batch.moves,
          patch => guide.within(group, terrain.grid.coarse_tile(patch.tile), turns_left),
        )
      }

      sliding.forward(terrain, group, edit pile, edit scratch.quads, edit out)
      var score = no_score
      for exit in lane.exits[known..] {
        score = min(score, turn + fewest_turns(race, guide, exit.batch))
      }

      score
    },
  )
}

simd fn Lane.keep_new(edit self, edit board: Board) {
  @visits.keep_new(edit board, _ => 0, (_, _) => {})
}
