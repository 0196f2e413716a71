// The forward search, which holds a bitboard of positions for every velocity and advances them all
// a turn at a time. It takes the lap a leg at a time, from one checkpoint to the next, so that all
// of its sleds have crossed the same number.
//
// Each velocity gathers the sleds that can steer into it, masks out the moves that have been made
// before or that clip a wall, and shifts the rest.
import ./block { Speeds }
import ./grid { Tile }
import ./race { Exit, Race }
import ./sliding
import ./sweep { Batch, Batches, Sweep, groups_of, in_group, in_turn, no_score }
import ./visits { Visits }
import ./walls

// Moves with these velocities were first made from somewhere in this tile in this turn.
pub data Footfall { speeds: Speeds, tile: Tile, turn: i32 }

// The trail has each group's footfalls in order. It's a small fraction of the size of the boards,
// and is enough to keep the way back from the finish narrow. `finishes` has the moves that end the
// lap in the par.
pub data Leg { trail: List<List<Footfall>>, finishes: Batches = [] }

pub data Outcome { par: Int, legs: List<Leg> }

// No lap exists. It holds the most checkpoints that any sled can cross.
pub data NoLap { crossed: Size }

// What a group of velocities keeps during a leg.
type Lane { visits: Visits = Visits {}, trail: List<Footfall> = [], exits: List<Exit> = [] }

pub fn explore(race: Race) -> Outcome {
  finish = race.checkpoints.size
  var lanes = Sweep(race.terrain, Lane {}), legs = List<Leg>(), most_crossed: Size = 0
  var entries = List.filled_by(finish, i => if i == 0 { race.first_moves() } else { [] })
  for crossed in 0..finish {
    var arrivals = entries[crossed].take()
    sweep.sort(edit arrivals)
    run_leg(race, crossed, arrivals, edit lanes)

    var leg = Leg { trail: [] }
    lanes.restart(Lane {}, (_, take lane) => {
      Lane { trail, exits, .. } = take lane
      leg.trail.push(trail)
      for Exit { gained, batch } in take exits {
        most_crossed = max(most_crossed, crossed + gained)
        if crossed + gained == finish {
          leg.finishes.push(batch)
        } else {
          entries[crossed + gained].push(batch)
        }
      }
    })

    legs.push(leg)
  }

  par = legs.flat_map(leg => leg.finishes.map(batch => batch.turn)).min()
    else fail NoLap { crossed: most_crossed }
  for edit leg in legs { leg.finishes.retain(batch => batch.turn == par) }
  Outcome { par, legs }
}

// The entries are the moves that brought sleds into this leg.
fn run_leg(race: Race, crossed: Size, entries: [Batch], edit lanes: Sweep<Lane>) {
  var turn = entries.first()?.turn else return
  while turn <= entries[entries.size - 1].turn or not lanes.is_empty() {
    (now, entering) = (turn, in_turn(entries, turn))
    _ = lanes.advance(groups_of(entering), (group, boards, edit lane, edit scratch, edit out) => {
      edit pile = scratch.pile
      race.forward.gather(
        race.terrain,
        boards,
        group,
        edit pile,
        edit scratch.sources,
        _ => u64.max_value(),
      )
      lane.visits.keep_new(edit pile.board)
      walls.keep_clear(race.terrain, race.fans[group], edit pile.board)
      pile.board.each((patch, _) => {
        lane.trail.push(Footfall { speeds: patch.speeds, tile: patch.tile, turn: i32(now) })
      })

      race.split_off(crossed, now, group, edit pile.board, edit lane.exits)
      for batch in in_group(entering, group) { pile.add(batch.moves, patch => patch.speeds) }
      sliding.forward(race.terrain, group, edit pile, edit scratch.quads, edit out)
      no_score
    })

    turn += 1
  }
}
