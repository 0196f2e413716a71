// Picks out the moves that are on some perfect lap, in two narrow passes.
//
// The first goes back from the finish, and keeps the moves that get there in time and are on the
// search's trail. The trail only knows tiles, so a second pass goes forward from the start, and
// keeps those of them that a sled can make in that turn.
import ./block { Board, Patch, Pile, Stash, each_word, keep_speeds }
import ./crossings { Area, is_in_reach }
import ./fences
import ./grid { Group, velocity_at }
import ./leg { Trace }
import ./race { Exit, Race }
import ./sliding
import ./sweep { Batch, Batches, Sweep, groups_of, in_group, in_turn, no_score }
import ./tile { each_bit }

// What a group of velocities collects during a leg. Going back, an exit's moves are from the leg
// that's `gained` before this one.
type Haul { kept: Batches = [], exits: List<Exit> = [] }

// Both passes return moves for each number of checkpoints crossed before the move.

// For each leg, `finishes` has the moves from it that end the lap.
pub fn timely_moves(race: Race, traces: [Trace], finishes: [Batches], par: Int) -> List<Batches> {
  var sweeper = Sweep.over_tiles(race.terrain, Haul {})
  var moves = finishes.map(batches => batches.filter(batch => batch.turn == par))
  for crossed in reverse 0..moves.size {
    sweep.sort(edit moves[crossed])
    go_back(race, crossed, traces[crossed], moves[crossed], edit sweeper)
    moves[crossed] =
      collect(edit sweeper, (gained, take batch) => moves[crossed - gained].push(batch))
  }

  moves
}

pub fn perfect_moves(race: Race, take moves: List<Batches>) -> List<Batches> {
  var sweeper = Sweep.over_tiles(race.terrain, Haul {})
  var entries = List.filled_by(moves.size + 1, i => if i == 0 { race.first_moves() } else { [] })
  for crossed in 0..moves.size {
    var arrivals = entries[crossed].take()
    sweep.sort(edit arrivals)
    go_forward(race, crossed, arrivals, moves[crossed], edit sweeper)
    moves[crossed] =
      collect(edit sweeper, (gained, take batch) => entries[crossed + gained].push(batch))
  }

  moves
}

// Returns the moves that the groups have kept, and passes on their exits.
fn collect(edit sweeper: Sweep<Haul>, pass_on: fn(Size, take Batch)) -> Batches {
  var moves = List<Batch>()
  sweeper.restart(Haul {}, (_, take haul) => {
    Haul { kept, exits } = take haul
    moves.append(kept)
    for Exit { gained, batch } in take exits { pass_on(gained, batch) }
  })

  sweep.sort(edit moves)
  moves
}

// `wanted` has the moves out of this leg that lead to the finish in time.
fn go_back(race: Race, crossed: Size, trace: Trace, wanted: [Batch], edit sweeper: Sweep<Haul>) {
  var turn = wanted.last()?.turn else return
  while turn > 0 and (turn >= wanted[0].turn or not sweeper.is_empty()) {
    (now, leaving) = (turn, in_turn(wanted, turn))
    _ = sweeper.advance(
      race.terrain.kinds,
      race.backward,
      groups_of(leaving),
      (group, layer, edit haul, edit scratch, edit out) => {
        edit pile = scratch.pile
        edit arrivals = scratch.spare
        race.backward.gather(race.terrain.kinds, layer, group, edit pile, edit scratch.sources)
        sliding.backward(race.terrain, group, edit pile, edit scratch.quads, edit arrivals)
        from_earlier_legs(race, crossed, now, group, arrivals, edit haul.exits)

        var beyond = List<Exit>()
        race.split_off(crossed, now, group, edit arrivals, edit beyond)
        pile.add_board(arrivals)
        for batch in in_group(leaving, group) { pile.add(batch.moves, patch => patch.speeds) }
        keep_on_trail(pile, trace.trails[group].at(now - trace.delay), edit out)
        pile.clear()

        fences.keep_allowed(race, crossed, group, edit out)
        out.tidy()
        if not out.is_empty() {
          haul.kept.push(Batch { turn: now, group, moves: Stash.of(out) })
        }

        no_score
      },
    )

    turn -= 1
  }
}

// Finds which of the moves would bring a sled into this leg from each earlier one.
simd fn from_earlier_legs(
  race: Race,
  crossed: Size,
  turn: Int,
  group: Group,
  board: Board,
  edit exits: List<Exit>,
) {
  first = race.terrain.groups.first(group)
  for before in reverse 0..crossed {
    var moves = Stash {}, is_any_in_reach = false
    board.each((patch, block) => {
      corner = race.terrain.grid.corner(patch.tile())
      if not is_in_reach(race.checkpoints[before], Area { corner, scale: 1 }, first) { return }
      each_bit(patch.speeds, bit => {
        (move, cells) = (velocity_at(first, bit), block[bit / 8][bit % 8])
        _ = crossings.split(race.checkpoints, before, corner, move, cells, (count, ahead) => {
          is_any_in_reach |= count >= crossed
          if count == crossed { moves.add(patch.tile(), bit, ahead) }
        })
      })
    })

    // A move from a leg before that one would have to cross all the same checkpoints.
    if not is_any_in_reach { return }
    if moves.patches.is_empty() { continue }
    exits.push(Exit { gained: crossed - before, batch: Batch { turn, group, moves } })
  }
}

simd fn keep_on_trail(pile: Pile, trail: [Patch], edit out: Board) {
  if pile.board.is_empty() { return }
  out.make_room(pile.board.end)
  for patch in trail {
    slot = pile.slots[patch.tile()]
    speeds = pile.board.patches[slot].speeds & patch.speeds
    if speeds == 0 { continue }

    var block = pile.board.blocks[slot]
    keep_speeds(edit block, speeds)
    out.blocks[out.end] = block
    out.patches[out.end] = Patch { ..patch, speeds }
    out.end += 1
  }
}

// `timely` has the moves that the way back has kept.
fn go_forward(
  race: Race,
  crossed: Size,
  entries: [Batch],
  timely: [Batch],
  edit sweeper: Sweep<Haul>,
) {
  var turn = entries.first()?.turn else return
  while turn <= entries[entries.size - 1].turn or not sweeper.is_empty() {
    (now, entering, choices) = (turn, in_turn(entries, turn), in_turn(timely, turn))
    _ = sweeper.advance(
      race.terrain.kinds,
      race.forward,
      groups_of(entering),
      (group, layer, edit haul, edit scratch, edit out) => {
        edit pile = scratch.pile
        for batch in in_group(choices, group) {
          race.forward.gather(race.terrain.kinds, layer, group, edit pile, edit scratch.sources)
          moves = common_moves(pile, batch.moves)
          pile.clear()
          pile.add(moves, patch => patch.speeds)
          if not moves.patches.is_empty() { haul.kept.push(Batch { turn: now, group, moves }) }
        }

        race.split_off(crossed, now, group, edit pile.board, edit haul.exits)
        for batch in in_group(entering, group) { pile.add(batch.moves, patch => patch.speeds) }
        sliding.forward(race.terrain, group, edit pile, edit scratch.quads, edit out)
        no_score
      },
    )

    turn += 1
  }
}

fn common_moves(pile: Pile, stash: Stash) -> Stash {
  var common = Stash {}
  stash.each((patch, words) => {
    slot = pile.slots[patch.tile()]
    if pile.board.patches[slot].speeds & patch.speeds == 0 { return }
    each_word(patch.speeds, words, (bit, cells) => {
      both = cells & pile.board.blocks[slot][bit / 8][bit % 8]
      if both != 0 { common.add(patch.tile(), bit, both) }
    })
  })

  common
}
