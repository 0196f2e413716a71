// Masks out the moves that a race doesn't allow. A wall stops any move that touches it, but a fence
// doesn't stop one that has already crossed the finish.
import cpu/simd512
import ./block {
  Block, Board, Patch, Seat, Speeds, cells_in, covers, empty_block, has_sled, speeds_in,
}
import ./crossings { Area, is_in_reach }
import ./grid { Group, velocity_at }
import ./race { Race }
import ./terrain { Terrain }
import ./tile { each_bit, side }
import ./walls

// The board has the cells where moves start, for sleds that have crossed that many checkpoints.
pub simd fn keep_allowed(race: Race, crossed: Size, group: Group, edit board: Board) {
  simd512.enable()
  (first, fan) = (race.terrain.groups.first(group), race.fans[group])
  if race.unfenced is some(unfenced) and race.may_run_off(crossed) {
    board.update((patch, edit block) => {
      corner = race.terrain.grid.corner(patch.tile())
      if is_in_reach(race.finish(), Area { corner, scale: 1 }, first) {
        clear_near_finish(race, unfenced, crossed, group, patch, edit block)
      } else {
        walls.clear_block(race.terrain, fan, patch, edit block)
      }
    })
  } else {
    walls.keep_clear(race.terrain, fan, edit board)
  }
}

inline fn clear_near_finish(
  race: Race,
  unfenced: Terrain,
  crossed: Size,
  group: Group,
  patch: Patch,
  edit block: Block,
) -> Speeds {
  // Finishing never excuses a sled from a wall.
  claim if covers(patch.speeds, old block) {
    covers(result, block) and every seat: Seat {
      if has_sled(block, seat) {
        has_sled(old block, seat)
          and not walls.stops(unfenced, race.fans[group], patch.tile(), seat)
      }
    }
  }

  clear = Patch {
    ..patch,
    speeds: walls.clear_block(unfenced, race.fans[group], patch, edit block),
  }

  finishers = finishers_in(race, crossed, group, clear, block)
  clear_fences(race, group, clear, finishers, edit block)
}

// Returns the sleds whose moves end the lap.
inline fn finishers_in(
  race: Race,
  crossed: Size,
  group: Group,
  patch: Patch,
  block: Block,
) -> Block {
  (first, corner) = (race.terrain.groups.first(group), race.terrain.grid.corner(patch.tile()))
  var finishers = empty_block
  each_bit(patch.speeds, bit => {
    (move, cells) = (velocity_at(first, bit), block[bit / 8][bit % 8])
    _ = crossings.split(race.checkpoints, crossed, corner, move, cells, (count, ahead) => {
      if count == race.checkpoints.size { finishers[bit / 8][bit % 8] = ahead }
    })
  })

  finishers
}

// Removes the sleds that touch a fence, unless they've finished by then. Returns the velocities
// that are left.
inline fn clear_fences(
  race: Race,
  group: Group,
  patch: Patch,
  finishers: Block,
  edit block: Block,
) -> Speeds {
  claim covers(result, block)
  claim every seat: Seat {
    if has_sled(block, seat) { has_sled(old block, seat) }
  }

  (first, corner) = (race.terrain.groups.first(group), race.terrain.grid.corner(patch.tile()))
  finish = race.finish()
  for square in race.fans[group] {
    fences = walls.walls_under(race.terrain, square, patch.tile())
    blocked = walls.blocked_sleds(square, fences, patch.speeds, cells_in(block))
    each_bit(speeds_in(blocked), step => {
      each_bit(square.touching[step / side][step % side] & patch.speeds, bit => {
        edit cells = block[bit / 8][bit % 8]
        touching = cells & blocked[step / side][step % side]
        if touching == 0 { return }

        in_lap = crossings.touching_by(finish, corner, velocity_at(first, bit), square.step(step))
        cells &= ~touching | (finishers[bit / 8][bit % 8] & ~in_lap)
      })
    })
  }

  speeds_in(block)
}
