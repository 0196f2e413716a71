// The perfect laps: their par, one racing line, and every cell that any of them uses.
import masks
import ./block { Speeds, each_word }
import ./crossings
import ./grid { Grid, Tile, velocity_at }
import ./margins { usual_margin }
import ./race { Race }
import ./retrace
import ./rules { Sled, Velocity, at_rest, max_change }
import ./search { Outcome }
import ./sweep { Batches, in_turn }
import ./tile { Bit, Cells, Spill, each_bit, side }
import ./track { Point, Track }
import ./walls { Square }

// It has the moves that are on a lap that takes the par, for each number of checkpoints crossed
// before the move.
pub type Laps { race: read Race, pub readonly par: Size, moves: List<Batches> }

// A cell that a perfect lap touches. It's a stop if one starts or ends a turn there, and run-off if
// none touches it until after it has finished.
pub data UsedCell { at: Point, is_stop: Bool, is_run_off: Bool }

// Says whether a perfect lap leaves the course here.
pub fn UsedCell.is_shortcut(self, track: Track) -> Bool {
  claim result == (track.cell(@at.x, @at.y).is_off_course and not @is_run_off)

  not @is_run_off and track.cell(@at.x, @at.y).is_off_course
}

pub fn Laps.find(race: Race, margin: Int = usual_margin) -> Laps {
  Outcome { par, timely } = search.explore(race, :every_lap, margin)
  moves = retrace.perfect_moves(race, timely)
  Laps { race, par, moves }
}

// Returns one perfect lap. The referee checks it, so a mistake in the bitboards can't be printed as
// a legal line.
pub fn Laps.racing_line(self, track: Track) -> List<Sled> {
  claim rules.is_lap(track, result) and result.size == @par + 1

  start = @race.first_start_for(@moves[0]) else panic("a perfect lap has a start")
  var line: List<Sled> = [Sled { at: start, velocity: at_rest, crossed: 0 }]
  for turn in 1..=@par {
    line.push(
      @gentlest_turn(track, line[turn - 1], turn)
        else panic("a sled on a perfect lap can stay on one")
    )
  }

  if not rules.is_lap(track, line) { panic("the referee refused the racing line") }
  line
}

// Returns the sled after the smallest change of velocity that keeps it on a perfect lap.
fn Laps.gentlest_turn(self, track: Track, sled: Sled, turn: Size) -> Sled? {
  (now, perfect) = (sled.velocity, in_turn(@moves[sled.crossed], turn))
  ground = track.cell(sled.at.x, sled.at.y).ground
  var choices = List<Velocity>()
  for y in now.y - max_change..=now.y + max_change {
    for x in now.x - max_change..=now.x + max_change {
      move = Velocity { x, y }
      if rules.can_steer(ground, now, move) and @race.has_move(perfect, sled.at, move) {
        choices.push(move)
      }
    }
  }

  rules.take_turn(
    track,
    sled,
    try choices.min_by(move => (move.x - now.x).abs() + (move.y - now.y).abs()),
  )
}

// Returns the cells that perfect laps use, in reading order.
pub simd fn Laps.footprint(self) -> List<UsedCell> {
  terrain = @race.terrain
  grid = terrain.grid
  var stops = List.filled(grid.tile_count(), u64(0)), used = List.filled(grid.tile_count(), u64(0))
  var in_lap = List.filled(grid.tile_count(), u64(0))
  for batches in @moves {
    for batch in batches {
      first = terrain.groups.first(batch.group)
      to_end = first.y / side * grid.columns + first.x / side
      batch.moves.each((patch, words) => {
        var sleds = [u64(0); 64]
        each_word(patch.speeds, words, (bit, cells) => {
          sleds[bit] = cells
          stops[patch.tile()] |= cells
          add_spill(
            edit stops,
            grid,
            patch.tile() + to_end,
            tile.shift(cells, bit % side, bit / side),
          )
        })

        for square in @race.fans[batch.group] {
          touched = cells_touched(square, patch.speeds, (bit, _) => sleds[bit])
          by_finish = if batch.turn < @par {
            touched
          } else {
            (finish, corner) = (@race.finish(), grid.corner(patch.tile()))
            cells_touched(square, patch.speeds, (bit, step) => {
              sleds[bit] & crossings.touching_by(finish, corner, velocity_at(first, bit), step)
            })
          }

          add_spill(edit used, grid, patch.tile() + square.tiles, touched)
          add_spill(edit in_lap, grid, patch.tile() + square.tiles, by_finish)
        }
      })
    }
  }

  in_reading_order(grid, used, stops, in_lap)
}

// For a velocity and a step that it touches, `sleds` gives the cells where the moves start.
inline fn cells_touched(square: Square, speeds: Speeds, sleds: fn(Bit, Point) -> Cells) -> Spill {
  var touched = Spill {}
  steps = masks.bitmask_x64(step => square.touching[step / side][step % side] & speeds != 0)
  each_bit(steps, step => {
    var cells: Cells = 0
    each_bit(square.touching[step / side][step % side] & speeds, bit => {
      cells |= sleds(bit, square.step(step))
    })

    touched = touched.union(tile.shift(cells, step % side, step / side))
  })

  touched
}

inline fn add_spill(edit tiles: [Cells], grid: Grid, at: Int, spill: Spill) {
  tiles[at] |= spill.here
  tiles[at + 1] |= spill.east
  tiles[at + grid.columns] |= spill.south
  tiles[at + grid.columns + 1] |= spill.south_east
}

fn in_reading_order(grid: Grid, used: [Cells], stops: [Cells], in_lap: [Cells]) -> List<UsedCell> {
  var cells = List<UsedCell>(), occupied = List<Tile>()
  for first in 0..used.size by Int(grid.columns) {
    occupied.clear()
    for at in first..first + grid.columns {
      if used[at] != 0 { occupied.push(u32(at)) }
    }

    for y in 0..side {
      for at in occupied {
        corner = grid.corner(at)
        each_bit(used[at] & tile.rectangle(0, y, side - 1, y), bit => {
          cells.push(UsedCell {
            at: Point { x: corner.x + bit % side, y: corner.y + y },
            is_stop: (stops[at] >> bit) & 1 == 1,
            is_run_off: (in_lap[at] >> bit) & 1 == 0,
          })
        })
      }
    }
  }

  cells
}
