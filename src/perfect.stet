// The backward pass, which keeps just the sleds that are on some perfect lap.
import ./bitboard { Bitboard, Grid }
import ./gates { Patch }
import ./rules { Sled, Velocity, at_rest, max_change }
import ./search { Board, Layer }
import ./terrain { Terrain }
import ./track { Checkpoint, Point, Track }

// A layer for the start and for each turn. Every sled in one is on a lap that takes the par.
pub type Laps { grid: Grid, layers: List<Layer> }

// A cell that a perfect lap touches. It's a stop if one starts or ends a turn there.
pub data UsedCell { at: Point, is_stop: Bool }

pub fn Laps.find(track: Track) -> Laps {
  terrain = Terrain(track)
  var layers = List<Layer>()
  par = search.explore(track, terrain, (take layer) => layers.push(layer))

  for edit board in layers[par] {
    board.patches.retain(patch => patch.crossed == track.checkpoints.size)
  }

  var scratch = Bitboard(terrain.grid)
  for turn in reverse 0..par {
    wanted = predecessors(layers[turn + 1], track.checkpoints, terrain, edit scratch)
    layers[turn] = layers[turn].filter_map(board => {
      patches = intersection(board.patches, try wanted.get(board.velocity), edit scratch)
      if patches.is_empty() { none } else { Board { velocity: board.velocity, patches } }
    })
  }

  Laps { grid: terrain.grid, layers }
}

pub fn Laps.par(self) -> Int { @layers.size - 1 }

// Returns one perfect lap. The referee checks it, so a mistake in the bitboards can't be printed as
// a legal line.
pub fn Laps.racing_line(self, track: Track) -> List<Sled> {
  claim rules.is_lap(track, result) and result.size == @par() + 1

  starts = track.starts.map(at => Sled { at, velocity: at_rest, crossed: 0 })
  start = starts.first_where(sled => @has(0, sled)) else panic("a perfect lap has a start")
  var line: List<Sled> = [start]
  for turn in 1..@layers.size { line.push(@gentlest_turn(track, line[turn - 1], turn)) }

  if not rules.is_lap(track, line) { panic("the referee refused the racing line") }
  line
}

// Returns the sled after the smallest change of velocity that keeps it on a perfect lap.
fn Laps.gentlest_turn(self, track: Track, sled: Sled, turn: Size) -> Sled {
  now = sled.velocity
  var choices = List<Sled>()
  for y in now.y - max_change..=now.y + max_change {
    for x in now.x - max_change..=now.x + max_change {
      next = rules.take_turn(track, sled, Velocity { x, y }) else continue
      if @has(turn, next) { choices.push(next) }
    }
  }

  choices.min_by(next => (next.velocity.x - now.x).abs() + (next.velocity.y - now.y).abs())
    else panic("a sled on a perfect lap can stay on one")
}

fn Laps.has(self, turn: Size, sled: Sled) -> Bool {
  board = @layers[turn].first_where(each => each.velocity == sled.velocity) else return false
  (at, cell) = @grid.locate(sled.at)
  board.patches.any(patch => {
    patch.tile == at and patch.crossed == sled.crossed and patch.cells & cell != 0
  })
}

// Returns the cells that perfect laps use, in reading order.
pub fn Laps.footprint(self) -> List<UsedCell> {
  var stops = Bitboard(@grid), used = Bitboard(@grid)
  for layer in @layers {
    for board in layer {
      for patch in board.patches { stops.add(patch.tile, patch.cells) }
      for step in terrain.path_of(board.velocity) {
        back = @grid.shift_by(Velocity { x: -step.x, y: -step.y })
        for patch in board.patches { used.add_shifted(patch.tile, patch.cells, back) }
      }
    }
  }

  var cells = List<UsedCell>()
  used.drain((tile, touched) => {
    corner = @grid.corner(tile)
    for bit in 0..64 {
      if (touched >> bit) & 1 == 0 { continue }
      at = Point { x: corner.x + bit % 8, y: corner.y + bit / 8 }
      cells.push(UsedCell { at, is_stop: (stops.get(tile) >> bit) & 1 == 1 })
    }
  })

  cells.sort_by_int(cell => cell.at.y * 8 * @grid.columns + cell.at.x)
  cells
}

// Returns every sled that one turn would take into the layer, whether or not a race can reach it.
// Each velocity's patches are sorted by count, and may overlap.
fn predecessors(
  layer: [Board],
  checkpoints: [Checkpoint],
  terrain: Terrain,
  edit scratch: Bitboard,
) -> Map<Velocity, List<Patch>> {
  var found = Map<Velocity, List<Patch>>()
  for board in layer {
    move = board.velocity
    launches = before_move(board, checkpoints, terrain.grid, edit scratch)
    for y in move.y - max_change..=move.y + max_change {
      for x in move.x - max_change..=move.x + max_change {
        footing = terrain.footing(Velocity { x, y }, move)
        if footing == 0 { continue }
        mask = terrain.mask(footing)
        edit patches = found.get_or_insert(Velocity { x, y }, [])
        for patch in launches {
          patches.push(Patch { ..patch, cells: patch.cells & mask[patch.tile] })
        }
      }
    }
  }

  for _, edit patches in found { patches.sort_by_int(patch => Int(patch.crossed)) }
  found
}

// Returns where a board's sleds were before their move, with each count that they may have had.
// They made that move, so it's known to be clear.
fn before_move(
  board: Board,
  checkpoints: [Checkpoint],
  grid: Grid,
  edit scratch: Bitboard,
) -> List<Patch> {
  move = board.velocity
  back = grid.shift_by(Velocity { x: -move.x, y: -move.y })
  var launches = List<Patch>()
  for level in board.patches.chunks_by(patch => patch.crossed) {
    for patch in level { scratch.add_shifted(patch.tile, patch.cells, back) }
    scratch.drain((tile, cells) => {
      gates.unsplit(
        checkpoints,
        grid,
        Patch { cells, tile, crossed: level[0].crossed },
        move,
        edit launches,
      )
    })
  }

  launches
}

// Returns the sleds that are in both lists, which are sorted by count.
fn intersection(patches: [Patch], wanted: [Patch], edit scratch: Bitboard) -> List<Patch> {
  var common = List<Patch>()
  for level in wanted.chunks_by(patch => patch.crossed) {
    crossed = level[0].crossed
    for patch in level { scratch.add(patch.tile, patch.cells) }
    for patch in patches[patches.partition_point(each => each.crossed < crossed)..] {
      if patch.crossed > crossed { break }
      cells = patch.cells & scratch.get(patch.tile)
      if cells != 0 { common.push(Patch { ..patch, cells }) }
    }

    scratch.clear()
  }

  common
}
