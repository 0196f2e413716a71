// The forward search, which holds a bitboard of positions for every velocity and advances them all
// a turn at a time, until a sled finishes.
//
// Each velocity gathers the sleds that can steer into it, shifts them, and masks out those that
// have clipped a wall or been beaten there. It only reads the last turn's boards and only writes
// its own, so velocities are shared among the cores with no locks, and the answer is the same on
// every run.
import ./bitboard { Bitboard }
import ./gates { Patch }
import ./rules { Velocity, at_rest }
import ./terrain { Footing, Route, Terrain }
import ./tile { Cells }
import ./track { Checkpoint, Track }
import ./visits { Layout, Visits }

// Worker i has the velocities whose y is i, modulo this.
const worker_count = 16

// The tiles of one velocity's bitboard that aren't empty, with the lowest counts first.
pub data Board { velocity: Velocity, patches: List<Patch> }

// The sleds after some number of turns, leaving out those that an earlier sled has beaten.
pub type Layer = List<Board>

// No lap exists. It holds the most checkpoints that any sled can cross.
pub data NoLap { crossed: Size }

// What all the workers read.
type Race { checkpoints: [Checkpoint], terrain: read Terrain, layout: Layout }

// Sleds that can steer into some velocity from the given ground, and haven't been gathered yet.
type Source { board: Size, footing: Footing, next: Size = 0 }

// What's kept for one velocity from turn to turn.
type Lane { route: Route, visits: Visits, sources: List<Source> = [] }

// `launch` has sleds before their move and `landing` after it. `ahead` has those that cross a
// checkpoint, until it's the turn of their new count. All are empty between velocities.
type Scratch { launch: Bitboard, landing: Bitboard, ahead: List<Patch>, admitted: List<Patch> }

type Worker { lanes: Map<Velocity, Lane>, scratch: Scratch, boards: List<Board> }

// Returns the par, and gives `keep` each layer from the start to the one where a sled finishes.
pub fn explore(track: Track, terrain: Terrain, keep: fn(take Layer)) -> Size {
  finish = track.checkpoints.size
  layout = Layout(terrain.grid, terrain.open_cells(), finish)
  race = Race { checkpoints: track.checkpoints, terrain, layout }
  var workers = List.filled_by(worker_count, _ => Worker(terrain))
  var layer = starting_layer(track, terrain), turns: Size = 0, most_crossed: Size = 0
  while most_crossed < finish {
    workers.parallel_each((index, edit worker) => worker.advance(index, race, layer))
    keep(layer.take())
    for edit worker in workers { layer.append(worker.boards.take()) }
    if layer.is_empty() { fail NoLap { crossed: most_crossed } }

    turns += 1
    for board in layer {
      most_crossed = max(most_crossed, Int(board.patches[board.patches.size - 1].crossed))
    }
  }

  keep(layer)
  turns
}

fn starting_layer(track: Track, terrain: Terrain) -> Layer {
  var starts = Bitboard(terrain.grid), patches = List<Patch>()
  for start in track.starts {
    (at, cell) = terrain.grid.locate(start)
    starts.add(at, cell)
  }

  starts.drain((tile, cells) => patches.push(Patch { cells, tile, crossed: 0 }))
  [Board { velocity: at_rest, patches }]
}

fn Worker.new(terrain: Terrain) -> Worker {
  (launch, landing) = (Bitboard(terrain.grid), Bitboard(terrain.grid))
  Worker { lanes: Map(), scratch: Scratch { launch, landing, ahead: [], admitted: [] }, boards: [] }
}

fn Worker.advance(edit self, index: Int, race: Race, layer: [Board]) {
  for velocity in @plan(index, race, layer) {
    edit lane = @lanes.get(velocity) else panic("a planned velocity has a lane")
    while @scratch.lowest_count(lane.sources, layer) is some(crossed) {
      @scratch.gather(edit lane.sources, race, layer, crossed)
      @scratch.move_sleds(race, velocity, lane.route, crossed)
      @scratch.admit(edit lane, race, crossed)
    }

    lane.sources.clear()
    if @scratch.admitted.is_empty() { continue }
    @boards.push(Board { velocity, patches: copy @scratch.admitted[..] })
    @scratch.admitted.clear()
  }
}

// Returns this worker's velocities that some sled may steer into, and gives each its sources.
fn Worker.plan(edit self, index: Int, race: Race, layer: [Board]) -> List<Velocity> {
  terrain = race.terrain
  var planned = List<Velocity>()
  for board, Board { velocity: from, .. } in layer {
    for y in from.y - rules.max_change..=from.y + rules.max_change {
      if y.floor_mod(worker_count) != index { continue }
      for x in from.x - rules.max_change..=from.x + rules.max_change {
        to = Velocity { x, y }
        footing = terrain.footing(from, to)
        if footing == 0 or not terrain.has_room_for(to) { continue }

        edit lane = @lanes.get_or_insert_by(to, () => {
          Lane { route: terrain.route(to), visits: Visits(race.layout) }
        })

        if lane.sources.is_empty() { planned.push(to) }
        lane.sources.push(Source { board, footing })
      }
    }
  }

  planned
}

// Returns the fewest checkpoints that any sled still to be moved has crossed.
fn Scratch.lowest_count(self, sources: [Source], layer: [Board]) -> u32? {
  var lowest = @ahead.min_by(patch => patch.crossed)?.crossed
  for source in sources {
    patch = layer[source.board].patches.get(source.next) else continue
    lowest = min(patch.crossed, lowest else patch.crossed)
  }

  lowest
}

fn Scratch.gather(edit self, edit sources: [Source], race: Race, layer: [Board], crossed: u32) {
  for edit source in sources {
    mask = race.terrain.mask(source.footing)
    source.next += add_level(
      edit @launch,
      layer[source.board].patches[source.next..],
      mask,
      crossed,
    )
  }
}

// Adds the masked patches up to the first with another count, and returns how many there were.
fn add_level(edit board: Bitboard, patches: [Patch], mask: [Cells], crossed: u32) -> Size {
  for i, patch in patches {
    if patch.crossed != crossed { return i }
    board.add(patch.tile, patch.cells & mask[patch.tile])
  }

  patches.size
}

fn Scratch.move_sleds(edit self, race: Race, move: Velocity, route: Route, crossed: u32) {
  grid = race.terrain.grid
  shift = grid.shift_by(move)
  @launch.drain((tile, cells) => {
    moving = Patch { cells: cells & race.terrain.lands_from(tile, route), tile, crossed }
    if moving.cells == 0 { return }
    behind = gates.split(race.checkpoints, grid, moving, move, edit @ahead)
    if behind != 0 { @landing.add_shifted(tile, behind, shift) }
  })

  for patch in @ahead {
    if patch.crossed == crossed { @landing.add_shifted(patch.tile, patch.cells, shift) }
  }

  @ahead.retain(patch => patch.crossed > crossed)
}

fn Scratch.admit(edit self, edit lane: Lane, race: Race, crossed: u32) {
  for tile in @landing.occupied_tiles() { lane.visits.prefetch(race.layout, tile) }
  @landing.drain((tile, arrived) => {
    patch = Patch { cells: arrived, tile, crossed }
    cells = lane.visits.admit(race.layout, patch, () => race.terrain.clear_into(tile, lane.route))
    if cells != 0 { @admitted.push(Patch { ..patch, cells }) }
  })
}
