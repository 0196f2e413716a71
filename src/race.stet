// What every pass over a track reads, and the steps that they share.
import parallel
import ./block { Board, Stash, each_word, speeds_in }
import ./crossings { Area, is_in_reach }
import ./grid { Group, Tile, crawling_in, velocity_at }
import ./rooms { Room, Rooms }
import ./rules { Velocity, at_rest }
import ./steering { Steering }
import ./sweep { Batch, Batches, in_group, in_turn }
import ./terrain { Terrain, shrunk }
import ./tile { Cells, each_bit }
import ./track { Checkpoint, Point, Track }
import ./walls { Fan }

// There's a fan for each group of velocities. If the terrain has fences, `unfenced` is the same
// without them, which is all that a sled has to keep clear of once it has finished.
pub data Race {
  starts: [Point],
  checkpoints: [Checkpoint],
  terrain: Terrain,
  rooms: Rooms,
  unfenced: read Terrain?,
  forward: Steering,
  backward: Steering,
  fans: Frozen<List<Fan>>,
}

// Moves that cross `gained` checkpoints.
pub data Exit { gained: Size, batch: Batch }

pub fn Race.new(track: Track) -> Race {
  terrain = Terrain(track, :drawn)
  groups = terrain.groups
  fans = parallel.filled_by(groups.count(), group => {
    if groups.is_border(u32(group)) { [] } else { walls.fan_of(terrain, u32(group)) }
  })

  Race {
    starts: track.starts,
    checkpoints: track.checkpoints,
    rooms: Rooms(terrain),
    terrain,
    unfenced: none,
    forward: Steering(groups, :forward),
    backward: Steering(groups, :backward),
    fans: Frozen.of(fans),
  }
}

// The same race, with a fence wherever the track is off the course.
pub fn Race.on_course(self, track: Track) -> Race { @fenced_except_at(track, []) }

// The same, but the gaps are left open.
pub fn Race.fenced_except_at(self, track: Track, gaps: [Point]) -> Race {
  var terrain = Terrain(track, :fenced)
  for at in gaps { terrain.set_ground(at, track.cell(at.x, at.y).ground) }
  @with_fences(terrain)
}

// The same race, with a fence in just those cells.
pub fn Race.fenced_only_at(self, cells: [Point]) -> Race {
  var terrain = @terrain
  for at in cells { terrain.set_ground(at, :wall) }
  @with_fences(terrain)
}

// A fence is what closes a cell. It's a wall to a sled, up to and at the instant when it finishes.
fn Race.with_fences(self, take terrain: Terrain) -> Race {
  require @unfenced is none

  Race {
    starts: @starts,
    checkpoints: @checkpoints,
    rooms: Rooms(terrain),
    terrain,
    unfenced: @terrain,
    forward: @forward,
    backward: @backward,
    fans: @fans,
  }
}

pub inline fn Race.finish(self) -> Checkpoint { @checkpoints[@checkpoints.size - 1] }

// Says whether a move from this leg may end in the run-off. It would have to cross all of the
// checkpoints that are left, and no move crosses one twice, or two that are far apart.
pub fn Race.may_run_off(self, crossed: Size) -> Bool {
  (next, finish, limit) = (@checkpoints[crossed], @finish(), @terrain.groups.speed_limit())
  @unfenced is not none
    and max(next.first.x - finish.last.x, finish.first.x - next.last.x) <= limit.x
    and max(next.first.y - finish.last.y, finish.first.y - next.last.y) <= limit.y
    and not @checkpoints[crossed + 1..].has(next)
}

// Returns the cells that have starts, in each tile.
fn Race.starts_by_tile(self) -> Map<Tile, Cells> {
  var cells = Map<Tile, Cells>()
  for start in @starts {
    (tile, cell) = @terrain.grid.locate(start)
    cells.get_or_insert(tile, 0) |= cell
  }

  cells
}

// The same on the coarse grid.
pub fn Race.starts_by_room(self) -> Map<Room, Cells> {
  var found = Map<Room, Cells>()
  for tile, starts in @starts_by_tile() {
    @rooms.each_over(tile, (room, cells) => {
      found.get_or_insert(room, 0) |= shrunk(starts & cells, @terrain.grid.part_of(tile))
    })
  }

  found
}

// Each start is reached in turn 0, by a move that goes nowhere.
pub fn Race.first_moves(self) -> Batches {
  (group, bit) = @terrain.groups.locate(at_rest)
  var moves = Stash {}
  for tile, starts in @starts_by_tile() { moves.add(tile, bit, starts) }
  [Batch { turn: 0, group, moves }]
}

// Returns the first start from which a sled can make one of the moves of turn 1. It's at rest on
// packed snow there, so those are the ones that crawl.
pub fn Race.first_start_for(self, batches: [Batch]) -> Point? {
  var cells = Map<Tile, Cells>()
  for batch in in_turn(batches, 1) {
    crawling = crawling_in(@terrain.groups.first(batch.group))
    batch.moves.each((patch, words) => each_word(patch.speeds, words, (bit, from) => {
      if (crawling >> bit) & 1 == 1 { cells.get_or_insert(patch.tile(), 0) |= from }
    }))
  }

  @starts.first_where(start => {
    (tile, cell) = @terrain.grid.locate(start)
    (cells.get(tile) else 0) & cell != 0
  })
}

// Says whether one turn's batches have a move.
pub fn Race.has_move(self, batches: [Batch], from: Point, move: Velocity) -> Bool {
  (group, bit) = @terrain.groups.locate(move)
  (tile, cell) = @terrain.grid.locate(from)
  in_group(batches, group).any(batch => batch.moves.cells(tile, bit) & cell != 0)
}

// Takes the moves that cross the next checkpoint off the board, and adds them to `exits`.
pub simd fn Race.split_off(
  self,
  crossed: Size,
  turn: Int,
  group: Group,
  edit board: Board,
  edit exits: List<Exit>,
) {
  (first, known) = (@terrain.groups.first(group), exits.size)
  board.update((patch, edit block) => {
    corner = @terrain.grid.corner(patch.tile())
    if not is_in_reach(@checkpoints[crossed], Area { corner, scale: 1 }, first) {
      return patch.speeds
    }

    each_bit(patch.speeds, bit => {
      edit cells = block[bit / 8][bit % 8]
      cells = crossings.split(
        @checkpoints,
        crossed,
        corner,
        velocity_at(first, bit),
        cells,
        (count, ahead) => {
          while exits.size < known + count - crossed {
            exits.push(Exit {
              gained: exits.size - known + 1,
              batch: Batch { turn, group, moves: Stash {} },
            })
          }

          exits[known + count - crossed - 1].batch.moves.add(patch.tile(), bit, ahead)
        },
      )
    })

    speeds_in(block)
  })

  for i in reverse known..exits.size {
    if exits[i].batch.moves.patches.is_empty() { exits.remove(i) }
  }
}
