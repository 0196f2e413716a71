// Cuts each tile of the coarse grid into rooms, which a sled can't get between without leaving it.
//
// A coarse cell can't show a thin wall, and may lie on both sides of one. So coarse boards have a
// block for each room in place of each tile, and their sleds only move between rooms by doors.
import ./block { Site }
import ./grid { Grid, Tile, coarseness, part_count }
import ./rules { Velocity }
import ./terrain { Kinds, Parts, Terrain, open_cells }
import ./tile { Cells, across, below, each_bit, side }
import ./track { Checkpoint, Direction, Point }

// A room's number in Rooms. It has nothing to do with its tile's number.
pub type Room = distinct u32

// Where a coarse board keeps the room's block, and where lists by room have it.
pub inline fn Room.site(self) -> Site { u32(self) }

// Some of one coarse tile's rooms, counted from its first.
pub type RoomSet = u8

// A tile that would have more rooms is taken as one, which only makes the guide more hopeful. Sleds
// are few in such a tangle, so telling its rooms apart would cost more than it saved.
const max_rooms = 8

// Rooms are numbered tile by tile.
pub type Rooms {
  fine_grid: Grid,
  pub readonly coarse_grid: Grid,

  // For each coarse tile, where its rooms begin.
  firsts: List<Site>,

  // For each room, its coarse tile, its cells there, and a door to the rooms that it touches in
  // each direction.
  coarse_tiles: List<Tile>,
  parts: List<Parts>,
  doors: List<[RoomSet; 4]>,

  // For each room, the coarse cells that have each kind of ground, and those that have any.
  pub readonly kinds: List<Kinds>,
  pub readonly open: List<Cells>,
}

pub fn Rooms.new(terrain: Terrain) -> Rooms {
  (fine_grid, coarse_grid) = (terrain.grid, terrain.grid.coarse())
  var firsts: List<Site> = [0], coarse_tiles = List<Tile>(), parts = List<Parts>()
  for coarse in 0..coarse_grid.tile_count() {
    parts.append(cut(terrain.open_parts(u32(coarse))))
    coarse_tiles.grow_to(parts.size, u32(coarse))
    firsts.push(u32(parts.size))
  }

  kinds = List.filled_by(parts.size, site => terrain.coarse_kinds(coarse_tiles[site], parts[site]))
  open = open_cells(kinds)
  var rooms = Rooms { fine_grid, coarse_grid, firsts, coarse_tiles, parts, doors: [], kinds, open }
  rooms.doors = List.filled_by(rooms.count(), site => rooms.doors_from(Room(u32(site))))
  rooms
}

pub fn Rooms.count(self) -> Size { @coarse_tiles.size }

// Returns the cells of each room in a coarse tile.
fn cut(open: Parts) -> List<Parts> {
  var rooms = List<Parts>(), left = open
  while left.find_where(cells => cells != 0) is some(first) {
    if rooms.size == max_rooms { return [open] }
    found = flood(left, first)
    for part in 0..part_count { left[part] &= ~found[part] }
    rooms.push(found)
  }

  rooms
}

// Returns the open cells that are joined to the first in a part. They're joined by their sides,
// since a move through a corner touches all four of the cells there.
fn flood(open: Parts, first: Size) -> Parts {
  var found: Parts = [0; part_count], waiting = u64(1) << first
  found[first] = open[first] & (0 -% open[first])
  while waiting != 0 {
    each_bit(replace(edit waiting, 0), part => {
      found[part] = flood_tile(open[part], found[part])
      for way in Direction.all {
        (next, is_outside) = part_beside(part, way)
        fresh = beside(found[part], way) & open[next] & ~found[next]
        if is_outside or fresh == 0 { continue }
        found[next] |= fresh
        waiting |= u64(1) << next
      }
    })
  }

  found
}

fn flood_tile(open: Cells, from: Cells) -> Cells {
  if open == u64.max_value() { return open }
  var cells = from
  loop {
    near = across(cells, 0, 1) | across(0, cells, 7) | below(cells, 0, 1) | below(0, cells, 7)
    if near & open & ~cells == 0 { return cells }
    cells |= near & open
  }
}

// Returns the next part in a direction, and whether that's in the next coarse tile.
inline fn part_beside(part: Int, way: Direction) -> (Int, Bool) {
  (x, y) = (part % coarseness + way.x, part / coarseness + way.y)
  (column, row) = (x.floor_mod(coarseness), y.floor_mod(coarseness))
  (row * coarseness + column, column != x or row != y)
}

// Returns the cells of the next tile in a direction that share a side with these.
inline fn beside(cells: Cells, way: Direction) -> Cells {
  match way {
    :north => below(0, cells, 1)
    :east => across(cells, 0, 7)
    :south => below(cells, 0, 7)
    :west => across(0, cells, 1)
  }
}

fn Rooms.doors_from(self, room: Room) -> [RoomSet; 4] {
  var doors: [RoomSet; 4] = [0; 4]
  for way in Direction.all {
    next_door = @coarse_tile_of(room) + way.y * @coarse_grid.columns + way.x
    for i, other in @parts[@firsts[next_door]..@firsts[next_door + 1]] {
      for part, cells in @parts_of(room) {
        (next, is_outside) = part_beside(part, way)
        if is_outside and beside(cells, way) & other[next] != 0 { doors[Int(way)] |= u8(1) << i }
      }
    }
  }

  doors
}

pub inline fn Rooms.coarse_tile_of(self, room: Room) -> Tile { @coarse_tiles[room.site()] }

pub inline fn Rooms.parts_of(self, room: Room) -> read Parts { @parts[room.site()] }

pub inline fn Rooms.each_in(self, coarse: Tile, visit: fn(Room)) {
  for site in @firsts[coarse]..@firsts[coarse + 1] { visit(Room(site)) }
}

// Visits each room that has cells in a tile of the fine grid, with those cells.
pub inline fn Rooms.each_over(self, tile: Tile, visit: fn(Room, Cells)) {
  part = @fine_grid.part_of(tile)
  @each_in(@fine_grid.coarse_tile(tile), room => {
    cells = @parts_of(room)[part]
    if cells != 0 { visit(room, cells) }
  })
}

// Returns the most coarse tiles that a move goes east and south, in the group that begins `first`.
pub inline fn stride_of(first: Velocity) -> Point {
  Point {
    x: first.x.floor_div(side * coarseness) + Int(first.x >= 0),
    y: first.y.floor_div(side * coarseness) + Int(first.y >= 0),
  }
}

// Visits every room that a clear move from this one may pass through, if it goes no further than
// the stride, with how many tiles it has gone. A move is straight, so it never turns back through a
// door. `row` is scratch space.
pub inline fn Rooms.each_ahead(
  self,
  from: Room,
  stride: Point,
  edit row: List<RoomSet>,
  visit: fn(Room, Point),
) {
  along = if stride.x < 0 { Direction.west } else { :east }
  down = if stride.y < 0 { Direction.north } else { :south }
  home = @coarse_tile_of(from)
  row.clear()
  row.grow_to(stride.x.abs() + 1, 0)
  row[0] = u8(1) << (from.site() - @firsts[home])
  for y in 0..=stride.y.abs() {
    var from_side: RoomSet = 0
    for x, edit from_above in row {
      gone = Point { x: x * along.x, y: y * down.y }
      first = @firsts[home + gone.y * @coarse_grid.columns + gone.x]
      each_bit(replace(edit from_side, 0) | replace(edit from_above, 0), i => {
        room = Room(first + u32(i))
        from_side |= @doors[room.site()][Int(along)]
        from_above |= @doors[room.site()][Int(down)]
        visit(room, gone)
      })
    }
  }
}

// Says whether a clear move from a room may touch a checkpoint, in the group that begins `first`.
pub fn Rooms.may_reach(self, from: Room, first: Velocity, checkpoint: Checkpoint) -> Bool {
  var row = List<RoomSet>(), found = false
  @each_ahead(from, stride_of(first), edit row, (room, _) => {
    found = found or @has_any_of(room, checkpoint)
  })

  found
}

inline fn Rooms.has_any_of(self, room: Room, checkpoint: Checkpoint) -> Bool {
  corner = @coarse_grid.corner(@coarse_tile_of(room))
  (left, top) = (checkpoint.first.x - corner.x, checkpoint.first.y - corner.y)
  (right, bottom) = (checkpoint.last.x - corner.x, checkpoint.last.y - corner.y)
  if max(left, top) >= side * coarseness or min(right, bottom) < 0 { return false }

  for part, cells in @parts_of(room) {
    (x, y) = (part % coarseness * side, part / coarseness * side)
    if cells & tile.rectangle(left - x, top - y, right - x, bottom - y) != 0 { return true }
  }

  false
}
