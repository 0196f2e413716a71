// A track on the coarse grid, with a quick test that rules out most of the moves that no sled
// makes.
import ./crossings { Area, is_in_reach }
import ./grid { Group, Groups, coarseness }
import ./race { Race }
import ./rooms { Room, Rooms }
import ./rules { Velocity }
import ./terrain { Terrain }
import ./tile { Cells, Edge, across, below, side }
import ./track { Checkpoint, Point }

// Some part of the way through any of a group's moves, a sled is within a square of `size` coarse
// cells. Its corner is that many tiles and cells on from the cell where the move starts.
data Probe { tiles: Int, right: Edge, down: Edge, size: Int }

// A probe's square is never larger than this. A group's sleds start up to 3 cells apart and spread
// by up to 8 more, which reaches into at most 4 coarse cells.
const max_probe = 4

// For each coarse tile and size, the corners of the squares that aren't all wall.
type NearOpen = List<[Cells; max_probe]>

// What's open to a move that may cross the finish of a fenced race.
data RunOff { finish: Checkpoint, near_open: NearOpen }

pub type Outline {
  pub readonly rooms: read Rooms,
  pub readonly groups: Groups,
  width: Size,
  height: Size,
  near_open: NearOpen,
  run_off: RunOff?,
  probes: List<List<Probe>>,
}

pub fn Outline.new(race: Race) -> Outline {
  Terrain { groups, width, height, .. } = race.terrain
  open = race.terrain.coarse_open()
  columns = Int(race.rooms.coarse_grid.columns)
  run_off = race.unfenced.map(unfenced => run_off_at(race.finish(), open, unfenced))
  probes = List.filled_by(groups.count(), group => {
    if groups.is_border(u32(group)) { [] } else { probes_for(groups.first(u32(group)), columns) }
  })

  near_open = squares_in(open, columns)
  Outline { rooms: race.rooms, groups, width, height, near_open, run_off, probes }
}

// A sled that has finished is on or beyond the line, so the fences before the line still count.
fn run_off_at(finish: Checkpoint, fenced: [Cells], unfenced: Terrain) -> RunOff {
  grid = unfenced.grid.coarse()
  var open = unfenced.coarse_open()
  for tile, edit cells in open {
    area = Area { corner: grid.corner(u32(tile)), scale: coarseness }
    cells = fenced[tile] | (cells & crossings.on_or_beyond(finish, area))
  }

  RunOff { finish, near_open: squares_in(open, Int(grid.columns)) }
}

fn squares_in(open: [Cells], columns: Int) -> NearOpen {
  var near_open = open.map(cells => [cells; max_probe])
  for size in 1..max_probe {
    for at in 0..near_open.size - columns - 1 {
      (here, south) = (near_open[at][size - 1], near_open[at + columns][size - 1])
      (east, south_east) = (near_open[at + 1][size - 1], near_open[at + columns + 1][size - 1])
      tall = here | below(here, south, 1)
      near_open[at][size] = tall | across(tall, east | below(east, south_east, 1), 1)
    }
  }

  near_open
}

fn probes_for(first: Velocity, columns: Int) -> List<Probe> {
  parts = max(first.x.abs(), first.y.abs()) / side + 1
  List.filled_by(parts, i => {
    ((left, right), (top, bottom)) = (span(first.x, i + 1, parts), span(first.y, i + 1, parts))
    Probe {
      tiles: top.floor_div(side) * columns + left.floor_div(side),
      right: left.floor_mod(side),
      down: top.floor_mod(side),
      size: max(right - left, bottom - top) + 1,
    }
  })
}

// Returns the least and the most coarse cells that a group's speeds cover in a part of a move.
fn span(first: Int, part: Int, whole: Int) -> (Int, Int) {
  (least, most) = ((first * part).floor_div(whole), -(-(first + side - 1) * part).floor_div(whole))
  (least.floor_div(coarseness), (most + coarseness - 1).floor_div(coarseness))
}

pub inline fn Outline.area(self, room: Room) -> Area {
  Area { corner: @rooms.coarse_grid.corner(@rooms.coarse_tile_of(room)), scale: coarseness }
}

// Says whether any move from a room may cross a checkpoint, in the group that begins `first`.
pub inline fn Outline.may_cross(self, checkpoint: Checkpoint, room: Room, first: Velocity) -> Bool {
  is_in_reach(checkpoint, @area(room), first) and @rooms.may_reach(room, first, checkpoint)
}

// Returns cells of a room. They include all from which a sled can make any of the group's moves.
pub fn Outline.possible(self, group: Group, room: Room) -> Cells {
  var cells = @rooms.open[room.site()]
  (coarse, area) = (@rooms.coarse_tile_of(room), @area(room))
  (first, columns) = (@groups.first(group), Int(@rooms.coarse_grid.columns))
  near_open = match @run_off {
    some(run_off) if is_in_reach(run_off.finish, area, first) => run_off.near_open[..]
    else => @near_open[..]
  }

  for Probe { tiles, right, down, size } in @probes[group] {
    (north, south) = (coarse + tiles, coarse + tiles + columns)
    west = below(near_open[north][size - 1], near_open[south][size - 1], down)
    east = below(near_open[north + 1][size - 1], near_open[south + 1][size - 1], down)
    cells &= across(west, east, right)
  }

  // It takes room to get up to speed.
  corner = area.corner
  cells & tile.rectangle(
    (run_up(first.x) - corner.x).floor_div(coarseness),
    (run_up(first.y) - corner.y).floor_div(coarseness),
    (@width - 1 - run_up(1 - side - first.x) - corner.x).floor_div(coarseness),
    (@height - 1 - run_up(1 - side - first.y) - corner.y).floor_div(coarseness),
  )
}

// How far a sled has come, at the least, before it makes a move of that speed.
inline fn run_up(speed: Int) -> Int {
  if speed > 0 { speed * (speed - 1) / 2 } else { 0 }
}

// Returns the rooms from which a group's moves can reach a checkpoint's bounding box.
pub fn Outline.rooms_near(self, checkpoint: Checkpoint, first: Velocity) -> List<Room> {
  grid = @rooms.coarse_grid
  (from, _) = grid.locate(Point {
    x: checkpoint.first.x - max(first.x + side - 1, 0),
    y: checkpoint.first.y - max(first.y + side - 1, 0),
  })

  (to, _) = grid.locate(Point {
    x: checkpoint.last.x - min(first.x, 0),
    y: checkpoint.last.y - min(first.y, 0),
  })

  var near = List<Room>()
  for row in from / grid.columns..=to / grid.columns {
    for column in from % grid.columns..=to % grid.columns {
      @rooms.each_in(u32(row * grid.columns + column), room => near.push(room))
    }
  }

  near
}
