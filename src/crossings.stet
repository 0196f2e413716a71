// Finds the sleds in a tile whose moves cross checkpoints. For one velocity, each part of the rule
// is a straight line through the tile.
import ./rules { Velocity }
import ./tile { Cells, side }
import ./track { Checkpoint, Point }

// A tile's place on the track. Each of its cells covers `scale` cells of the track along each side.
pub data Area { corner: Point, scale: Int }

// Most blocks are far from the checkpoint or heading away, which their bounding boxes show. The
// group of velocities begins with `first`.
pub inline fn is_in_reach(checkpoint: Checkpoint, area: Area, first: Velocity) -> Bool {
  (corner, size) = (area.corner, side * area.scale)
  (speed_toward(checkpoint, Velocity { x: first.x + 1, y: first.y + 1 }) > 0)
    & (corner.x + min(first.x, 0) <= checkpoint.last.x)
    & (corner.x + max(first.x + side - 1, 0) + size > checkpoint.first.x)
    & (corner.y + min(first.y, 0) <= checkpoint.last.y)
    & (corner.y + max(first.y + side - 1, 0) + size > checkpoint.first.y)
}

// Returns the cells from which a move crosses the checkpoint. On the coarse grid it has every cell
// that covers one of those, and may have a few more at the line's ends.
pub inline fn crossing(checkpoint: Checkpoint, area: Area, move: Velocity) -> Cells {
  (way, corner) = (checkpoint.direction, area.corner)
  (speed, distance) = (speed_toward(checkpoint, move), distance_to(checkpoint, corner))
  if speed <= 0 { return 0 }
  reaching =
    area.half_plane(way.x, way.y, distance - 1) & area.half_plane(-way.x, -way.y, speed - distance)
  if reaching == 0 { return 0 }

  // The line's ends and the sled's drift along it, as in rules.crossing.
  (along_x, along_y) = (way.y.abs(), way.x.abs())
  low = (checkpoint.first.x - corner.x) * along_x + (checkpoint.first.y - corner.y) * along_y
  high = (checkpoint.last.x - corner.x) * along_x + (checkpoint.last.y - corner.y) * along_y
  drift = move.x * along_x + move.y * along_y
  (east, south) = (2 * (drift * way.x - speed * along_x), 2 * (drift * way.y - speed * along_y))
  reaching
    & area.half_plane(east, south, 2 * drift * distance - (2 * low - 1) * speed)
    & area.half_plane(-east, -south, (2 * high + 1) * speed - 2 * drift * distance)
}

// Returns the cells from which the move doesn't cross the next checkpoint. The rest are passed to
// `ahead`, with the count that they'll have after the move.
pub inline fn split(
  checkpoints: [Checkpoint],
  crossed: Size,
  corner: Point,
  move: Velocity,
  cells: Cells,
  ahead: fn(Size, Cells),
) -> Cells {
  area = Area { corner, scale: 1 }
  var through = cells & crossing(checkpoints[crossed], area, move), count = crossed + 1
  behind = cells & ~through
  while through != 0 {
    var further: Cells = 0
    if checkpoints.get(count) is some(next) {
      further = through & crossing(next, area, move)
      if further != 0 {
        further &= in_order(checkpoints[count - 1], next, corner, move)
      }
    }

    if further != through { ahead(count, through & ~further) }
    (through, count) = (further, count + 1)
  }

  behind
}

// Returns the cells from which a move reaches the first checkpoint's line before the second's.
fn in_order(first: Checkpoint, second: Checkpoint, corner: Point, move: Velocity) -> Cells {
  (first_speed, second_speed) = (speed_toward(first, move), speed_toward(second, move))
  tile.half_plane(
    first_speed * second.direction.x - second_speed * first.direction.x,
    first_speed * second.direction.y - second_speed * first.direction.y,
    first_speed * distance_to(second, corner) - second_speed * distance_to(first, corner) - 1,
  )
}

inline fn speed_toward(checkpoint: Checkpoint, move: Velocity) -> Int {
  move.x * checkpoint.direction.x + move.y * checkpoint.direction.y
}

inline fn distance_to(checkpoint: Checkpoint, from: Point) -> Int {
  (checkpoint.first.x - from.x) * checkpoint.direction.x
    + (checkpoint.first.y - from.y) * checkpoint.direction.y
}

// Returns the cells that cover any cell of the track where `east * x + south * y` is at most the
// limit, with x and y measured from the corner.
inline fn Area.half_plane(self, east: Int, south: Int, limit: Int) -> Cells {
  least_within = (@scale - 1) * (min(east, 0) + min(south, 0))
  tile.half_plane(east * @scale, south * @scale, limit - least_within)
}
