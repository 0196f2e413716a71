// Finds the sleds in a tile whose moves cross checkpoints. For one velocity, each part of the rule
// is a straight line through the tile.
import ./grid { coarseness }
import ./rules { Velocity, approach, count_after, crosses, gap, has_reached, is_next, is_sooner }
import ./tile { Cells, has, side }
import ./track { Checkpoint, Point }

// A tile's place on the track. Each of its cells covers `scale` cells of the track along each side.
pub data Area { corner: Point, scale: Int }

// Most blocks are far from the checkpoint or heading away, which their bounding boxes show. The
// group of velocities begins with `first`.
pub inline fn is_in_reach(checkpoint: Checkpoint, area: Area, first: Velocity) -> Bool {
  (corner, size) = (area.corner, side * area.scale)
  (speed_toward(checkpoint, Velocity { x: first.x + 1, y: first.y + 1 }) > 0)
    & (corner.x + min(first.x, 0) <= checkpoint.last.x)
    & (corner.x + max(first.x + side - 1, 0) + size > checkpoint.first.x)
    & (corner.y + min(first.y, 0) <= checkpoint.last.y)
    & (corner.y + max(first.y + side - 1, 0) + size > checkpoint.first.y)
}

// No block is passed over if one of its moves crosses the checkpoint.
pub proof fn every_crossing_is_in_reach(
  checkpoint: Checkpoint,
  area: Area,
  first: Velocity,
  from: Point,
  move: Velocity,
) {
  require first.x % side == 0, first.x <= move.x < first.x + side
  require first.y % side == 0, first.y <= move.y < first.y + side
  require 0 <= from.x - area.corner.x < side * area.scale
  require 0 <= from.y - area.corner.y < side * area.scale
  require crosses(checkpoint, from.x, from.y, move)
  claim is_in_reach(checkpoint, area, first)
}

// Returns the cells from which a move crosses the checkpoint. On the coarse grid it has every cell
// that covers one of those, and may have a few more at the line's ends.
pub inline fn crossing(checkpoint: Checkpoint, area: Area, move: Velocity) -> Cells {
  claim if area.scale == 1 {
    every y in 0..8 {
      every x in 0..8 {
        has(result, x, y) == crosses(checkpoint, area.corner.x + x, area.corner.y + y, move)
      }
    }
  }

  claim if area.scale == coarseness {
    every y in 0..32 {
      every x in 0..32 {
        if crosses(checkpoint, area.corner.x + x, area.corner.y + y, move) {
          has(result, x / coarseness, y / coarseness)
        }
      }
    }
  }

  (way, corner) = (checkpoint.direction, area.corner)
  (speed, distance) = (speed_toward(checkpoint, move), distance_to(checkpoint, corner))
  if speed <= 0 { return 0 }
  reaching =
    area.half_plane(way.x, way.y, distance - 1) & area.half_plane(-way.x, -way.y, speed - distance)
  if reaching == 0 { return 0 }

  // The line's ends and the sled's drift along it, as in rules.crossing.
  (along_x, along_y) = (way.y.abs(), way.x.abs())
  low = (checkpoint.first.x - corner.x) * along_x + (checkpoint.first.y - corner.y) * along_y
  high = (checkpoint.last.x - corner.x) * along_x + (checkpoint.last.y - corner.y) * along_y
  drift = move.x * along_x + move.y * along_y
  (east, south) = (2 * (drift * way.x - speed * along_x), 2 * (drift * way.y - speed * along_y))
  prove every y in 0..32 {
    every x in 0..32 {
      crosses(checkpoint, corner.x + x, corner.y + y, move)
        == (way.x * x + way.y * y <= distance - 1
          and -way.x * x + -way.y * y <= speed - distance
          and east * x + south * y <= 2 * drift * distance - (2 * low - 1) * speed
          and -east * x + -south * y <= (2 * high + 1) * speed - 2 * drift * distance)
    }
  }

  reaching
    & area.half_plane(east, south, 2 * drift * distance - (2 * low - 1) * speed)
    & area.half_plane(-east, -south, (2 * high + 1) * speed - 2 * drift * distance)
}

// Returns the cells from which the move doesn't cross the next checkpoint. The rest are passed to
// `ahead`, with the count that they'll have after the move.
pub inline fn split(
  checkpoints: [Checkpoint],
  crossed: Size,
  corner: Point,
  move: Velocity,
  cells: Cells,
  ahead: fn(Size, Cells),
) -> Cells {
  // A sled is handed on only with the referee's count, and none is lost.
  claim before hand_on(count, handed, _) {
    every y in 0..8 {
      every x in 0..8 {
        has(handed, x, y)
          == (has(cells, x, y)
            and count
              == count_after(checkpoints, crossed, crossed, corner.x + x, corner.y + y, move))
      }
    }
  } except [ahead]

  claim every y in 0..8 {
    every x in 0..8 {
      has(result, x, y)
        == (has(cells, x, y)
          and count_after(checkpoints, crossed, crossed, corner.x + x, corner.y + y, move)
            == crossed)
    }
  }

  claim every y in 0..8 {
    every x in 0..8 {
      if has(cells, x, y) { has(result, x, y) or is_handed_on(x, y) }
    }
  } except [ahead]

  area = Area { corner, scale: 1 }
  var through = cells & crossing(checkpoints[crossed], area, move), count = crossed + 1
  behind = cells & ~through
  while through != 0 {
    invariant crossed < count and (through == 0 or count <= checkpoints.size)
    invariant every y in 0..8 {
      every x in 0..8 {
        has(through, x, y)
          == (has(cells, x, y)
            and count
              <= count_after(checkpoints, crossed, crossed, corner.x + x, corner.y + y, move))
      }
    }

    invariant every y in 0..8 {
      every x in 0..8 {
        if has(cells, x, y) {
          has(behind, x, y) or has(through, x, y) or is_handed_on(x, y)
        }
      }
    }

    var further: Cells = 0
    if checkpoints.get(count) is some(next) {
      further = through & crossing(next, area, move)
      if further != 0 {
        further &= in_order(checkpoints[count - 1], next, corner, move)
      }
    }

    prove every y in 0..8 {
      every x in 0..8 {
        has(further, x, y)
          == (has(through, x, y)
            and is_next(checkpoints, crossed, count, corner.x + x, corner.y + y, move))
      }
    }

    if further != through { hand_on(count, through & ~further, ahead) }
    (through, count) = (further, count + 1)
  }

  behind
}

// The claims of `split` can only see calls of `ahead` that go through this.
inline fn hand_on(count: Size, cells: Cells, ahead: fn(Size, Cells)) { ahead(count, cells) }

spec fn is_handed_on(x: Int, y: Int) -> Bool {
  any hand_on(_, cells, _) returned _ { has(cells, x, y) }
}

// Returns the cells from which a move reaches the first checkpoint's line before the second's.
fn in_order(first: Checkpoint, second: Checkpoint, corner: Point, move: Velocity) -> Cells {
  claim every y in 0..8 {
    every x in 0..8 {
      has(result, x, y) == is_sooner(first, second, corner.x + x, corner.y + y, move)
    }
  }

  (first_speed, second_speed) = (speed_toward(first, move), speed_toward(second, move))
  tile.half_plane(
    first_speed * second.direction.x - second_speed * first.direction.x,
    first_speed * second.direction.y - second_speed * first.direction.y,
    first_speed * distance_to(second, corner) - second_speed * distance_to(first, corner) - 1,
  )
}

// Returns the cells that cover any that's level with the checkpoint's line, or beyond it.
pub inline fn on_or_beyond(checkpoint: Checkpoint, area: Area) -> Cells {
  claim if area.scale == coarseness {
    every y in 0..32 {
      every x in 0..32 {
        if gap(checkpoint, area.corner.x + x, area.corner.y + y) <= 0 {
          has(result, x / coarseness, y / coarseness)
        }
      }
    }
  }

  way = checkpoint.direction
  area.half_plane(-way.x, -way.y, -distance_to(checkpoint, area.corner))
}

// `step` is a cell that a move touches, counted from where it starts. Of the cells from which it
// crosses the checkpoint, this has those from which it touches that one at or before the crossing.
pub inline fn touching_by(
  checkpoint: Checkpoint,
  corner: Point,
  move: Velocity,
  step: Point,
) -> Cells {
  claim every y in 0..8 {
    every x in 0..8 {
      distance = gap(checkpoint, corner.x + x, corner.y + y)
      has(result, x, y) == has_reached(move, distance, approach(checkpoint, move), step.x, step.y)
    }
  }

  reaching_by(checkpoint, corner, move, move.x.abs(), step.x.abs())
    & reaching_by(checkpoint, corner, move, move.y.abs(), step.y.abs())
}

// The same along one axis, where the move has that speed and the cell is that far away.
inline fn reaching_by(
  checkpoint: Checkpoint,
  corner: Point,
  move: Velocity,
  speed: Int,
  away: Int,
) -> Cells {
  claim every y in 0..8 {
    every x in 0..8 {
      distance = gap(checkpoint, corner.x + x, corner.y + y)
      has(result, x, y) == ((2 * away - 1) * approach(checkpoint, move) <= 2 * speed * distance)
    }
  }

  tile.half_plane(
    2 * speed * checkpoint.direction.x,
    2 * speed * checkpoint.direction.y,
    2 * speed * distance_to(checkpoint, corner) - (2 * away - 1) * speed_toward(checkpoint, move),
  )
}

inline fn speed_toward(checkpoint: Checkpoint, move: Velocity) -> Int {
  claim result == approach(checkpoint, move)

  move.x * checkpoint.direction.x + move.y * checkpoint.direction.y
}

inline fn distance_to(checkpoint: Checkpoint, from: Point) -> Int {
  claim result == gap(checkpoint, from.x, from.y)

  (checkpoint.first.x - from.x) * checkpoint.direction.x
    + (checkpoint.first.y - from.y) * checkpoint.direction.y
}

// Returns the cells that cover any cell of the track where `east * x + south * y` is at most the
// limit, with x and y measured from the corner.
inline fn Area.half_plane(self, east: Int, south: Int, limit: Int) -> Cells {
  claim if @scale == 1 {
    every y in 0..8 {
      every x in 0..8 { has(result, x, y) == (east * x + south * y <= limit) }
    }
  }

  claim if @scale == coarseness {
    every y in 0..32 {
      every x in 0..32 {
        if east * x + south * y <= limit { has(result, x / coarseness, y / coarseness) }
      }
    }
  }

  least_within = (@scale - 1) * (min(east, 0) + min(south, 0))
  tile.half_plane(east * @scale, south * @scale, limit - least_within)
}
