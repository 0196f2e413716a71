import ./rules
import ./samples { random_track }

test top_speed_in {
  1    => 0
  2    => 1
  3    => 1
  4    => 2
  991  => 44
  1035 => 44
  1036 => 45
}

// Picks a speed from -top to top.
fn speed_up_to(top: Int, choice: u8) -> Int { Int(choice) % (2 * top + 1) - top }

test "the wall masks agree with the referee" (seed: u64, east: u8, south: u8) {
  course = random_track(seed, 30, 24)
  terrain = Terrain(course)
  move = Velocity {
    x: speed_up_to(terrain.top_speed.x, east),
    y: speed_up_to(terrain.top_speed.y, south),
  }

  route = terrain.route(move)
  for y in 0..course.height {
    for x in 0..course.width {
      (at, cell) = terrain.grid.locate(Point { x, y })
      is_clear = rules.is_clear(course, Point { x: x - move.x, y: y - move.y }, move)
      lands = course.cell(x + move.x, y + move.y).ground is not :wall
      expect (terrain.clear_into(at, route) & cell != 0) == is_clear
      expect (terrain.lands_from(at, route) & cell != 0) == lands
    }
  }
}

type Speed = Int where -3 <= it <= 3

test "the steering mask agrees with the referee" (seed: u64, a: Speed, b: Speed, c: Speed) {
  course = random_track(seed, 20, 12)
  terrain = Terrain(course)
  (from, to) = (Velocity { x: a, y: b }, Velocity { x: c, y: b - each(0, 1) })
  mask = terrain.mask(terrain.footing(from, to))
  for y in 0..course.height {
    for x in 0..course.width {
      (at, cell) = terrain.grid.locate(Point { x, y })
      expect (mask[at] & cell != 0) == can_steer(course.cell(x, y).ground, from, to)
    }
  }
}
