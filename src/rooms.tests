import random
import ./drawing
import ./race { Race }
import ./rules
import ./samples { partitioned_track }
import ./sleds { open_place, random_group, random_moves }
import ./terrain { Kinds }
import ./track { Track }

// Returns the groups of open cells in a coarse tile that are joined by their sides.
fn plain_rooms(course: Track, corner: Point) -> List<List<Point>> {
  all = List.filled_by(32 * 32, i => Point { x: corner.x + i % 32, y: corner.y + i / 32 })
  var left = Set.of(all.filter(at => course.cell(at.x, at.y).ground is not :wall))
  all.filter_map(first => {
    var cells = List<Point>(), waiting: List<Point> = [first]
    while waiting.pop() is some(at) {
      if not left.has(at) { continue }
      _ = left.swap_remove(at)
      cells.push(at)
      for way in Direction.all { waiting.push(Point { x: at.x + way.x, y: at.y + way.y }) }
    }

    if cells.is_empty() { none } else { cells }
  })
}

test "a room has the cells that are joined within its tile, and just their ground" (seed: u64) {
  course = partitioned_track(seed, 64, 40)
  race = Race(course)
  corner = each(Point { x: 0, y: 0 }, Point { x: 32, y: 32 })
  var expected = plain_rooms(course, corner), seen = Set<Room>()
  if expected.size > 8 { expected = [expected.flat_map(cells => cells)] }

  for cells in expected {
    (room, _) = open_place(race, cells[0])
    var kinds = Kinds {}
    for at in cells {
      (home, cell) = open_place(race, at)
      expect home == room
      match course.cell(at.x, at.y).ground {
        :ice => kinds.ice |= cell
        :deep_snow => kinds.deep_snow |= cell
        else => kinds.packed_snow |= cell
      }
    }

    expect race.rooms.kinds[room.site()] == kinds
    seen.add(room)
  }

  expect seen.size == expected.size
}

test "a clear move may reach any checkpoint that it crosses" (seed: u64) {
  course = partitioned_track(seed, 70, 70)
  race = Race(course)
  var rng = random.new(seed)
  group = random_group(race.terrain, edit rng)
  for move in random_moves(race.terrain, group, 0, edit rng) {
    if not rules.is_clear(course, move.at, move.velocity) { continue }
    (room, _) = open_place(race, move.at)
    share = 1 + rng.below(4)
    at = Point { x: move.at.x + move.velocity.x / share, y: move.at.y + move.velocity.y / share }
    for direction in Direction.all {
      checkpoint = Checkpoint { name: 'A', direction, first: at, last: at }
      if rules.crossing(checkpoint, move.at, move.velocity) is none { continue }
      expect race.rooms.may_reach(room, race.terrain.groups.first(group), checkpoint)
    }
  }
}

test "a single line keeps a move from a checkpoint wherever it lies, unless it has a gap" {
  (above, gap) = (each(1..34), each("#", "."))
  course = drawing.parse("{"...\n".repeat(above - 1)}@..\n##{gap}\nFFF\nlap: F south")
  race = Race(course)
  (room, _) = open_place(race, course.starts[0])
  expect race.rooms.may_reach(room, Velocity { x: 0, y: 0 }, race.finish()) == (gap == ".")
}
