import random
import ./comparing { race_for }
import ./drawing
import ./model { Route, State }
import ./samples { random_file, off_course_at_finish }
import ./sleds { Move, moves_on, pile_of, random_group, random_moves }
import ./track { Point, Track }
import ./rules { Velocity }

// Expects the masks to keep just the moves that the plain solver's sled can make.
fn check_moves(course: Track, route: Route, crossed: Size, moves: [Move]) {
  race = race_for(route, course, Race(course))
  var paths: model.Paths = Map(), kept = Set<Move>()
  for group in Set.of(moves.map(move => race.terrain.groups.locate(move.velocity).0)) {
    var pile = pile_of(race.terrain, group, moves)
    keep_allowed(race, crossed, group, edit pile.board)
    kept.add_all(moves_on(race.terrain, group, pile.board))
  }

  for move in moves {
    from = State { x: move.at.x, y: move.at.y, east: 0, south: 0, crossed }
    to = model.slide(course, route, edit paths, from, move.velocity.x, move.velocity.y)
    expect kept.has(move) == (to is not none)
  }
}

test "it agrees with the plain solver about fast moves across the finish" (
  seed: u64,
  route: Route,
) {
  course = drawing.parse(off_course_at_finish(random_file(seed, 90, 60), seed))
  race = Race(course)
  (terrain, finish) = (race.terrain, race.finish())
  var rng = random.new(seed)
  moves = random_moves(terrain, random_group(terrain, edit rng), 0, edit rng).map(move => {
    (velocity, tenths) = (move.velocity, rng.below(11))
    x = finish.first.x + rng.below(finish.last.x - finish.first.x + 1) - velocity.x * tenths / 10
    y = finish.first.y + rng.below(finish.last.y - finish.first.y + 1) - velocity.y * tenths / 10
    Move { at: Point { x, y }, velocity }
  })

  for crossed in 0..course.checkpoints.size { check_moves(course, route, crossed, moves) }
}

test "it agrees with the plain solver about every move past the ends of a line" {
  rows = each(
    ".....,,\n....,,,\n@.A.F,,\n....,,#\n.....,,",
    "....,..\n.......\n@.A.F.,\n.......\n....,..",
  )

  course = drawing.parse("{rows}\nlap: F east, A east, F east")
  moves = List.filled_by(4 * 5 * 6 * 9, i => Move {
    at: Point { x: i % 4, y: i / 4 % 5 },
    velocity: Velocity { x: 1 + i / 20 % 6, y: i / 120 - 4 },
  })

  check_moves(course, :on_course, each(0..3), moves)
}
