import random
import ./block { speeds_in }
import ./rules { Velocity, can_steer }
import ./samples { random_track }
import ./sleds { Move, moves_on, pile_of, random_group, random_moves }
import ./terrain { Terrain }

test "steering agrees with the referee" (seed: u64, way: Way, left_out: Speeds) {
  course = random_track(seed, 90, 60)
  terrain = Terrain(course, :drawn)
  var rng = random.new(seed), pile = Pile(terrain.grid.tile_count()), sources = List<Sources>()
  group = random_group(terrain, edit rng)
  moves = random_moves(terrain, group, 3, edit rng)
  boards = List.filled_by(terrain.groups.count(), i => pile_of(terrain, u32(i), moves).board)
  steering = Steering(terrain.groups, way)
  var layer = Layer { stores: boards.map(board => Store { board }), spans: [] }
  for i, edit store in layer.stores {
    layer.spans.push(steering.finish(terrain.kinds, u32(i), i, edit store))
  }

  steering.list_sources(layer, group, edit pile, edit sources)
  pile.board.in_strips((edit strip) => {
    strip.restrict(_ => ~left_out)
    steering.steer(terrain.kinds, layer, group, edit strip, edit sources)
  })

  var expected = Set<Move>()
  for move in moves {
    for i in 0..25 {
      other = Velocity { x: move.velocity.x + i % 5 - 2, y: move.velocity.y + i / 5 - 2 }
      (from, to) = if way is :forward { (move.velocity, other) } else { (other, move.velocity) }
      (home, bit) = terrain.groups.locate(other)
      if home != group or (left_out >> bit) & 1 == 1 { continue }
      if can_steer(course.cell(move.at.x, move.at.y).ground, from, to) {
        expected.add(Move { ..move, velocity: other })
      }
    }
  }

  pile.board.update((patch, edit block) => {
    expect speeds_in(block) & ~patch.speeds == 0
    speeds_in(block)
  })

  expect moves_on(terrain, group, pile.board) == expected
  expect sources.all(slots => slots == no_sources)
}
