test top_speed_in {
  1    => 0
  2    => 1
  3    => 1
  4    => 2
  991  => 44
  1035 => 44
  1036 => 45
}

test "a cell is found in its tile, and in the coarse tile that covers that" (x: u8, y: u8) {
  grid = Grid.new(256, 300)
  (at, cell) = grid.locate(Point { x, y })
  expect grid.corner(at) == Point { x: x - x % 8, y: y - y % 8 }
    and cell == tile.single(x % 8, y % 8)

  (coarse, _) = grid.coarse().locate(Point { x, y })
  expect grid.coarse_tile(at) == coarse
  expect grid.corner(grid.tile_within(coarse, 0)) == grid.coarse().corner(coarse)
  expect grid.tile_within(coarse, grid.part_of(at)) == at
}

test "every speed that a track has room for is in a group" (length: u16) {
  groups = Groups.new(length, 40)
  move = Velocity { x: each(-1, 1) * top_speed_in(length), y: each(-8, 0, 8) }
  (group, bit) = groups.locate(move)
  expect not groups.is_border(group) and velocity_at(groups.first(group), bit) == move
}
