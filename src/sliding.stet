// Shifts each of a group's bitboards by its own velocity.
//
// The velocities of a group are less than a tile apart, so they all read the same four blocks to
// make one of the result.
import cpu/simd512
import ./block { Board, Patch, Pile, Site, fill }
import ./grid { Group, Groups, coarseness }
import ./rooms { RoomSet, Rooms, stride_of }
import ./terrain { Terrain }
import ./tile { Cells, across, below, side }
import ./track { Point }

// A site of the result, and the slots of the 2 by 2 blocks that it's made from.
pub data Quad { site: Site = 0, slots: [u32; 4] = [0; 4] }

// The word of one velocity in each of those blocks.
data Words { north_west: Cells, north_east: Cells, south_west: Cells, south_east: Cells }

// Each of these empties the pile into `out`, and leaves `quads` as it found them, all blank.

// Takes sleds from where a move starts to where it ends.
pub simd fn forward(
  terrain: Terrain,
  group: Group,
  edit pile: Pile,
  edit quads: List<Quad>,
  edit out: Board,
) {
  first = terrain.groups.first(group)
  (east, south) = (-first.x / side - 1, -first.y / side - 1)
  count = list_quads(Int(terrain.grid.columns), east, south, edit pile, edit quads)
  slide(terrain.open, count, edit pile, edit quads, edit out, (words, lane, row) => {
    words.window(side - lane, side - row)
  })
}

// Takes sleds from where a move ends to where it starts.
pub simd fn backward(
  terrain: Terrain,
  group: Group,
  edit pile: Pile,
  edit quads: List<Quad>,
  edit out: Board,
) {
  first = terrain.groups.first(group)
  (east, south) = (first.x / side, first.y / side)
  count = list_quads(Int(terrain.grid.columns), east, south, edit pile, edit quads)
  slide(terrain.open, count, edit pile, edit quads, edit out, (words, lane, row) => {
    words.window(lane, row)
  })
}

// The same on the coarse grid, from room to room. Unless a speed is a whole number of coarse cells,
// a move from one of them can end in either of two.
pub simd fn coarse_backward(
  rooms: Rooms,
  groups: Groups,
  group: Group,
  edit pile: Pile,
  edit quads: List<Quad>,
  edit out: Board,
) {
  // The compiler has to see that `first` is a multiple of 8. If the caller passes it in, this
  // function takes a third longer.
  first = groups.first(group)
  (x, y) = (first.x / coarseness, first.y / coarseness)
  (right, down) = (x.floor_mod(side), y.floor_mod(side))

  // A sled starts anywhere from the near edge of its coarse cell to this far in.
  far_edge = coarseness - 1
  count = list_room_quads(rooms, stride_of(first), edit pile, edit quads)
  slide(rooms.open, count, edit pile, edit quads, edit out, (words, lane, row) => {
    (upper, lower) = (down + row / coarseness, down + (row + far_edge) / coarseness)
    west = below(words.north_west, words.south_west, upper)
      | below(words.north_west, words.south_west, lower)
    east = below(words.north_east, words.south_east, upper)
      | below(words.north_east, words.south_east, lower)
    across(west, east, right + lane / coarseness)
      | across(west, east, right + (lane + far_edge) / coarseness)
  })
}

inline fn Words.window(self, right: Int, down: Int) -> Cells {
  across(below(@north_west, @south_west, down), below(@north_east, @south_east, down), right)
}

// `pick` makes a quad's word for the velocity in a lane and a row. Sites that are all wall are left
// out.
inline fn slide(
  open: [Cells],
  count: Size,
  edit pile: Pile,
  edit quads: List<Quad>,
  edit out: Board,
  pick: fn(Words, Int, Int) -> Cells,
) {
  simd512.enable()
  out.clear()
  out.make_room(count)

  blocks = pile.board.blocks
  var end = out.start
  for place in quads[1..count] {
    (site, slots) = (place.site, place.slots)
    pile.slots[site] = 0
    if open[site] == 0 { continue }

    (north_west, north_east) = (blocks[slots[0]], blocks[slots[1]])
    (south_west, south_east) = (blocks[slots[2]], blocks[slots[3]])
    speeds = fill(edit out.blocks[end], (row, lane) => {
      words = Words {
        north_west: north_west[row][lane],
        north_east: north_east[row][lane],
        south_west: south_west[row][lane],
        south_east: south_east[row][lane],
      }

      pick(words, lane, row)
    })

    out.patches[end] = Patch { speeds, site }
    end += Int(speeds != 0)
  }

  out.end = end
  quads[1..count].fill(Quad {})
  pile.board.clear()
}

// Lists the tiles of the result from 1 up, and returns where the list ends. A tile's first block is
// that many tiles to the east and south of it.
inline fn list_quads(
  columns: Int,
  east: Int,
  south: Int,
  edit pile: Pile,
  edit quads: List<Quad>,
) -> Size {
  pile.unlink()
  quads.grow_to(4 * pile.board.end, Quad {})
  var end: u32 = 1
  for slot in 1..pile.board.end {
    patch = pile.board.patches[slot]
    if patch.speeds == 0 { continue }
    last = Int(patch.tile()) - south * columns - east
    for corner in 0..4 {
      tile = u32(last - corner / 2 * columns - corner % 2)
      place = place_for(tile, edit pile.slots, edit quads, edit end)
      quads[place].slots[corner] = u32(slot)
    }
  }

  end
}

// The same for rooms. Each only reads those that its sleds can get to, which may be several in one
// coarse tile.
inline fn list_room_quads(
  rooms: Rooms,
  stride: Point,
  edit pile: Pile,
  edit quads: List<Quad>,
) -> Size {
  pile.unlink()
  quads.grow_to(1, Quad {})
  back = Point { x: -stride.x, y: -stride.y }
  (east, south) = (stride.x - Int(stride.x > 0), stride.y - Int(stride.y > 0))
  var end: u32 = 1, row = List<RoomSet>()
  for slot in 1..pile.board.end {
    patch = pile.board.patches[slot]
    if patch.speeds == 0 { continue }
    rooms.each_ahead(patch.room(), back, edit row, (room, gone) => {
      (x, y) = (-gone.x - east, -gone.y - south)
      if not (0 <= x < 2 and 0 <= y < 2) { return }
      quads.grow_to(end + 1, Quad {})
      place = place_for(room.site(), edit pile.slots, edit quads, edit end)
      edit source = quads[place].slots[2 * y + x]
      source = u32(if source == 0 { slot } else { pile.board.add_union(source, slot) })
    })
  }

  end
}

// Returns a site's place in the list, and adds it at the end if it's new. That's hard to predict,
// so there's no branch on it.
inline fn place_for(site: Site, edit places: [u32], edit quads: [Quad], edit end: u32) -> u32 {
  known = places[site]
  is_new = u32(known == 0)
  place = known | (end & (0 -% is_new))
  end += is_new
  places[site] = place
  quads[place].site = site
  place
}
