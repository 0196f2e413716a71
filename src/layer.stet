// The bitboards of every velocity after a turn.
import ./block { Block, Board, Speeds }
import ./tile { side }

// A set of the eight groups around one, in reading order.
pub type Neighbors = u8

// Where a group's blocks are, and the neighbors that any of their sleds may steer into.
pub data Span { spills: Neighbors = 0, store: u32 = 0, start: u32 = 0, end: u32 = 0 }

// The boards that one core wrote, one after another. For each slot, `spills` has the neighbors that
// its sleds may steer into, and it has room to be read 64 at a time.
pub data Store { board: Board = Board {}, spills: List<Neighbors> = [] }

// There's a span for each group.
pub data Layer { stores: List<Store>, spans: List<Span> }

// How far each neighbor is across and down.
pub const neighbors: [(Int, Int); 8] = [
  (-1, -1),
  (0, -1),
  (1, -1),
  (-1, 0),
  (1, 0),
  (-1, 1),
  (0, 1),
  (1, 1),
]

// Returns the neighbor that's the other way. They're in reading order, so it's as far from the end
// of the list as this one is from the start.
pub inline fn opposite(neighbor: Int) -> Int { neighbors.size - 1 - neighbor }

expect List.filled_by(8, i => neighbors[opposite(i)]) == neighbors.map(((x, y)) => (-x, -y))

pub inline fn Span.size(self) -> Int { Int(@end) - Int(@start) }

pub inline fn Layer.blocks_of(self, group: Int) -> [Block] {
  @stores[@spans[group].store].board.blocks
}

// The velocities of a group that are within those depths of the group that's (x, y) away from it.
pub inline fn edge(x: Int, y: Int, x_depth: Int, y_depth: Int) -> Speeds {
  tile.rectangle(
    if x > 0 { side - x_depth } else { 0 },
    if y > 0 { side - y_depth } else { 0 },
    if x < 0 { x_depth - 1 } else { side - 1 },
    if y < 0 { y_depth - 1 } else { side - 1 },
  )
}
