// The bitboards of every velocity after a turn.
import ./block { Block, Board, Speeds }
import ./tile { side }

// Where a group's blocks are, and all the velocities that have sleds in any of them.
pub data Span { speeds: Speeds = 0, store: u32 = 0, start: u32 = 0, end: u32 = 0 }

// There's a span for each group. A store has the boards that one core wrote, one after another.
pub data Layer { stores: List<Board>, spans: List<Span> }

// Describes the last board in a store.
pub fn Span.of(board: Board, store: Int) -> Span {
  var speeds: Speeds = 0
  for patch in board.patches[board.start..board.end] { speeds |= patch.speeds }
  Span { speeds, store: u32(store), start: u32(board.start), end: u32(board.end) }
}

pub inline fn Span.size(self) -> Int { Int(@end) - Int(@start) }

pub inline fn Layer.blocks_of(self, group: Int) -> [Block] { @stores[@spans[group].store].blocks }

// The velocities of a group that are within those depths of the group that's (x, y) away from it.
pub inline fn edge(x: Int, y: Int, x_depth: Int, y_depth: Int) -> Speeds {
  tile.rectangle(
    if x > 0 { side - x_depth } else { 0 },
    if y > 0 { side - y_depth } else { 0 },
    if x < 0 { x_depth - 1 } else { side - 1 },
    if y < 0 { y_depth - 1 } else { side - 1 },
  )
}
