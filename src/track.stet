// A racetrack on squared paper: its ground, its starting cells and its checkpoints.

// A cell, counted from 0 at the top left of the drawing.
pub data Point { x: Int, y: Int }

// People count columns and rows from 1, as their editors do.
pub fn Point.label(self) -> Text { "{@x + 1},{@y + 1}" }

pub type Ground = wall | packed_snow | ice | deep_snow

// The symbol is the one that the designer drew. Sleds may use ground that's off the course, but the
// designer doesn't mean them to.
pub data Cell { symbol: Char, ground: Ground, is_off_course: Bool = false }

pub table Direction | x: Int | y: Int {
  north             | 0      | -1
  east              | 1      | 0
  south             | 0      | 1
  west              | -1     | 0
}

// A line through the centers of the cells from `first`, at its top or left end, to `last`. It lies
// at right angles to the direction in which it has to be crossed.
pub data Checkpoint { name: Char, direction: Direction, first: Point, last: Point }

// The cells are listed row by row, and the checkpoints in order, with the finish last.
pub data Track {
  width: Size,
  height: Size,
  cells: List<Cell>,
  starts: List<Point>,
  checkpoints: List<Checkpoint>,
}

pub const blank = Cell { symbol: ' ', ground: :wall }

// Everything beyond the drawing is wall.
pub fn Track.cell(self, x: Int, y: Int) -> Cell {
  if 0 <= x < @width and 0 <= y < @height { @cells[y * @width + x] } else { blank }
}
