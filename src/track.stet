// A racetrack on squared paper: its ground, its starting cells and its checkpoints.

// A cell, counted from 0 at the top left of the drawing.
pub data Point { x: Int, y: Int }

// People count columns and rows from 1, as their editors do.
pub fn Point.label(self) -> Text { "{@x + 1},{@y + 1}" }

pub type Ground = wall | packed_snow | ice | deep_snow

// Sleds may use ground that's off the course, but the designer doesn't mean them to.
pub data Cell { ground: Ground, is_off_course: Bool }

pub table Direction | x: Int | y: Int {
  north             | 0      | -1
  east              | 1      | 0
  south             | 0      | 1
  west              | -1     | 0
}

// A line through the centers of the cells from `first`, at its top or left end, to `last`. It lies
// at right angles to the direction in which it has to be crossed.
pub data Checkpoint { name: Char, direction: Direction, first: Point, last: Point }
  where first.x <= last.x and first.y <= last.y

// There's a symbol for each cell, row by row. The checkpoints are in order, with the finish last.
pub data Track {
  width: Size,
  height: Size,
  symbols: List<u8>,
  starts: List<Point>,
  checkpoints: List<Checkpoint>,
}

pub const wall_symbol: u8 = '#'
pub const blank: u8 = ' '

// This stands for a checkpoint's letter that isn't ASCII, so that every cell takes one byte.
pub const wide_letter: u8 = '?'

pub inline fn is_wall(symbol: u8) -> Bool { (symbol == wall_symbol) | (symbol == blank) }
pub inline fn is_ice(symbol: u8) -> Bool { (symbol == '~') | (symbol == '-') }
pub inline fn is_deep_snow(symbol: u8) -> Bool { (symbol == '*') | (symbol == ':') }

pub inline fn is_off_course(symbol: u8) -> Bool {
  (symbol == ',') | (symbol == '-') | (symbol == ':')
}

// Starts and checkpoints are on packed snow.
pub fn ground_of(symbol: u8) -> Ground {
  claim result == match symbol {
    '#' | ' ' => Ground.wall
    '~' | '-' => :ice
    '*' | ':' => :deep_snow
    else => :packed_snow
  }

  if is_wall(symbol) { return :wall }
  if is_ice(symbol) { return :ice }
  if is_deep_snow(symbol) { :deep_snow } else { :packed_snow }
}

// Everything beyond the drawing is wall.
pub fn Track.cell(self, x: Int, y: Int) -> Cell {
  claim if 0 <= x < @width and 0 <= y < @height {
    result.ground == ground_of(@symbols[y * @width + x])
      and result.is_off_course == (@symbols[y * @width + x] is ',' | '-' | ':')
  } else {
    result.ground is :wall and not result.is_off_course
  }

  symbol = if 0 <= x < @width and 0 <= y < @height { @symbols[y * @width + x] } else { blank }
  Cell { ground: ground_of(symbol), is_off_course: is_off_course(symbol) }
}

pub fn Track.row(self, y: Size) -> [u8] { @symbols[y * @width..(y + 1) * @width] }

pub fn Track.add_walls(edit self, cells: [Point]) {
  for at in cells { @symbols[at.y * @width + at.x] = wall_symbol }
}
