// Random tracks for tests.
import random
import ./drawing
import ./track { Direction, Track }

// Each style lists the symbols that its cells are picked from.
const styles: List<Text> = [
  "........................................#",
  "............#",
  "..............................~~~***##",
  "....~~~~~~~~~~~~*",
  "....********~",
  "........................,,-:",
]

// Returns the track file that has those rows, and those checkpoints in its lap.
pub fn file_of(rows: [List<u8>], lap: [Text]) -> Text { "{text_of(rows)}\nlap: {lap.join(", ")}\n" }

// The last row is the lap.
fn rows_of(file: Str) -> List<List<u8>> { file.lines().map(row => copy row.bytes) }

fn text_of(rows: [List<u8>]) -> Text { rows.map(row => row.utf8_lossy()).join("\n") }

// Checkpoints never overlap each other or a start, so the file is always a valid one.
pub fn random_file(seed: u64, max_width: Int, max_height: Int) -> Text {
  var rng = random.new(seed)
  (width, height) = (3 + rng.below(max_width - 2), 3 + rng.below(max_height - 2))
  style = styles[rng.below(styles.size)]
  var rows = List.filled_by(height, _ => List.filled_by(width, _ => style[rng.below(style.size)]))

  var entries = List<Text>()
  for name in "ABCD".bytes[..1 + rng.below(4)] {
    is_column = rng.below(2) == 0
    (x, y) = (rng.below(width), rng.below(height))
    room = if is_column { height - y } else { width - x }
    line = List.filled_by(1 + rng.below(room), i => if is_column { (x, y + i) } else { (x + i, y) })
    if line.any(((column, row)) => rows[row][column].is_letter()) { continue }
    for (column, row) in line { rows[row][column] = name }

    ways: [Direction; 2] = if is_column { [:east, :west] } else { [:north, :south] }
    times = if rng.below(5) == 0 { 2 } else { 1 }
    for _ in 0..times { entries.push("{Char(name)} {ways[rng.below(2)].name}") }
  }

  for _ in 0..1 + rng.below(2) {
    var free = List<(Int, Int)>()
    for y, row in rows {
      for x, symbol in row {
        if not symbol.is_letter() { free.push((x, y)) }
      }
    }

    (x, y) = rng.choice(free) else return random_file(seed +% 1, max_width, max_height)
    rows[y][x] = '@'
  }

  rng.shuffle(edit entries)
  file_of(rows, entries)
}

pub fn random_track(seed: u64, max_width: Int, max_height: Int) -> Track {
  drawing.parse(random_file(seed, max_width, max_height))
}

// Mixed ground, crossed by thin walls at any angle. They have gaps, and are sometimes a tangle.
pub fn partitioned_track(seed: u64, width: Int, height: Int) -> Track {
  var rng = random.new(seed)
  var rows = List.filled_by(height, _ => List.filled_by(width, _ => "......~*"[rng.below(8)]))
  for _ in 0..(width + height) / (4 << rng.below(4)) {
    (left, top) = (rng.below(width), rng.below(height))
    (east, south) = [(4, 0), (0, 4), (4, rng.below(9) - 4), (rng.below(9) - 4, 4)][rng.below(4)]
    for i in -rng.below(60)..rng.below(60) {
      (x, y) = (left + i * east / 4, top + i * south / 4)
      if 0 <= x < width and 0 <= y < height and rng.below(50) != 0 { rows[y][x] = '#' }
    }
  }

  for i, name in "@AB".bytes {
    (x, y) = (rng.below(width), 3 * rng.below(height / 3) + i)
    for column in x..min(x + 1 + rng.below(20), width) { rows[y][column] = name }
  }

  drawing.parse(file_of(rows, ["A south", "B north"]))
}

// Puts some of the ground that's within three cells of the finish line off the course.
pub fn off_course_at_finish(file: Str, seed: u64) -> Text {
  checkpoints = drawing.parse(file).checkpoints
  finish = checkpoints[checkpoints.size - 1]
  var rng = random.new(seed), rows = rows_of(file)
  rarity = 2 + rng.below(5)
  for y in max(finish.first.y - 3, 0)..min(finish.last.y + 4, rows.size - 1) {
    for x in max(finish.first.x - 3, 0)..min(finish.last.x + 4, rows[y].size) {
      kind = ".~*".find(rows[y][x]) else continue
      if rng.below(rarity) == 0 { rows[y][x] = ",-:"[kind] }
    }
  }

  text_of(rows)
}

// Puts some of the walls and some of the ground off the course, so that one shortcut hides another.
pub fn with_gaps(file: Str, seed: u64) -> Text {
  var rng = random.new(seed), rows = rows_of(file)
  rarity = 3 + rng.below(12)
  for y in 0..rows.size - 1 {
    for edit symbol in rows[y] {
      kind = ".~*#".find(symbol) else continue
      if rng.below(rarity) == 0 { symbol = ",-:,"[kind] }
    }
  }

  text_of(rows)
}
