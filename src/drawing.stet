// Reads a track file, which is a drawing and then the lap, as in `lap: A east, F north`.
import unicode
import ./track { Checkpoint, Direction, Point, Track, blank, wide_letter }

const lap_prefix = "lap:"
const entry_ends = ascii_set(",;")
const start_symbol: Char = '@'
const ground_symbols = ascii_set("# .,~-*:")

pub type Mistake =
  | unknown_symbol(Point)
  | no_start
  | no_lap_list
  | second_lap(line: Int)
  | checkpoint_in_comment(line: Int)
  | bad_checkpoint(Text)
  | not_drawn(Char)
  | not_a_line(Char, Direction)
  | not_in_lap(Char)

pub fn Mistake.message(self) -> Text {
  match self {
    :unknown_symbol(at) => "the symbol at {at.label()} is unknown"
    :no_start => "there's no start: draw one as {start_symbol}"
    :no_lap_list => "the drawing needs a line below it such as `lap: A east, F north`"
    :second_lap(line) => "line {line} is a second `lap:` line, so remove one or join their lists"
    :checkpoint_in_comment(line) => "the comment on line {line} begins with a checkpoint, "
      + "so use a comma, or put the comment on its own line"
    :bad_checkpoint(entry) =>
      "expected a capital letter and north, east, south or west, but found `{entry}`"
    :not_drawn(name) => "checkpoint {name} is in the lap but isn't drawn"
    :not_a_line(name, direction) => {
      shape = if direction.x == 0 { "row" } else { "column" }
      "checkpoint {name} is crossed going {direction.name}, so draw it as one unbroken {shape}"
    }
    :not_in_lap(name) => "checkpoint {name} is drawn but isn't in the lap"
  }
}

pub fn parse(file: Str) -> Track {
  lines = file.trim_prefix("\u{feff}").lines()
  lap_row = lines.find_where(line => line.starts_with(lap_prefix)) else fail Mistake.no_lap_list
  last_row = lines[..lap_row].find_last_where(row => not row.is_blank()) else fail Mistake.no_start
  rows = lines[..last_row + 1]
  width = rows.map(row => row.char_count()).max() else 0

  var symbols = List<u8>(), starts = List<Point>(), marks = Map<Char, List<Point>>()
  symbols.reserve(width * rows.size)
  for y, row in rows {
    var rest = row.bytes
    loop {
      run = rest.skip(0, ground_symbols)
      symbols.extend(rest[..run])
      (symbol, size) = rest.decode_char(run) else break
      rest = rest[run + size..]

      at = Point { x: symbols.size - y * width, y }
      if symbol == start_symbol {
        starts.push(at)
      } else if unicode.is_upper(symbol) {
        marks.get_or_insert(symbol, []).push(at)
      } else {
        fail Mistake.unknown_symbol(at)
      }

      symbols.push(if size == 1 { u8(Int(symbol)) } else { wide_letter })
    }

    symbols.grow_to((y + 1) * width, blank)
  }

  if starts.is_empty() { fail Mistake.no_start }
  checkpoints = parse_lap(lines, lap_row, marks)
  for name, _ in marks {
    if not checkpoints.any(checkpoint => checkpoint.name == name) { fail Mistake.not_in_lap(name) }
  }

  Track { width, height: rows.size, symbols, starts, checkpoints }
}

// Commas or line breaks separate the checkpoints, and a semicolon starts a comment.
fn parse_lap(lines: [Str], lap_row: Size, marks: Map<Char, List<Point>>) -> List<Checkpoint> {
  var checkpoints = List<Checkpoint>()
  for row in lap_row..lines.size {
    line = lines[row]
    if row > lap_row and line.starts_with(lap_prefix) { fail Mistake.second_lap(row + 1) }

    (list, comment) = line.trim_prefix(lap_prefix).cut(';')
    entries = list.split(',').filter(entry => not entry.is_blank())
    for entry in entries { checkpoints.push(parse_checkpoint(entry.trim(), marks)) }
    if not entries.is_empty() and comment is some(text) and begins_with_checkpoint(text) {
      fail Mistake.checkpoint_in_comment(row + 1)
    }
  }

  if checkpoints.is_empty() { fail Mistake.no_lap_list }
  checkpoints
}

fn begins_with_checkpoint(comment: Str) -> Bool {
  parse_entry(comment.split_in(entry_ends)[0]) is not none
}

// Reads a capital letter and a direction, whether or not the letter is drawn.
fn parse_entry(entry: Str) -> (Char, Direction)? {
  [letter, heading] = entry.words().list() else return none
  [name] = letter.char_list() else return none
  if not unicode.is_upper(name) { return none }
  (name, try Direction.from_name(heading))
}

// The marks are the cells that have each letter, in reading order.
fn parse_checkpoint(entry: Str, marks: Map<Char, List<Point>>) -> Checkpoint {
  (name, direction) = parse_entry(entry) else fail Mistake.bad_checkpoint(entry)
  points = marks.get(name) else fail Mistake.not_drawn(name)
  first = points[0]
  for i, point in points {
    expected = Point { x: first.x + i * direction.y.abs(), y: first.y + i * direction.x.abs() }
    if point != expected { fail Mistake.not_a_line(name, direction) }
  }

  Checkpoint { name, direction, first, last: points[points.size - 1] }
}
