// Writes what the solver found, for the track's designer.
import unicode
import ./findings { Findings, Perfect }
import ./perfect { UsedCell }
import ./rules { Sled, Velocity }
import ./search { NoLap }
import ./shortcuts { Shortcut }
import ./survey { Rating, Survey }
import ./track { Checkpoint, Point, Track, blank, wide_letter }

const passed_mark: u8 = '+'
const stop_mark: u8 = 'o'
const shortcut_mark: u8 = '!'

const no_shortcuts = "Shortcuts: none. No perfect lap leaves the course.\n"

// A drawing is passed on in pieces of about this many bytes.
const piece_size = 1 << 16

// What to draw in place of a cell's symbol.
data Mark { at: Point, symbol: u8 }

// Passes the report to `add`, a piece at a time.
pub fn write<E>(track: Track, findings: Findings, add: fn([u8]) fails E) {
  Perfect { par, line, footprint, .. } = findings.perfect
  add("Par: {turns(par)}\n\n")
  write_line(track, "A racing line", line, add)
  add("\nPerfect laps use {footprint.size.with_noun("cell", "cells")}. ")
  add("They stop on {Char(stop_mark)} and pass over {Char(passed_mark)}:\n")
  draw(track, footprint.map(cell => footprint_mark(track, cell)), add)
  add("\n{shortcut_list(findings)}")
}

// The same for the report on shortcuts.
pub fn write_survey<E>(track: Track, survey: Survey, add: fn([u8]) fails E) {
  par_on_course = survey.par_on_course()
  add("Par: {turns(survey.par)}\n")
  add("Best lap on the course: {par_on_course.map(turns) else "none"}\n\n")
  if survey.ratings.is_empty() {
    add(no_shortcuts)
  } else {
    marks = shortcut_marks(survey.ratings)
    add("Shortcuts use {marks.size.with_noun("cell", "cells")}, marked {Char(shortcut_mark)}:\n")
    draw(track, marks, add)
    add("\n{survey.ratings.map(rating => rating_line(rating, par_on_course)).join("")}")
  }

  if survey.line is some(line) {
    add("\n")
    write_line(track, "A racing line on the course", line, add)
  }
}

fn write_line<E>(track: Track, title: Str, line: [Sled], add: fn([u8]) fails E) {
  add("{title}, with the last digit of each turn where it ends:\n")
  draw(track, line_marks(line), add)
  add("\n{line_table(track, line)}")
}

pub fn no_lap(track: Track, stuck: NoLap) -> Text {
  missed = describe(track.checkpoints[stuck.crossed])
  "there's no lap: no sled can cross checkpoint {stuck.crossed + 1}, {missed}"
}

pub fn turns(count: Int) -> Text { count.with_noun("turn", "turns") }

fn describe(checkpoint: Checkpoint) -> Text { "{checkpoint.name} {checkpoint.direction.name}" }

// Where the line crosses itself, a later turn's digit covers an earlier one.
fn line_marks(line: [Sled]) -> List<Mark> {
  var marks = List<Mark>()
  for turn in 1..line.size {
    from = line[turn - 1].at
    for step in path_of(line[turn].velocity) {
      at = Point { x: from.x + step.x, y: from.y + step.y }
      if at != line[0].at { marks.push(Mark { at, symbol: passed_mark }) }
    }
  }

  for turn in 1..line.size {
    marks.push(Mark { at: line[turn].at, symbol: "0123456789"[turn % 10] })
  }

  marks.sort_by_int(mark => mark.at.y)
  marks
}

// Returns the cells that a move from (0, 0) touches, by following it from each into the next.
fn path_of(move: Velocity) -> List<Point> {
  (across, down) = (move.x.abs(), move.y.abs())
  var path: List<Point> = [Point { x: 0, y: 0 }], x = 0, y = 0
  while x < across or y < down {
    // This is negative if the move leaves the cell by its side, and 0 if by its corner.
    exit = (2 * x + 1) * down - (2 * y + 1) * across
    if exit == 0 { path.extend([Point { x: x + 1, y }, Point { x, y: y + 1 }]) }
    if exit <= 0 { x += 1 }
    if exit >= 0 { y += 1 }
    path.push(Point { x, y })
  }

  path.map(step => Point { x: step.x * move.x.sign(), y: step.y * move.y.sign() })
}

fn line_table(track: Track, line: [Sled]) -> Text {
  var rows: List<List<Text>> = [["turn", "velocity", "cell", "crosses"]], crossed: Size = 0
  for turn, sled in line {
    Velocity { x, y } = sled.velocity
    var row: List<Text> = ["{turn}", "{x},{y}", sled.at.label()]
    if sled.crossed > crossed {
      row.push(track.checkpoints[crossed..sled.crossed].map(describe).join(", "))
    }

    rows.push(row)
    crossed = sled.crossed
  }

  unicode.format_table(rows, [:right, :right, :right])
}

fn footprint_mark(track: Track, cell: UsedCell) -> Mark {
  at = cell.at
  if cell.is_shortcut(track) { return Mark { at, symbol: shortcut_mark } }
  Mark { at, symbol: if cell.is_stop { stop_mark } else { passed_mark } }
}

fn shortcut_list(findings: Findings) -> Text {
  (found, par) = (findings.perfect.shortcuts, findings.perfect.par)
  if found.is_empty() { return no_shortcuts }

  var text =
    "Shortcuts, where a perfect lap leaves the course, are marked {Char(shortcut_mark)} above:\n"
  for shortcut in found { text.add("  {name_of(shortcut)}\n") }

  text + match findings.par_on_course {
    none => "No lap stays on the course.\n"
    some(on_course) if on_course == par =>
      "They save nothing, since a lap on the course also takes the par.\n"
    some(on_course) => "They save {turns(on_course - par)}. The best lap on the course takes {on_course.with_commas()}.\n"
  }
}

fn name_of(shortcut: Shortcut) -> Text {
  "{shortcut.cells.size.with_noun("cell", "cells")} at {shortcut.first.label()}"
}

fn shortcut_marks(ratings: [Rating]) -> List<Mark> {
  var marks = ratings.flat_map(rating => {
    rating.shortcut.cells.map(at => Mark { at, symbol: shortcut_mark })
  })

  marks.sort_by_int(mark => mark.at.y)
  marks
}

fn rating_line(rating: Rating, par_on_course: Int?) -> Text {
  alone: Text = match (rating.alone, par_on_course) {
    (none, _) => "gives no lap"
    (some(par), none) => "gives a lap of {turns(par)}"
    (some(par), some(on_course)) if par == on_course => "saves nothing"
    (some(par), some(on_course)) => "saves {turns(on_course - par)}"
  }

  without = rating.without.map(par => "the par is {turns(par)}") else "there's no lap"
  "  {name_of(rating.shortcut)}: alone it {alone}, and without it {without}\n"
}

// Writes the designer's drawing with the marks, which are sorted by row. A later one covers an
// earlier one.
fn draw<E>(track: Track, marks: [Mark], add: fn([u8]) fails E) {
  wide_letters = wide_letters_of(track)
  var piece = List<u8>(), next: Size = 0
  for y in 0..track.height {
    start = piece.size
    piece.extend(track.row(y))
    while next < marks.size and marks[next].at.y == y {
      piece[start + marks[next].at.x] = marks[next].symbol
      next += 1
    }

    while piece.size > start and piece[piece.size - 1] == blank { piece.pop() }
    if not wide_letters.is_empty() {
      for x, symbol in piece.split_off(start) {
        if symbol == wide_letter {
          piece.extend("{wide_letters[Point { x, y }]}")
        } else {
          piece.push(symbol)
        }
      }
    }

    piece.push('\n')
    if piece.size >= piece_size {
      add(piece)
      piece.clear()
    }
  }

  add(piece)
}

// Returns the cells of the checkpoints whose letters aren't ASCII.
fn wide_letters_of(track: Track) -> Map<Point, Char> {
  var letters = Map<Point, Char>()
  for Checkpoint { name, first, last, .. } in track.checkpoints {
    if name.utf8_size() == 1 { continue }
    for y in first.y..=last.y {
      for x in first.x..=last.x { letters[Point { x, y }] = name }
    }
  }

  letters
}
