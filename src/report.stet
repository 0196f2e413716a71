// Writes what the solver found, for the track's designer.
import unicode
import ./perfect { Footprint, Laps }
import ./rules { Sled, Velocity }
import ./search { NoLap }
import ./shortcuts { is_shortcut }
import ./terrain
import ./track { Checkpoint, Point, Track }

const passed_mark: Char = '+'
const stop_mark: Char = 'o'
const shortcut_mark: Char = '!'

pub fn write(track: Track, laps: Laps) -> Text {
  line = laps.racing_line(track)
  footprint = laps.footprint()
  sections: List<Text> = [
    "Par: {turns(laps.par())}\n",
    line_map(track, line),
    line_table(track, line),
    footprint_map(track, footprint),
    shortcut_list(track, footprint, laps.par()),
  ]

  sections.join("\n")
}

pub fn no_lap(track: Track, stuck: NoLap) -> Text {
  missed = describe(track.checkpoints[stuck.crossed])
  "there's no lap: no sled can cross checkpoint {stuck.crossed + 1}, {missed}"
}

fn turns(count: Int) -> Text { count.with_noun("turn", "turns") }

fn describe(checkpoint: Checkpoint) -> Text { "{checkpoint.name} {checkpoint.direction.name}" }

// Where the line crosses itself, a later turn's digit covers an earlier one.
fn line_map(track: Track, line: [Sled]) -> Text {
  var marks = Map<Point, Char>()
  for turn in 1..line.size {
    from = line[turn - 1].at
    for step in terrain.path_of(line[turn].velocity) {
      at = Point { x: from.x + step.x, y: from.y + step.y }
      if at != line[0].at and not marks.has(at) { marks[at] = passed_mark }
    }

    marks[line[turn].at] = Char("0123456789"[turn % 10])
  }

  "A racing line, with the last digit of each turn where it ends:\n{draw(track, at => marks.get(at))}"
}

fn line_table(track: Track, line: [Sled]) -> Text {
  var rows: List<List<Text>> = [["turn", "velocity", "cell", "crosses"]], crossed: Size = 0
  for turn, sled in line {
    Velocity { x, y } = sled.velocity
    var row: List<Text> = ["{turn}", "{x},{y}", sled.at.label()]
    if sled.crossed > crossed {
      row.push(track.checkpoints[crossed..sled.crossed].map(describe).join(", "))
    }

    rows.push(row)
    crossed = sled.crossed
  }

  unicode.format_table(rows, [:right, :right, :right])
}

fn footprint_map(track: Track, footprint: Footprint) -> Text {
  var count = 0
  picture = draw(track, at => {
    use = footprint.use_of(at)
    if use is not :unused { count += 1 }
    if is_shortcut(track, footprint, at) { return shortcut_mark }
    match use {
      :unused => none
      :passed_over => passed_mark
      :stopped_on => stop_mark
    }
  })

  cells = count.with_noun("cell", "cells")
  "Perfect laps use {cells}. They stop on {stop_mark} and pass over {passed_mark}:\n{picture}"
}

fn shortcut_list(track: Track, footprint: Footprint, par: Int) -> Text {
  found = shortcuts.find(track, footprint)
  if found.is_empty() {
    return "Shortcuts: none. No perfect lap leaves the course.\n"
  }

  var text = "Shortcuts, where a perfect lap leaves the course, are marked {shortcut_mark} above:\n"
  for shortcut in found {
    text.add("  {shortcut.size.with_noun("cell", "cells")} at {shortcut.first.label()}\n")
  }

  text + match shortcuts.par_on_course(track) {
    none => "No lap stays on the course.\n"
    some(honest) if honest == par =>
      "They save nothing, since a lap on the course also takes the par.\n"
    some(honest) => "They save {turns(honest - par)}. The best lap on the course takes {honest}.\n"
  }
}

// Returns the designer's drawing, with marks in place of some of its symbols.
fn draw(track: Track, mark: fn(Point) -> Char?) -> Text {
  var picture = ""
  for y in 0..track.height {
    var row = ""
    for x in 0..track.width {
      row.push_char(mark(Point { x, y }) else track.cell(x, y).symbol)
    }

    picture.add("{row.trim_end()}\n")
  }

  picture
}
