import ./drawing
import ./model

pub fn report_on(file: Str) -> Text {
  course = drawing.parse(file)
  var report = List<u8>()
  write(course, Findings(course), piece => report.extend(piece))
  report.utf8_lossy()
}

pub fn survey_on(file: Str) -> Text {
  course = drawing.parse(file)
  var report = List<u8>()
  write_survey(course, Survey(course), piece => report.extend(piece))
  report.utf8_lossy()
}

test "letters from any alphabet are drawn again, and trailing blanks aren't" {
  expect report_on("@ΩЖ  \n#ΩЖ#\nlap: Ω east, Ж east").contains("ends:\n@12\n#ΩЖ#\n\n")
}

test "a move that crosses two checkpoints lists both, in order" {
  expect report_on("@.AB\nlap: A east, B east").contains("   2       2,0   4,1  A east, B east\n")
}

test "the line takes one way round an island, and the map shows both" {
  report = report_on(".....F\n@.##.F\n.....F\n##\nlap: F east")
  expect report.contains("ends:\n+1+2+3\n@+##.F\n.....F\n##\n\n")
  expect report.contains(
    "use 16 cells. They stop on o and pass over +:\n+o+o+o\no+##+o\n+o+o+o\n##\n"
  )
}

test "a shortcut is marked, with what it saves" {
  expect report_on("@,..F\n.##..\n.....\nlap: F east").ends_with("""
    o!ooo
    .##..
    .....

    Shortcuts, where a perfect lap leaves the course, are marked ! above:
      1 cell at 2,1
    They save 4 turns. The best lap on the course takes 7.

    """)
}

test "the best lap on the course is written as other counts are, but a cell has no comma" {
  report = report_on("@{",".repeat(1000)}F\n{"*".repeat(1001)}F\nlap: F east\n")
  expect report.contains("\n  45      44,0  1002,1  F east\n\nPerfect laps use 1,356 cells.")
  expect report.lines().last_items(2)
    == ["  1,000 cells at 2,1", "They save 957 turns. The best lap on the course takes 1,002."]
}

test "a shortcut may only tie, or be the only way round" {
  expect report_on("...,.F\n@.##.F\n.....F\nlap: F east")
    .ends_with("1 cell at 4,1\nThey save nothing, since a lap on the course also takes the par.\n")
  expect report_on("@::F\nlap: F east").ends_with("2 cells at 2,1\nNo lap stays on the course.\n")
}

test "ground off the course that's too slow isn't a shortcut" {
  expect report_on("@....F\n::::::\nlap: F east")
    .ends_with("Shortcuts: none. No perfect lap leaves the course.\n")
}

test "a move is drawn over just the cells that the plain solver's sled touches" {
  for south in -12..=12 {
    for east in -12..=12 {
      drawn = path_of(Velocity { x: east, y: south }).map(at => (at.x, at.y))
      expect Set.of(drawn) == Set.of(model.cells_under(east, south))
    }
  }
}

fn line_for(alone: Int?, par_on_course: Int?, without: Int?) -> Text {
  at = Point { x: 1233, y: 0 }
  rating_line(
    Rating { shortcut: Shortcut { first: at, cells: [at] }, alone, without },
    par_on_course,
  )
}

test "a rating's counts are written as all others are" {
  expect line_for(1, 2, 1)
    == "  1 cell at 1234,1: alone it saves 1 turn, and without it the par is 1 turn\n"
  expect line_for(1200, none, 1300)
    .ends_with(": alone it gives a lap of 1,200 turns, and without it the par is 1,300 turns\n")
}
