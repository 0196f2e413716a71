import ./drawing

fn report_on(file: Str) -> Text {
  course = drawing.parse(file)
  write(course, Laps.find(course))
}

test "a move that crosses two checkpoints lists both, in order" {
  expect report_on("@.AB\nlap: A east, B east").contains("   2       2,0   4,1  A east, B east\n")
}

test "the line takes one way round an island, and the map shows both" {
  report = report_on(".....F\n@.##.F\n.....F\n##\nlap: F east")
  expect report.contains("ends:\n+1+2+3\n@+##.F\n.....F\n##\n\n")
  expect report.ends_with(
    "use 16 cells. They stop on o and pass over +:\n+o+o+o\no+##+o\n+o+o+o\n##\n"
  )
}
