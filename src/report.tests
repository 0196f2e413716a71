import ./drawing
import ./model

pub fn report_on(file: Str) -> Text {
  course = drawing.parse(file)
  var report = List<u8>()
  write(course, Findings(course), piece => report.extend(piece))
  report.utf8_lossy()
}

pub fn survey_on(file: Str) -> Text {
  course = drawing.parse(file)
  var report = List<u8>()
  write_survey(course, Survey(course), piece => report.extend(piece))
  report.utf8_lossy()
}

test "letters from any alphabet are drawn again, and trailing blanks aren't" {
  expect report_on("@ΩЖ  \n#ΩЖ#\nlap: Ω east, Ж east").contains("ends:\n@12\n#ΩЖ#\n\n")
}

test "a move that crosses two checkpoints lists both, in order" {
  expect report_on("@.AB\nlap: A east, B east").contains("   2       2,0   4,1  A east, B east\n")
}

test "the line takes one way round an island, and the map shows both" {
  report = report_on(".....F\n@.##.F\n.....F\n##\nlap: F east")
  expect report.contains("ends:\n+1+2+3\n@+##.F\n.....F\n##\n\n")
  expect report.contains(
    "use 16 cells. They stop on o and pass over +:\n+o+o+o\no+##+o\n+o+o+o\n##\n"
  )
}

test "the par counts a gap of one cell in a thin barrier" {
  file = """
    ........................A@......................
    ........................A.......................
    ........................A.......................
    ........................A.......................
    ........................A.......................
    ........................A.......................
    ........................A.......................
    ........................A.......................
    ........................A.......................
    ........................A.......................
    ......##############################.#####......
    ........................B.......................
    ........................B.......................
    ........................B.......................
    ........................B.......................
    ........................B.......................
    ........................B.......................
    ........................B.......................
    ........................B.......................
    ........................B.......................
    lap: B west, A east

    """

  expect report_on(file) == """
    Par: 25 turns

    A racing line, with the last digit of each turn where it ends:
    .................++4++++5@1+2+3++...............
    .............++3++......A......++4+.............
    ..........+2++..........A........+++............
    .........++.............A.........+5............
    ........1+..............A..........++...........
    .......++...............A..........++...........
    ......++................A...........6...........
    ......0.................A...........+...........
    ......+.................A...........+...........
    .....++.................A...........7...........
    .....+##############################+#####......
    .....9..................B..........++...........
    .....+..................B..........+............
    .....+..................B..........8............
    .....8..................B.........++............
    .....++.................B.........++............
    ......7+................B........+9.............
    ......+++...............B.......+++.............
    .......+6++.............B.....++0+..............
    .........++5+++4++++3++++2+++1++................

    turn  velocity   cell  crosses
       0       0,0   26,1
       1       1,0   27,1
       2       2,0   29,1
       3       2,0   31,1
       4       3,1   34,2
       5       2,2   36,4
       6       1,3   37,7
       7       0,3  37,10
       8      -1,4  36,14
       9      -1,3  35,17
      10      -2,2  33,19
      11      -3,1  30,20
      12      -4,0  26,20
      13      -5,0  21,20  B west
      14      -5,0  16,20
      15      -4,0  12,20
      16     -3,-1   9,19
      17     -2,-2   7,17
      18     -1,-2   6,15
      19      0,-3   6,12
      20      1,-4    7,8
      21      2,-3    9,5
      22      3,-2   12,3
      23      4,-1   16,2
      24      4,-1   20,1
      25       5,0   25,1  A east

    Perfect laps use 636 cells. They stop on o and pass over +:
    .....+oo+ooo+ooo++ooo+++ooo+o+oo++o+............
    ....oooooooo+ooo++ooo+++ooo+o+oo+oo+o...........
    ...+oooooooo+ooo++ooo+++ooo+o+oo+oo+o+..........
    ...ooooooooo+ooo++ooo+++ooo+o+oo+ooooo..........
    ...ooooooooo+ooo++ooo+++ooo.++oo+ooooo..........
    ...ooooooooo+ooo++ooo+++ooo..+oo+ooooo..........
    ...ooooooooo+ooo++ooo+++ooo...oo+ooooo..........
    ...ooooooooo+ooo++ooo+++ooo....++ooooo..........
    ...ooooooooo+ooo++ooo+++ooo.....+o+ooo..........
    ...ooooooooo+ooo++ooo+++ooo.......+oo+..........
    ...ooo##############################o#####......
    ...oooooooooooooooooooooooooooooooooo+..........
    ...ooooooooooooooooooooooooooooooooooo..........
    ...ooooooooooooooooooooooooooooooooooo..........
    ...ooooooooooooooooooooooooooooooooooo..........
    ...ooooooooooooooooooooooooooooooooooo..........
    ...ooooooooooooooooooooooooooooooooooo..........
    ...oooooooooooooooooooooooooooooooo+o+..........
    ...+ooooooooooooooooooooooooooooooo+o...........
    .....+oo+oooooooooooooooooooooooo+o+............

    Shortcuts: none. No perfect lap leaves the course.

    """
}

test "with no checkpoint but its finish, a sled shuffles over the line" {
  file = """
    ############
    #....F@....#
    #....F.....#
    #..######..#
    #..........#
    ############
    lap: F east, F east, F east
    """

  expect report_on(file) == """
    Par: 12 turns

    A racing line, with the last digit of each turn where it ends:
    ############
    #...12@....#
    #....F.....#
    #..######..#
    #..........#
    ############

    turn  velocity  cell  crosses
       0       0,0   7,2
       1      -1,0   6,2
       2      -1,0   5,2
       3       0,0   5,2
       4       1,0   6,2  F east
       5       0,0   6,2
       6      -1,0   5,2
       7       0,0   5,2
       8       1,0   6,2  F east
       9       0,0   6,2
      10      -1,0   5,2
      11       0,0   5,2
      12       1,0   6,2  F east

    Perfect laps use 6 cells. They stop on o and pass over +:
    ############
    #...ooo....#
    #...oo+....#
    #..######..#
    #..........#
    ############

    Shortcuts: none. No perfect lap leaves the course.

    """
}

test "the line begins at the first start that has a perfect lap" {
  file = """
    @*****Ω.F
    ######Ω#F
    @.....Ω.F
    @.....Ω.F
    lap: Ω east, F east
    """

  expect report_on(file) == """
    Par: 4 turns

    A racing line, with the last digit of each turn where it ends:
    @*****Ω.F
    ######Ω#F
    @1+2+3++4
    @.....Ω.F

    turn  velocity  cell  crosses
       0       0,0   1,3
       1       1,0   2,3
       2       2,0   4,3
       3       2,0   6,3
       4       3,0   9,3  Ω east, F east

    Perfect laps use 18 cells. They stop on o and pass over +:
    @*****Ω.F
    ######Ω#F
    oo+o+oo+o
    oo+o+oo+o

    Shortcuts: none. No perfect lap leaves the course.

    """
}

test "a shortcut is marked, with what it saves" {
  expect report_on("@,..F\n.##..\n.....\nlap: F east").ends_with("""
    o!ooo
    .##..
    .....

    Shortcuts, where a perfect lap leaves the course, are marked ! above:
      1 cell at 2,1
    They save 4 turns. The best lap on the course takes 7.

    """)
}

test "the best lap on the course is written as other counts are, but a cell has no comma" {
  report = report_on("@{",".repeat(1000)}F\n{"*".repeat(1001)}F\nlap: F east\n")
  expect report.contains("\n  45      44,0  1002,1  F east\n\nPerfect laps use 1,356 cells.")
  expect report.lines().last_items(2)
    == ["  1,000 cells at 2,1", "They save 957 turns. The best lap on the course takes 1,002."]
}

test "a shortcut may only tie, or be the only way round" {
  expect report_on("...,.F\n@.##.F\n.....F\nlap: F east")
    .ends_with("1 cell at 4,1\nThey save nothing, since a lap on the course also takes the par.\n")
  expect report_on("@::F\nlap: F east").ends_with("2 cells at 2,1\nNo lap stays on the course.\n")
}

test "ground off the course that's too slow isn't a shortcut" {
  expect report_on("@....F\n::::::\nlap: F east")
    .ends_with("Shortcuts: none. No perfect lap leaves the course.\n")
}

test "a move is drawn over just the cells that the plain solver's sled touches" {
  for south in -12..=12 {
    for east in -12..=12 {
      drawn = path_of(Velocity { x: east, y: south }).map(at => (at.x, at.y))
      expect Set.of(drawn) == Set.of(model.cells_under(east, south))
    }
  }
}

fn line_for(alone: Int?, par_on_course: Int?, without: Int?) -> Text {
  at = Point { x: 1233, y: 0 }
  rating_line(
    Rating { shortcut: Shortcut { first: at, cells: [at] }, alone, without },
    par_on_course,
  )
}

test "a rating's counts are written as all others are" {
  expect line_for(1, 2, 1)
    == "  1 cell at 1234,1: alone it saves 1 turn, and without it the par is 1 turn\n"
  expect line_for(1200, none, 1300)
    .ends_with(": alone it gives a lap of 1,200 turns, and without it the par is 1,300 turns\n")
}
