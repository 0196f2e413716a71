// Whole reports on tracks that have ground off the course around the finish line.
import ./report { report_on }

test "the run-off after a sprint isn't a shortcut" {
  expect report_on("@.~~~~F,,,,\nlap: F east") == """
    Par: 4 turns

    A racing line, with the last digit of each turn where it ends:
    @1+2+3+4,,,

    turn  velocity  cell  crosses
       0       0,0   1,1
       1       1,0   2,1
       2       2,0   4,1
       3       2,0   6,1
       4       2,0   8,1  F east

    Perfect laps use 8 cells. They stop on o and pass over +:
    oo+o+o+o,,,

    Shortcuts: none. No perfect lap leaves the course.

    """
}

test "a wall just behind the finish still raises the par" {
  expect report_on("@.~~~~F#,,,\nlap: F east") == """
    Par: 6 turns

    A racing line, with the last digit of each turn where it ends:
    @123456#,,,

    turn  velocity  cell  crosses
       0       0,0   1,1
       1       1,0   2,1
       2       1,0   3,1
       3       1,0   4,1
       4       1,0   5,1
       5       1,0   6,1
       6       1,0   7,1  F east

    Perfect laps use 7 cells. They stop on o and pass over +:
    ooooooo#,,,

    Shortcuts: none. No perfect lap leaves the course.

    """
}

test "the run-off isn't listed beside a real shortcut, and the best lap on the course may use it" {
  expect report_on("@..,,,...~~~~F,,,\n...###...####\n.........\nlap: F east") == """
    Par: 5 turns

    A racing line, with the last digit of each turn where it ends:
    @1+2++3+++4+++5,,
    ...###...####
    .........

    turn  velocity  cell  crosses
       0       0,0   1,1
       1       1,0   2,1
       2       2,0   4,1
       3       3,0   7,1
       4       4,0  11,1
       5       4,0  15,1  F east

    Perfect laps use 15 cells. They stop on o and pass over +:
    oo+!!!o+++o+++o,,
    ...###...####
    .........

    Shortcuts, where a perfect lap leaves the course, are marked ! above:
      3 cells at 4,1
    They save 3 turns. The best lap on the course takes 8.

    """
}

test "the last move can leave the course on its way to the line" {
  expect report_on("@.~~A,F,,\nlap: A east, F east") == """
    Par: 4 turns

    A racing line, with the last digit of each turn where it ends:
    @1+2+3+4,

    turn  velocity  cell  crosses
       0       0,0   1,1
       1       1,0   2,1
       2       2,0   4,1
       3       2,0   6,1  A east
       4       2,0   8,1  F east

    Perfect laps use 9 cells. They stop on o and pass over +:
    oo+o+!ooo

    Shortcuts, where a perfect lap leaves the course, are marked ! above:
      1 cell at 6,1
    No lap stays on the course.

    """
}

test "an earlier crossing of the finish line isn't the finish" {
  expect report_on("@...F,,,\nlap: F east, F west") == """
    Par: 6 turns

    A racing line, with the last digit of each turn where it ends:
    @12+65,,

    turn  velocity  cell  crosses
       0       0,0   1,1
       1       1,0   2,1
       2       1,0   3,1
       3       2,0   5,1  F east
       4       1,0   6,1
       5       0,0   6,1
       6      -1,0   5,1  F west

    Perfect laps use 6 cells. They stop on o and pass over +:
    ooooo!,,

    Shortcuts, where a perfect lap leaves the course, are marked ! above:
      1 cell at 6,1
    No lap stays on the course.

    """
}

test "a cell that's touched at the very instant of the finish counts" {
  expect report_on("@.F,,\n,,,,,\nlap: F east") == """
    Par: 2 turns

    A racing line, with the last digit of each turn where it ends:
    @12,,
    ,,,,,

    turn  velocity  cell  crosses
       0       0,0   1,1
       1       1,0   2,1
       2       1,0   3,1  F east

    Perfect laps use 6 cells. They stop on o and pass over +:
    oooo,
    ,,!o,

    Shortcuts, where a perfect lap leaves the course, are marked ! above:
      1 cell at 3,2
    They save nothing, since a lap on the course also takes the par.

    """
}

test "the run-off isn't part of a shortcut that's just before the line" {
  expect report_on("@......,F:::\nlap: F east") == """
    Par: 4 turns

    A racing line, with the last digit of each turn where it ends:
    @1+2+3++4:::

    turn  velocity  cell  crosses
       0       0,0   1,1
       1       1,0   2,1
       2       2,0   4,1
       3       2,0   6,1
       4       3,0   9,1  F east

    Perfect laps use 11 cells. They stop on o and pass over +:
    oo+o+oo!ooo:

    Shortcuts, where a perfect lap leaves the course, are marked ! above:
      1 cell at 8,1
    No lap stays on the course.

    """
}

test "ground behind the finish is a shortcut if the lap begins by crossing it" {
  file = """
    ##################
    #.....F,,,,,,....#
    #.....F@.........#
    #...##########...#
    #BBB##########AAA#
    #................#
    #................#
    ##################
    lap: A south, B north, F east
    """

  expect report_on(file) == """
    Par: 16 turns

    A racing line, with the last digit of each turn where it ends:
    ##################
    #..+5+6,,,,,,....#
    #..4+.F@1+2+3+45.#
    #..+##########.6.#
    #BB3##########++A#
    #..2+........+7..#
    #..+1+0++9++8+...#
    ##################

    turn  velocity  cell  crosses
       0       0,0   8,3
       1       1,0   9,3
       2       2,0  11,3
       3       2,0  13,3
       4       2,0  15,3
       5       1,0  16,3
       6       0,1  16,4
       7      -1,2  15,6  A south
       8      -2,1  13,7
       9      -3,0  10,7
      10      -3,0   7,7
      11      -2,0   5,7
      12     -1,-1   4,6
      13      0,-1   4,5  B north
      14      0,-2   4,3
      15      1,-1   5,2
      16       2,0   7,2  F east

    Perfect laps use 58 cells. They stop on o and pass over +:
    ##################
    #..+o+o!!!!!!+o+.#
    #..oo+ooo+o+o+oo.#
    #..o##########+o.#
    #BBo##########+oA#
    #..oo+o++o++o+oo.#
    #..+o+o++o++o+o+.#
    ##################

    Shortcuts, where a perfect lap leaves the course, are marked ! above:
      6 cells at 8,2
    They save nothing, since a lap on the course also takes the par.

    """
}
