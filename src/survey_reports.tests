// Whole reports from `laps --shortcuts`.
import ./report { survey_on }

const two_gaps: Str = embed "../tracks/two_gaps.txt"

test "a shortcut that the best one hides is listed and rated too" {
  expect survey_on(two_gaps) == """
    Par: 9 turns
    Best lap on the course: 18 turns

    Shortcuts use 8 cells, marked !:
    ################################
    #@............................##
    #..............................#
    #######!!#########!!#######....#
    #######!!#########!!#######....#
    #F.............................#
    #F............................##
    ################################

      4 cells at 8,4: alone it saves 9 turns, and without it the par is 15 turns
      4 cells at 19,4: alone it saves 3 turns, and without it the par is 9 turns

    A racing line on the course, with the last digit of each turn where it ends:
    ################################
    #@1+2+3++4+++5++++6+++7++8+9+.##
    #..........................+0..#
    #######,,#########,,#######.1..#
    #######,,#########,,#######++..#
    #F........................+2...#
    #8+++++7+++++6++++5+++4++3+...##
    ################################

    turn  velocity  cell  crosses
       0       0,0   2,2
       1       1,0   3,2
       2       2,0   5,2
       3       2,0   7,2
       4       3,0  10,2
       5       4,0  14,2
       6       5,0  19,2
       7       4,0  23,2
       8       3,0  26,2
       9       2,0  28,2
      10       1,1  29,3
      11       0,1  29,4
      12      -1,2  28,6
      13      -2,1  26,7
      14      -3,0  23,7
      15      -4,0  19,7
      16      -5,0  14,7
      17      -6,0   8,7
      18      -6,0   2,7  F west

    """
}

test "a shortcut has the cells from every race" {
  file = """
    ##############################
    #@.........~~~~.........***###
    #@.........~~~~...........**##
    ###########::::######.......*#
    #F.........::::######........#
    #F.................~~.......##
    #F.................~~.....####
    ##############################
    lap: F west
    """

  expect survey_on(file) == """
    Par: 11 turns
    Best lap on the course: 16 turns

    Shortcuts use 8 cells, marked !:
    ##############################
    #@.........~~~~.........***###
    #@.........~~~~...........**##
    ###########!!!!######.......*#
    #F.........!!!!######........#
    #F.................~~.......##
    #F.................~~.....####
    ##############################

      8 cells at 12,4: alone it saves 5 turns, and without it the par is 16 turns

    A racing line on the course, with the last digit of each turn where it ends:
    ##############################
    #@1+2++3+++4+++5+++6++7+8**###
    #@.........~~~~........+9.**##
    ###########::::######.+0+...*#
    #F.........::::######+++.....#
    #F.................++1+.....##
    #6++++5++++4+++3++2++.....####
    ##############################

    turn  velocity  cell  crosses
       0       0,0   2,2
       1       1,0   3,2
       2       2,0   5,2
       3       3,0   8,2
       4       4,0  12,2
       5       4,0  16,2
       6       4,0  20,2
       7       3,0  23,2
       8       2,0  25,2
       9       0,1  25,3
      10      -1,1  24,4
      11      -2,2  22,6
      12      -3,1  19,7
      13      -3,0  16,7
      14      -4,0  12,7
      15      -5,0   7,7
      16      -5,0   2,7  F west

    """
}

test "shortcuts that only work together, or only tie, save nothing alone" {
  file = """
    ##################
    #@...............#
    #.......,........#
    ###,###########..#
    ##...##########..#
    ###,###########..#
    #F...............#
    ##################
    lap: F west
    """

  expect survey_on(file) == """
    Par: 7 turns
    Best lap on the course: 13 turns

    Shortcuts use 3 cells, marked !:
    ##################
    #@...............#
    #.......!........#
    ###!###########..#
    ##...##########..#
    ###!###########..#
    #F...............#
    ##################

      1 cell at 4,4: alone it saves nothing, and without it the par is 13 turns
      1 cell at 4,6: alone it saves nothing, and without it the par is 13 turns
      1 cell at 9,3: alone it saves nothing, and without it the par is 7 turns

    A racing line on the course, with the last digit of each turn where it ends:
    ##################
    #@1+2++3++4++5+..#
    #.......,.....+6+#
    ###,###########+7#
    ##...##########.+#
    ###,###########+8#
    #3++++2+++1++0+9+#
    ##################

    turn  velocity  cell  crosses
       0       0,0   2,2
       1       1,0   3,2
       2       2,0   5,2
       3       3,0   8,2
       4       3,0  11,2
       5       3,0  14,2
       6       2,1  16,3
       7       1,1  17,4
       8       0,2  17,6
       9      -1,1  16,7
      10      -2,0  14,7
      11      -3,0  11,7
      12      -4,0   7,7
      13      -5,0   2,7  F west

    """
}

test "a lap may slide into a closed cell after it finishes" {
  file = """
    @,F~~~~.A..
    ...
    lap: A east, F west
    """

  expect survey_on(file) == """
    Par: 10 turns
    Best lap on the course: 15 turns

    Shortcuts use 1 cell, marked !:
    @!F~~~~.A..
    ...

      1 cell at 2,1: alone it saves 5 turns, and without it the par is 15 turns

    A racing line on the course, with the last digit of each turn where it ends:
    @54463821..
    123

    turn  velocity  cell  crosses
       0       0,0   1,1
       1       0,1   1,2
       2       1,0   2,2
       3       1,0   3,2
       4      0,-1   3,1
       5       1,0   4,1
       6       1,0   5,1
       7       1,0   6,1
       8       1,0   7,1
       9       1,0   8,1
      10       1,0   9,1  A east
      11       0,0   9,1
      12      -1,0   8,1
      13      -2,0   6,1
      14      -2,0   4,1
      15      -2,0   2,1  F west

    """
}

test "run-off is no shortcut, and the line on the course may end in it" {
  file = """
    @.~~~~F,,,,
    lap: F east
    """

  expect survey_on(file) == """
    Par: 4 turns
    Best lap on the course: 4 turns

    Shortcuts: none. No perfect lap leaves the course.

    A racing line on the course, with the last digit of each turn where it ends:
    @1+2+3+4,,,

    turn  velocity  cell  crosses
       0       0,0   1,1
       1       1,0   2,1
       2       2,0   4,1
       3       2,0   6,1
       4       2,0   8,1  F east

    """
}

test "with no lap on the course, a shortcut gives a lap or doesn't" {
  file = """
    ##############
    #@...,...,..F#
    #.##########F#
    #......::...F#
    ##############
    lap: F east
    """

  expect survey_on(file) == """
    Par: 5 turns
    Best lap on the course: none

    Shortcuts use 4 cells, marked !:
    ##############
    #@...!...!..F#
    #.##########F#
    #......!!...F#
    ##############

      2 cells at 8,4: alone it gives a lap of 7 turns, and without it the par is 5 turns
      1 cell at 6,2: alone it gives no lap, and without it the par is 7 turns
      1 cell at 10,2: alone it gives no lap, and without it the par is 7 turns

    """
}

test "a shortcut that every lap needs comes first among its equals" {
  file = """
    ################
    #@,...,...,...F#
    ###.##########F#
    ###......::...F#
    ################
    lap: F east
    """

  expect survey_on(file) == """
    Par: 5 turns
    Best lap on the course: none

    Shortcuts use 3 cells, marked !:
    ################
    #@!...!...!...F#
    ###.##########F#
    ###......::...F#
    ################

      1 cell at 3,2: alone it gives no lap, and without it there's no lap
      1 cell at 7,2: alone it gives no lap, and without it the par is 9 turns
      1 cell at 11,2: alone it gives no lap, and without it the par is 9 turns

    """
}

test "shortcuts may be ice or deep snow, and ground that's out of reach isn't one" {
  file = """
    @.........
    #-###:###.
    F.........
    ##########
    ,,,
    lap: F west
    """

  expect survey_on(file) == """
    Par: 4 turns
    Best lap on the course: 11 turns

    Shortcuts use 2 cells, marked !:
    @.........
    #!###!###.
    F.........
    ##########
    ,,,

      1 cell at 2,2: alone it saves 7 turns, and without it the par is 9 turns
      1 cell at 6,2: alone it saves 2 turns, and without it the par is 4 turns

    A racing line on the course, with the last digit of each turn where it ends:
    @1+2++3+45
    #-###:###6
    1++0++9+87
    ##########
    ,,,

    turn  velocity  cell  crosses
       0       0,0   1,1
       1       1,0   2,1
       2       2,0   4,1
       3       3,0   7,1
       4       2,0   9,1
       5       1,0  10,1
       6       0,1  10,2
       7       0,1  10,3
       8      -1,0   9,3
       9      -2,0   7,3
      10      -3,0   4,3
      11      -3,0   1,3  F west

    """
}

test "a shortcut is rated over all the laps of a circuit" {
  file = """
    ############
    #...F@.....#
    #.#####,##.#
    #...B......#
    ############
    lap: B west, F east,
    B west, F east
    """

  expect survey_on(file) == """
    Par: 24 turns
    Best lap on the course: 29 turns

    Shortcuts use 1 cell, marked !:
    ############
    #...F@.....#
    #.#####!##.#
    #...B......#
    ############

      1 cell at 8,3: alone it saves 5 turns, and without it the par is 29 turns

    A racing line on the course, with the last digit of each turn where it ends:
    ############
    #78+9@16+78#
    #6#####,##9#
    #54+3++2+10#
    ############

    turn  velocity  cell  crosses
       0       0,0   6,2
       1       1,0   7,2
       2       1,0   8,2
       3       2,0  10,2
       4       1,0  11,2
       5       0,1  11,3
       6       0,1  11,4
       7      -1,0  10,4
       8      -2,0   8,4
       9      -3,0   5,4  B west
      10      -2,0   3,4
      11      -1,0   2,4
      12      0,-1   2,3
      13      0,-1   2,2
      14       1,0   3,2
      15       2,0   5,2  F east
      16       3,0   8,2
      17       2,0  10,2
      18       1,0  11,2
      19       0,1  11,3
      20       0,1  11,4
      21      -1,0  10,4
      22      -2,0   8,4
      23      -3,0   5,4  B west
      24      -2,0   3,4
      25      -1,0   2,4
      26      0,-1   2,3
      27      0,-1   2,2
      28       1,0   3,2
      29       2,0   5,2  F east

    """
}
