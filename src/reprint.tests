import random
import ./drawing
import ./samples { random_file, with_gaps }
import ./track { Track }
import ./walled { Walled, wall_up }

const glacier: Str = embed "../tracks/glacier.txt"
const two_gaps: Str = embed "../tracks/two_gaps.txt"

fn walled_track(file: Str) -> (Track, Walled) {
  var course = drawing.parse(file)
  outcome = wall_up(edit course)
  (course, outcome)
}

fn walled_bytes(file: [u8]) -> List<u8> {
  (course, outcome) = walled_track(file.utf8_lossy())
  var output = List<u8>()
  write(file, course, outcome.line, piece => output.extend(piece))
  output
}

fn walled_up(file: Str) -> Text { walled_bytes(file).utf8_lossy() }

test "a hidden shortcut is walled up too" {
  expect walled_up(two_gaps) == """
    ################################
    #@............................##
    #..............................#
    ###########################....#
    ###########################....#
    #F.............................#
    #F............................##
    ################################
    lap: F west
    ; Par: 18 turns
    ; Racing line: 2,2 3,2 5,2 7,2 10,2 14,2 19,2 23,2 26,2 28,2 29,3 29,4 28,6 26,7 23,7 19,7 14,7 8,7 2,7

    """
}

test "other ground off the course is left as it is" {
  expect walled_up(glacier) == """
    ########################################################
    ########.........F...................~~~~~......########
    #####............F@..................~~~~~.........#####
    ###..............F@..................~~~~~...........###
    ##.......#####################################........##
    #.......#######################################AAAAAAAA#
    #......###########.............################........#
    #......#########.................#############.......**#
    #CCCCCC########......#######......##########........***#
    #......########.....#########.....##::::##.......****###
    #~~~~~~########.....#########.....########......****####
    #~~~~~~########BBBBB#########......########......#######
    #.......######......##########......######......########
    ##*................############................#########
    ###**.............##############..............##########
    #####***........###################........#############
    ########################################################
    lap: A south, B south, C north, F east
    ; Par: 36 turns
    ; Racing line: 19,3 20,3 21,3 23,3 26,3 30,3 35,3 39,3 43,3 46,3 48,4 49,6 49,9 48,12 46,14 44,15 41,15 37,14 34,12 31,10 28,8 25,7 22,7 19,8 17,10 16,13 14,15 11,16 8,16 6,15 5,13 5,10 6,7 8,5 11,3 14,2 18,2

    """
}

test "the old par and line are left out, but spaces, blank lines and other comments aren't" {
  expect walled_up(
    "############\n#@.........#  \n###-,####..#\n#F.........#\n############\n\nlap: F west ; the finish\n; Par: 99 turns\n; Racing line: 2,2 3,2\n; second draft"
  )
    == "############\n#@.........#  \n#########..#\n#F.........#\n############\n\nlap: F west ; the finish\n; second draft\n; Par: 10 turns\n; Racing line: 2,2 3,2 5,2 8,2 10,2 11,2 11,3 10,4 8,4 5,4 2,4\n"
}

test "only a line that begins as one of the two comments is left out" {
  kept = "@F\nlap: F east ; Par: 9\n ; Par: 9\n;Par: 9\n; par: 9\n; Par 9\n; Racing lines:\n"
  expect walled_up(kept + "; Par:\n; Racing line:")
    == kept + "; Par: 1 turn\n; Racing line: 1,1 2,1\n"
}

test "every line ends in a plain newline, and byte order marks are dropped" {
  file = each(
    "@F\r\nlap: F east\r\n",
    "@F\nlap: F east",
    "\u{feff}@F\nlap: F east\r",
    "\u{feff}\u{feff}@F\r\nlap: F east\r\r\n",
  )

  expect walled_up(file) == "@F\nlap: F east\n; Par: 1 turn\n; Racing line: 1,1 2,1\n"
}

test "a comment that isn't UTF-8 keeps its bytes" {
  file = concat(["@F\nlap: F east ; caf", [0xe9], "\n"])
  expect walled_bytes(file) == concat([file, "; Par: 1 turn\n; Racing line: 1,1 2,1\n"])
}

test "a long lap has a comma in its par, and all of its cells on one line" {
  file = "@{"~".repeat(1199)}F\nlap: F east\n"
  cells = List.filled_by(1201, x => " {x + 1},1").join("")
  expect walled_up(file) == "{file}; Par: 1,200 turns\n; Racing line:{cells}\n"
}

// Gives a file letters of two, three and four bytes, ragged rows, blank lines and comments.
fn dressed(file: Str, seed: u64) -> Text {
  var rng = random.new(seed), text = ""
  for row in file.replace("A", "Ω").replace("B", "Ḃ").replace("C", "𐐀").lines() {
    if row.starts_with("lap:") { text.add("\n\u{3000}\t\n") }
    text.add("{row}{" ".repeat(rng.below(3))}\n")
  }

  text + "\n; a,b-c:d\n"
}

test "the new file has just the new walls, reads back, and can be walled up again" (seed: u64) {
  set_time_limit(120s)
  plain = with_gaps(random_file(seed, 14, 10), seed)
  (course, outcome) = walled_track(plain) catch _ { return }
  rows = List.filled_by(course.height, y => "{course.row(y).utf8_lossy()}\n").join("")
  expected = dressed(rows + plain[rows.size..], seed)

  file = "\u{feff}{dressed(plain, seed)}; Par: 0 turns".replace("\n", each("\n", "\r\n"))
  output = walled_up(file)
  expect output.starts_with(expected) and output[expected.size..].lines().size == 2
  expect drawing.parse(output) == walled_track(file).0
  expect outcome.has_new_shortcut or walled_up(output) == output
}
