#!/bin/sh
# Solves a course of 1000 by 1000 cells with the built program, $PROGRAM, and then its reflection in
# the diagonal, which has to give the same answers by way of quite different tiles and shifts.
set -eu

# Draws a square circuit that's 40 cells wide, with ice, deep snow and a bank that can be cut across.
draw() {
  awk -v flip="$1" 'BEGIN {
    for (row = 0; row < 1000; row++) {
      line = ""
      for (column = 0; column < 1000; column++) {
        x = flip ? row : column
        y = flip ? column : row
        if (x >= 40 && x < 960 && y >= 40 && y < 960) symbol = x - y > 800 ? ":" : "#"
        else if (x == 500) symbol = y < 40 ? "F" : "B"
        else if (y == 500) symbol = x < 40 ? "C" : "A"
        else if (x == 501 && y == 20) symbol = "@"
        else if ((x + 2 * y) % 211 < 12) symbol = "~"
        else if ((3 * x + y) % 317 < 9) symbol = "*"
        else symbol = "."
        line = line symbol
      }
      print line
    }
  }'
  echo "lap: $2"
}

draw 0 'A south, B west, C north, F east' > circuit
draw 1 'A east, B north, C west, F south' > reflection
"$PROGRAM" circuit > circuit.out
"$PROGRAM" reflection > reflection.out

summary() { grep -E '^(Par|Perfect laps|They save|Shortcuts)' "$1"; }
summary circuit.out > found
summary reflection.out | diff found -

# A plain search of one sled at a time gave both of these pars too.
grep -qx 'Par: 197 turns' found
grep -qx 'They save 2 turns. The best lap on the course takes 199.' found

# Over three laps most sleds are dropped, and a guide is used more than once. The checksum is of the
# report from the earlier search, which followed every sled.
lap='A south, B west, C north, F east'
draw 0 "$lap, $lap, $lap" > race
"$PROGRAM" race > race.out
test "$(cksum < race.out)" = '4248233567 2016622'
