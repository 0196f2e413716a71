# laps

A solver for grid racing with momentum. Draw a track, and it prints the par (the fewest turns that a lap can take), a racing line, every cell that some perfect lap uses, and the shortcuts that you didn't intend.

    stet build
    tmp/main tracks/hairpin.txt
    tmp/main < tracks/glacier.txt

It exits with 1 if the track has no lap, 2 if the file can't be read or has a mistake, and 3 if the output couldn't be written.

## Drawing a track
This is tracks/hairpin.txt. Its designer means sleds to go round the bend, and not through the snowbank.

    ##############################
    #@.........~~~~.........***###
    #@.........~~~~...........**##
    ###########::::######.......*#
    #F.........::::######........#
    #F.................~~.......##
    #F.................~~.....####
    ##############################
    lap: F west

| On the course | Off it | Ground | Each part of the velocity, when a turn starts there |
|-|-|-|-|
| `.` | `,` | packed snow | may change by 1 |
| `~` | `-` | ice | can't change |
| `*` | `:` | deep snow | has to lose 1 or 2. From -1, 0 or 1 it may change by 1, within that range |

- `#`, a space and everything beyond the drawing are wall.
- `@` is a start, where the sled is at rest. If there are several, it takes the best.
- A checkpoint is an unbroken row or column of one capital letter. Its line runs through the middle of those cells.
- Below the drawing, `lap:` lists the checkpoints in order, each with the direction to cross it, as in `lap: A south, B west, F east`. The last is the finish, and one can be listed again. The list can go on over more lines, where `;` starts a comment.

Each turn, the sled picks its velocity and then moves by it, in a straight line between the centers of two cells. The whole line has to be clear: it may not touch a wall, even at a corner or after the finish. A checkpoint counts when the sled reaches its line from behind, later than it did the one before. One move can cross several.

## What it prints
Cells are given as column,row, counted from 1, and velocities as east,south.

    Par: 11 turns

    A racing line, with the last digit of each turn where it ends:
    ##############################
    #@1+2++3++.~~~~.........***###
    #@......++4+~~~...........**##
    ###########+5::######.......*#
    #F.........+6::######........#
    #F........+7+......~~.......##
    #1+++0++9+8+.......~~.....####
    ##############################

    turn  velocity  cell  crosses
       0       0,0   2,2
       1       1,0   3,2
       2       2,0   5,2
       3       3,0   8,2
       4       3,1  11,3
       5       2,1  13,4
       6       0,1  13,5
       7      -1,1  12,6
       8      -1,1  11,7
       9      -2,0   9,7
      10      -3,0   6,7
      11      -4,0   2,7  F west

    Perfect laps use 57 cells. They stop on o and pass over +:
    ##############################
    #oo+o++o++.~~~~.........***###
    #oo+o++o++o+~~~...........**##
    ###########!!::######.......*#
    #o+oooooo+o!!::######........#
    #o+ooooooooo+......~~.......##
    #o+oooooooo+.......~~.....####
    ##############################

    Shortcuts, where a perfect lap leaves the course, are marked ! above:
      4 cells at 12,4
    They save 5 turns. The best lap on the course takes 16.

## How it works
Each velocity has a bitboard of positions, in tiles of 8 by 8 cells to a word. A turn merges the boards that can steer into a velocity, shifts them by it, and masks out the sleds that clipped a wall or that an earlier sled has beaten (src/search.stet). Velocities are shared among the cores. A pass back from the finish then keeps just the sleds that are on a perfect lap (src/perfect.stet).

There's no limit on size or speed, but time and memory grow with the open space and the number of checkpoints. These are for four checkpoints, on four cores. A track with a shortcut is solved a second time, without it.

| Track | Par | Time | Memory |
|-|-:|-:|-:|
| tracks/glacier.txt, 56 by 17 | 35 | 0.01 s | under 15 MB |
| A circuit of 300 by 300, 24 cells wide | 80 | 0.1 s | 25 MB |
| A circuit of 1000 by 1000, 60 cells wide | 149 | 1.2 s | 290 MB |
| 1000 by 1000 with no walls at all | 110 | 14 s | 4.6 GB |

## What's proved, checked and tested
**Proved,** of the referee in src/rules.stet, which follows one sled:
- A move that it calls clear is never in a wall or on the edge of one, at any instant.
- It allows a change of up to 1 on packed snow, none on ice, and in deep snow only slowing down or crawling.
- It counts a checkpoint only if the sled is on its line and heading the right way, and later than it crossed the one before, even within one move.
- A lap that it accepts starts at rest on a start, makes only such moves, and crosses every checkpoint.

It's also proved that shifting a tile, and masking a rectangle of one, give exactly the right cells.

**Checked on every run:** the referee has to accept the racing line, which takes exactly the par, before anything is printed.

**Only tested:** that no legal lap takes fewer turns than the par, that a track said to have no lap has none, and that the map and the shortcuts are exact. The tests compare those with a plain solver that shares none of the program's rules or geometry (src/model.tests), on random and hand-drawn tracks. That the referee accepts every legal lap, reading the file and writing the report are only tested too.
