# laps

`laps` helps you design a racetrack on squared paper. In this game a sled keeps its velocity from turn to turn, and may only change it a little. You draw the track in a text file, and the program prints its *par*, which is the fewest turns that a lap can take. It also prints a racing line, every cell that some *perfect lap* (one that takes the par) uses, and the shortcuts that you didn't intend.

Build the program, and then run it on a track:

    stet build
    tmp/main tracks/hairpin.txt

If you name no file, it reads standard input. The option `--shortcuts` finds the shortcuts that better ones hide, and `--wall-up` prints the track with walls in their place.

## How far you can trust it
- **The rules of the race are proved.** A part of the program called the referee accepts a lap exactly when it starts at rest, touches no wall, steers as the ground allows, and crosses every checkpoint in order and in the right direction.
- **Every racing line is checked before it's printed.** The referee has to accept it, and it has to take the turns that are printed for it.
- **It's only tested that no faster lap exists.** The same goes for the map of used cells, the shortcuts and their figures, and the answer that a track has no lap. The tests compare those with a separate, plain solver on many small tracks. Reading your file and writing the report are only tested too.

The last section has the details for programmers, and [INTERNALS.md](INTERNALS.md) explains how the program works.

## Drawing a track
This is tracks/hairpin.txt. Its designer means sleds to go round the bend, and not through the snowbank.

    ##############################
    #@.........~~~~.........***###
    #@.........~~~~...........**##
    ###########::::######.......*#
    #F.........::::######........#
    #F.................~~.......##
    #F.................~~.....####
    ##############################
    lap: F west

You say what's unintended by drawing that ground as *off the course*. Sleds can still drive on it.

| On the course | Off it | Ground | Each part of the velocity, when a turn starts there |
|-|-|-|-|
| `.` | `,` | packed snow | may change by 1 |
| `~` | `-` | ice | can't change |
| `*` | `:` | deep snow | has to lose 1 or 2. From -1, 0 or 1 it may change by 1, within that range |

- `#`, a space and everything beyond the drawing are wall.
- `@` is a start, where the sled is at rest. If there are several, it takes the best.
- A checkpoint is an unbroken row or column of one capital letter. Its line runs through the middle of those cells.
- Below the drawing, `lap:` lists the checkpoints in order, each with the direction to cross it, as in `lap: A south, B west, F east`. The last is the finish, and one can be listed again. The list can go on over more lines, where `;` starts a comment.
- **A circuit needs checkpoints besides its finish.** Without them, the sled just shuffles back and forth over the line, even if you list the finish three times.
- Only one line may begin `lap:`. A second is refused, even if either is empty.
- A comment is refused if a checkpoint comes before it on its line, and its own text, up to any comma or further semicolon, is just a capital letter and a direction, as in `lap: A south; F east`. Use a comma, or put the comment on its own line. Every other comment is allowed.

Each turn, the sled picks its velocity and then moves by it, in a straight line between the centers of two cells. The whole line has to be clear: it may not touch a wall, even at a corner or after the finish. A checkpoint counts when the sled reaches its line from behind, later than it did the one before. One move can cross several.

A lap finishes at the instant when it crosses the last checkpoint in its list, and not at an earlier crossing of the same line. It leaves the course if it touches a cell that's off the course, even at an edge or a corner, at or before that instant. What it touches only later is run-off, so the row `@.~~~~F,,,,` with `lap: F east` has no shortcut. But a wall just behind the finish can still raise the par.

## What it prints
Cells are given as column,row, counted from 1, and velocities as east,south. `tmp/main tracks/hairpin.txt` prints:

    Par: 11 turns

    A racing line, with the last digit of each turn where it ends:
    ##############################
    #@1+2++3++.~~~~.........***###
    #@......++4+~~~...........**##
    ###########+5::######.......*#
    #F.........+6::######........#
    #F........+7+......~~.......##
    #1+++0++9+8+.......~~.....####
    ##############################

    turn  velocity  cell  crosses
       0       0,0   2,2
       1       1,0   3,2
       2       2,0   5,2
       3       3,0   8,2
       4       3,1  11,3
       5       2,1  13,4
       6       0,1  13,5
       7      -1,1  12,6
       8      -1,1  11,7
       9      -2,0   9,7
      10      -3,0   6,7
      11      -4,0   2,7  F west

    Perfect laps use 57 cells. They stop on o and pass over +:
    ##############################
    #oo+o++o++.~~~~.........***###
    #oo+o++o++o+~~~...........**##
    ###########!!::######.......*#
    #o+oooooo+o!!::######........#
    #o+ooooooooo+......~~.......##
    #o+oooooooo+.......~~.....####
    ##############################

    Shortcuts, where a perfect lap leaves the course, are marked ! above:
      4 cells at 12,4
    They save 5 turns. The best lap on the course takes 16.

A cell is marked `!` if it's off the course and some perfect lap touches it at or before its finish. Run-off is marked and counted as any other used cell is, and the best lap on the course may slide into it too.

## Hidden shortcuts, and what each is worth
That report only has the shortcuts that perfect laps take, so the best one hides the others. `--shortcuts` finds those too, and prints its own report. In tracks/two_gaps.txt, the second gap is hidden by the first:

    ################################
    #@............................##
    #..............................#
    #######,,#########,,#######....#
    #######,,#########,,#######....#
    #F.............................#
    #F............................##
    ################################
    lap: F west

`tmp/main --shortcuts tracks/two_gaps.txt` begins its report with:

    Par: 9 turns
    Best lap on the course: 18 turns

    Shortcuts use 8 cells, marked !:
    ################################
    #@............................##
    #..............................#
    #######!!#########!!#######....#
    #######!!#########!!#######....#
    #F.............................#
    #F............................##
    ################################

      4 cells at 8,4: alone it saves 9 turns, and without it the par is 15 turns
      4 cells at 19,4: alone it saves 3 turns, and without it the par is 9 turns

It ends with a racing line on the course, which is chosen among the best laps there, and is drawn and tabled as above.

A lap may not touch a *closed* cell, even at an edge or a corner, at or before its finish. It may slide into one afterward. The program closes every cell off the course that some fastest lap touches by its finish, and races again, until no fastest lap leaves the course or no lap is left. The shortcuts are the groups of all those cells, joined by their sides and named by their first in reading order. Each gets two figures:
- **Alone** is the fewest turns when its cells are open and every other cell off the course is closed. It saves the difference from the best lap on the course. Two gaps that only help together each save nothing.
- **Without it** is the fewest turns when only its own cells are closed.

They're sorted by fewest turns alone, then by most turns without it, then in reading order. No lap counts as more than any number of turns. If no lap stays on the course, the second line ends in `none`, each shortcut says what lap it gives alone, and there's no racing line.

## Walling up the shortcuts
`--wall-up` prints the track file again, ready to hand to players, with `#` in every cell that `--shortcuts` marks `!`. The two options can't be given together.

    tmp/main --wall-up tracks/two_gaps.txt > tmp/walled.txt

**Always send the output to a different file.** `--wall-up t.txt > t.txt` loses your track, because the shell empties t.txt before the program reads it.

The command above writes:

    ################################
    #@............................##
    #..............................#
    ###########################....#
    ###########################....#
    #F.............................#
    #F............................##
    ################################
    lap: F west
    ; Par: 18 turns
    ; Racing line: 2,2 3,2 5,2 7,2 10,2 14,2 19,2 23,2 26,2 28,2 29,3 29,4 28,6 26,7 23,7 19,7 14,7 8,7 2,7

The two comments give the new track's own par and racing line, which is the start and then the cell where each turn ends. They're the best lap on the course and the racing line on the course from `--shortcuts`, unless a new wall is in that line's run-off.
- A line below `lap:` that begins `; Par:` or `; Racing line:` is left out, so you can edit a track and wall it up again.
- All else is printed as it was given, including other ground off the course. But every line ends in a plain newline, and a byte order mark is dropped.
- If the track has a lap but none stays on the course, it prints nothing and exits with 1.

A sled may slide into a closed cell after its finish, but not into a wall. So walling up a shortcut just behind the finish can block the racing line on the course, as it does at 6,2 in tracks/run_off.txt:

    #......
    ...#F,@
    ###.F#.
    lap: F east

The walled track is then raced again, and the comments give its real par and line. That's 8 turns here, where `--shortcuts` says 7. A higher par can make a shortcut of other ground off the course, and then a warning on standard error says to wall the track up again. If the walls leave no lap, it prints nothing and exits with 1.

## Exit codes
The program exits with 1 if the track has no lap or can't be walled up, 2 if the options are wrong or the file can't be read or has a mistake, 3 if the report couldn't be written, and 102 if it's refused the memory that it needs.

## When it's slow
No track is refused for its size. On four cores, three laps of a circuit of 1000 by 1000 take 0.15 s, or 2.7 s with `--shortcuts`. Some shapes cost far more:
- **`--shortcuts` and `--wall-up` can take minutes where ground off the course is open, scattered or one long row.** Each cell that they close then only moves the fastest laps a little, so they race again and again. With snow off the course in place of that circuit's walls and in one row across its road, `--shortcuts` took 130 s and 1 GB. It helps to draw walls wherever you don't want sleds at all.
- Wide, open tracks take seconds. Three laps of an open oval of 2000 by 1500 take 7 s and about 1 GB.
- A track can need gigabytes if two checkpoints are more than about 255 turns apart, if one can't be reached or is very long, or if the rectangle around the drawing is huge.

## For programmers: what's proved, checked and tested
That the par and the map are exact is **not proved from end to end**. The rules and the steps below are proved, for calls that return, and the way that the search puts them together is only tested.

### The referee
It follows one sled (src/rules.stet). It's proved that:
- It calls a move clear exactly when the sled is never in a wall or on the edge of one, at any instant.
- It allows exactly the changes of velocity in the table above. In any snow, a sled can always slow down, set off and keep crawling.
- It counts the next checkpoint exactly when the sled reaches its line heading the right way, and later than it crossed the one before, even within one move.
- It accepts a lap exactly when that starts at rest on a start, makes only such moves, and crosses every checkpoint.
- It says that a lap stays on the course exactly when no move touches a cell that's off it, even at a corner, at or before the finish.

### The search
A *leg* runs from one checkpoint to the next, and its *entries* and *exits* are the moves that bring sleds in and take them out. Its *bound* says how slow a move had to be to be dropped. A *group* is 8 by 8 velocities. INTERNALS.md explains tiles, blocks, the guide, rooms, ghosts and fences.

| Step | Proved | Only tested |
|-|-|-|
| Tiles | Shifting a tile, taking 8 by 8 cells from across two, and masking a rectangle or a half plane give exactly the right cells. | Turning the drawing into tiles, and moving, merging and remembering whole boards. |
| Walls | A group's wall masks remove from a block exactly the sleds whose moves touch a wall in the tiles, by the referee's rule. | That every block is masked, with its own group's masks, and lists all of its velocities. |
| The finish | For each cell on the path of a finishing move, a mask says exactly whether the sled touches it at or before the finish. Letting a block's sleds slide past a fence never lets one past the wall masks. | Putting those masks together, to find the run-off on the map and the moves that a fence stops. That the guide allows for the run-off, and that a leg which may end there isn't reused. |
| Steering | Given the blocks around it, each velocity that a block keeps gets exactly the sleds that the referee would let steer into it, on each ground, forward and backward. | Finding those blocks, and picking the group's own table for deep snow. |
| Checkpoints | Each sled in a tile gets the referee's count, even when one move crosses several. Neither the test of a block's bounding box nor the coarse grid misses a crossing. | Filing those sleds under their next legs. |
| Dropping sleds | The guide only rules out a move whose number is more than the turns left. A leg reports a bound that's no higher than any limit that it gave a turn, and a group only asks the guide about the limit that it's given. | Passing that limit from a turn to its groups, cutting the track into rooms and finding each move's, that the guide never overrates a move, and that its goal has every crossing. |
| Ghosts | If the guide hasn't overrated a dropped sled, its ghost is due no later than the sled would have crossed. A leg races every turn in which ghosts or sleds are due. The masks that keep ghosts within reach of a checkpoint remove no move that crosses it. | Putting ghosts on the board, knowing them on the way back, and that they do as well as their sleds from there. |
| Reusing legs | A leg is only reused if its guides' numbers and the checkpoints that it met are the same, and its entries and ghosts are all later by the same number of turns. Its exits, its bound and its record of where sleds went are made later by that number too. | Telling whether two entries have the same sleds, and that a leg depends on nothing else. |
| The way back | Nothing. | That it keeps just the moves of perfect laps, and marks the cells that they touch. |
| Shortcuts | One is found exactly when the map has a cell off the course that isn't run-off, and each is named by such a cell. Grouping leaves out no such cell, and adds no other. | Which shortcut each cell is in, that each is named by its first cell, and the best lap on the course. |
| `--shortcuts` | The list is in the order above, by the figures that were found. | Closing and opening cells, that no shortcut stays hidden, and that both figures are exact, whether they come from a run or from a race of their own. |
| `--wall-up` | Adding walls to the track in memory, or to one row of its drawing, changes nothing but ground off the course, and that only to `#`. No cell is closed until a race on the course has found a lap. | That every cell marked `!` gets a wall, and no other does. Putting the rows, the lap and the comments together as the new file. That this file reads without a mistake, that its comments are its own par and racing line, and the warning. |

### Checked on every run
A racing line is only printed if the referee accepts it as a legal lap:
- In the plain report, it takes exactly the par.
- With `--shortcuts`, it stays on the course, and takes exactly the turns that are given as the best lap there.
- With `--wall-up`, it hits none of the new walls, and takes exactly the par in the comment. The referee sees the track in memory, and not the printed file.

The referee can't tell whether a faster lap exists. Nor does it check a figure that has no line printed for it: the plain report's best lap on the course, or the par and each shortcut's two figures with `--shortcuts`.

The search makes two checks of its own, which are only tested. A number of turns only stands if the way back from the finish reaches a start, and the map only if the way back meets no ghost.

### Only tested
It's only tested that no legal lap takes fewer turns than the par, that a track said to have no lap has none, and that the map, the choice of racing line, the shortcuts and the best lap on the course are exact. The tests compare those with a plain solver that shares none of the program's rules or geometry (src/model.tests), at the usual margin and with none. That solver is too slow for large, open tracks, so there the search is only compared with itself when it drops no sled, with the track's reflection, or with answers recorded from slower searches. INTERNALS.md describes the tests' tracks and helpers.

Reading the file and writing the report are only tested too.
