# Inside laps

This page is for programmers. [README.md](README.md) says what the program does and what's proved, and [NOTES.md](NOTES.md) has the rules that a change must keep.

## How it works
Each velocity has a bitboard of positions, in tiles of 8 by 8 cells to a word, and the words of 8 by 8 velocities are kept together in a block (src/block.stet). A turn merges the boards that can steer into a velocity, masks out the sleds that clip a wall or that an earlier sled has beaten, and shifts the rest. The groups of velocities are shared among the cores (src/sweep.stet).

Most sleds are far too slow to matter, and the search avoids them without changing any answer:
1. A race backward on a coarse grid says how many turns each move has to leave, at the least, before the next checkpoint (src/guide.stet). So that it sees thin walls, each square of 32 by 32 cells is cut into *rooms*, which a sled can't get between without leaving the square (src/rooms.stet).
2. Each leg is raced with only the sleds that are within a margin of the best (src/leg.stet, src/margins.stet), and its exits enter later legs (src/relay.stet). One that begins just as it did a lap before isn't raced again (src/repeats.stet).
3. At the checkpoint, ghosts that no dropped sled could beat take their place (src/ghosts.stet). If a ghost finishes in the par, the race is run again with a wider margin (src/search.stet).
4. A pass back from the finish, and one forward again, keep just the moves that are on a perfect lap (src/retrace.stet).

The guide's boards have a block for each room, and all other boards have one for each tile. Code that serves both calls that the block's *site*.

A track with ground off the course is also raced with that ground fenced off, at the same time. A fence stops any sled that hasn't yet finished (src/fences.stet).

`--shortcuts` closes cells with the same fences (src/hidden.stet). Most shortcuts change nothing by themselves, so it opens or closes a run of them at once, and only cuts up a run that changes the par (src/survey.stet). `--wall-up` finds the shortcuts in the same way, but doesn't rate them (src/walled.stet).

## Time and memory
These are for the whole report, on four cores with AVX-512. `python3 bench/draw.py KIND` draws the three that have a kind.

| Track | Kind | Par | Time | Memory |
|-|-|-:|-:|-:|
| tracks/glacier.txt, 56 by 17 | | 35 | 0.003 s | 3 MB |
| Three laps of a circuit of 1000 by 1000, 50 cells wide | circuit | 473 | 0.15 s | 45 MB |
| A circuit of 2000 by 1500, 80 cells wide | wide | 214 | 0.27 s | 85 MB |
| A snowfield of 600 by 600 | field | 75 | 0.08 s | 35 MB |
| 1000 by 1000 with no walls at all | | 71 | 0.15 s | 60 MB |
| Three laps of an open oval of 2000 by 1500, round a barrier of 40 rows | | 502 | 7 s | 0.9 GB |
| The same, round a barrier of one row | | 502 | 7 s | 1.1 GB |
| A straight of 200,000 by 3 | | 632 | 7 s | 1.7 GB |
| A sprint across a track that's 160,000 cells wide | | 3 | 0.6 s | 1.8 GB |
| 1000 by 1000 of open snow, with the finish walled off | | no lap | 1.5 s | 1 GB |

With `--shortcuts`, the circuit of 1000 by 1000 has 159 shortcuts, and takes 2.7 s and 105 MB. The wider one has 346, and takes 6 s. It's slower when every shortcut matters: one with 150 that every lap needs takes 22 s. It runs a race on each core, so it can need that many times the memory of one.

`--wall-up` takes 0.6 s and 40 MB on that circuit, and 2 s on the wider one. On a track with no shortcut it runs the same one race as `--shortcuts`. On any other it races on the course before it closes a cell, so if no lap stays there, it refuses about as quickly as the plain report finds that out.

Both options are slowest when closing one shortcut only moves the fastest laps onto the next few cells, since each such step is another race. The plain report takes under half a second on each of these:

| Ground off the course | Option | Time | Memory |
|-|-|-:|-:|
| Open snow in place of all the circuit's walls | `--wall-up` | 7 s | 430 MB |
| The same, with one row of it across the road, which is the cut circuit of test/refusals.py | `--shortcuts` | 130 s | 1 GB |
| A random 5% of the circuit's packed snow | `--shortcuts` | 23 s | 120 MB |
| One row of 1,700 cells that divides a hairpin of 2000 by 601 | `--wall-up` | 25 s | 440 MB |

A thin wall costs about what a thick one does, along a row, along a column or on a slant. There are two exceptions, here on an oval of 1000 by 750:
- If checkpoints are within about 40 cells of the wall's end, the race may have to be run again. That took 1 s and 290 MB, against 0.3 s and 80 MB with a thick wall.
- A wall isn't seen in a square that has more than 8 rooms, as where it runs beside a checkered patch or a fine maze. That took 2.3 s and 390 MB, against 1 s and 190 MB without the patch.

A race that has to be run again takes about twice as long. Memory can grow much faster than the file:
- A leg of more than about 255 turns is too long for its guide, so it follows nearly every sled. So does a leg whose checkpoint can't be reached.
- A checkpoint is tried at every velocity that the drawing has room for, all along its line.
- The whole rectangle around the drawing is stored, at over a byte a cell. One row of 40,000 cells above 40,000 short ones is a file of 120 KB, and takes 2 GB.

## Working with the tests
`stet test --fix` runs the tests in src/. A change has to pass `stet prove --thorough` and then `stet test --thorough --scripts`, which also runs the scripts in test/.

The tests share these helpers:

| File | What it has |
|-|-|
| src/model.tests | The plain solver |
| src/comparing.tests | Ways to compare races, lines and shortcuts with the plain solver's |
| src/samples.tests, src/courses.tests | Random tracks |
| src/sleds.tests | Ways to turn boards into single sleds and back |
| test/program.py | Running and measuring the built program |

Keep the referee, the spec functions, the plain solver and the other slow models apart from the code that they check, however alike they look.

This is how the tests go about their work:
- The tracks are hand-drawn, or random scatters of up to 18 by 12, or random courses (src/courses.tests). Those are straights of up to 130 by 6, circuits of up to 48 by 24 and five laps, and fields of up to 39 by 20, with thin walls, narrow gaps, banks and sheets of ice. Ovals have a barrier of one line, which may have a gap. Sprints have run-off, and others have ground off the course on every side of the finish.
- The tests fail unless ghosts do win, tie, hide a perfect lap and finish where no sled can, and legs with ghosts are reused.
- Each of the plain solver's crossings has to be followed or have a ghost that's no later, and no move on the way there may be overrated. Reused legs are compared with raced ones.
- On scatters of up to 70 by 50, the search is only compared with itself when it drops no sled. A circuit of 1000 by 1000 is compared with its reflection, and with answers recorded from slower searches (test/large.sh).
- For `--shortcuts`, the plain solver closes cells round by round, and races twice for each shortcut. It also races with the listed cells closed, to see that none stays hidden. A circuit of 1000 by 1000 with 279 shortcuts is timed against its plain report, and compared with the answer recorded from two races for each (test/shortcuts.py).
- For `--wall-up`, the plain solver's shortcuts are walled up, and it solves that track afresh. The tests fail unless new walls do change the line, raise the par, make a new shortcut and leave no lap. Printed files, including that circuit's, are read back and walled up again.
- Rooms are compared with a plain flood fill, among thin walls at any angle. The guide has to follow random clear moves there.
- Ovals with thin barriers are measured against the same with thick ones, in time and memory (test/barriers.py).
- Where no lap stays on the course, `--wall-up` is timed against the plain report (test/refusals.py).
- Tracks with up to 900,000 starts are timed against the same with few (test/starts.py).
