# Reviews

## 2027-01-08, at a5dd474
I found no wrong par, line, map, shortcut or wall, and no panic.

### Bugs
**1. `--wall-up` can take minutes to say that no lap stays on the course.** This is README.md's circuit of 1000 by 1000, with snow off the course in place of its walls, and one row of the road drawn as off the course by mistake:

    python3 bench/draw.py circuit | sed '401y/.~*/,-:/' | tr '#' ',' > cut.txt
    tmp/main --wall-up cut.txt

It should refuse within seconds. It has nothing else to print, and `tmp/main cut.txt` says `No lap stays on the course.` in 0.2 s and 77 MB. It gave the right message and exit code, but after 208 s and 1.5 GB, on four idle cores. With `:` in place of the walls it took 67 s.

**2. One count lacks its comma.** It's only cosmetic.

    python3 -c "print('@'+','*1200+'F\n'+'*'*1201+'F\nlap: F east')" | tmp/main

The last line should end in `takes 1,202.`, as the other counts are written, and as `--shortcuts` writes this one. It printed `They save 1,153 turns. The best lap on the course takes 1202.`

### For the owner to decide
- **A new wall in the run-off,** the open question in NOTES.md, does what's said there. Each of these has `lap: F east`, and a best lap on the course of 7 turns:
  - The rows `#......` and `...#F,@` can't be walled up, and it exits with 1.
  - With a third row `###.F#.`, the comment says 8 turns, where the ticket asks for 7.
  - The rows `.......`, `...#F,@` and `##,.F.#` give a file that has a shortcut at 3,3. There's a warning, but the exit code is 0, so a script would hand it to players.
- **Open ground off the course is slow.** `--shortcuts` took 267 s on cut.txt. Without the cut it took 34 s, and `--wall-up` 26 s, in about 1 GB each. README.md gives 22 s for its slowest case, and doesn't name this shape.
- **Listing a lone finish three times doesn't make three laps.** A backward crossing is allowed, so the sled shuffles to and fro over the line. README.md's circuit with only H, listed three times, has a par of 13 turns and "Shortcuts: none".
- **A semicolon between checkpoints can shorten the lap without warning,** since it starts a comment. `@..F` with `lap: F east; F west` is raced as `lap: F east`. It's only caught if that leaves a drawn letter out.
- **`--wall-up t.txt > t.txt` loses the track,** since the shell empties it first. README.md invites walling a track up again, and doesn't warn of that.
- **A small file can need gigabytes,** as README.md says. A row of 40,000 cells above 40,000 short ones took 2.6 GB.

### What I tried
- I wrote a plain solver in C++ from README.md, and compared all three reports, with their messages and exit codes, apart from spacing. They agreed on 5,187 random tracks, of which 3,163 had a lap: scatters, fields, mazes, rings of up to eight laps, straights of up to 1,200 cells, long legs in deep snow, rows of up to 16 checkpoints, and checkpoints that are repeated or reversed. Another 109 comparisons were skipped, since my solver was too slow.
- The plain report agreed on 7 circuits of 150 to 400 cells a side, and `--wall-up` on the 4 of them that my solver finished. It didn't finish the circuit of 1000 by 1000.
- `--wall-up` with CR LF, two byte order marks, blank rows, letters of several bytes, comments that aren't UTF-8 or that resemble `; Par:`, and no last newline. Each file that it printed came back unchanged when walled up again, as did the circuit of 2000 by 1500.
- An empty file, one cut short, two tracks in one, a link, a folder, both options at once, and a full or closed output.
- For time: 200 laps of the circuit, a lap of 40,000 checkpoints, a single leg of 1,202 turns, a straight of 200,000 cells, and ovals and sprints with no walls.

## 2027-01-08, a second review, at 35027ce
I found no wrong par, map, shortcut or rating, and no panic. The code is the same as above, so both of those bugs stand.

### Bugs
**1. The plain report takes up to minutes and gigabytes on a wide oval whose barrier is thin.** This draws 2000 by 1500 of packed snow, with a wall down the middle and a checkpoint across each straight. No ground is off the course.

    cat > oval.py <<'END'
    import sys
    thick, laps = map(int, sys.argv[1:])
    def row(marks): return ('.' * 1000 + marks).ljust(2000, '.')
    barrier = '.' * 200 + '#' * 1600 + '.' * 200
    print(row('A@'), *[row('A')] * 729, *[barrier] * thick, *[row('B')] * (770 - thick), sep='\n')
    print('lap:', 'B west, A east, ' * laps)
    END
    python3 oval.py 2 5 | tmp/main

| Laps | Par, either way | A barrier of 2 rows | A barrier of 40 rows |
|-:|-:|-|-|
| 3 | 502 | 79 s, 4.9 GB | 6 s, 0.9 GB |
| 5 | 826 | 118 s, 6.2 GB | 19 s, 1.0 GB |

It should take seconds, as it does with the thick barrier. SPEC.md says "quickly", and README.md gives 0.27 s and 85 MB for a lap of a circuit of this size, which took 0.7 s here. The legs are about 80 turns, far below the 255 that README.md warns of. With the thin barrier, even one lap took 36 s and 3.3 GB. On a like oval of about 1000 by 1000, three laps took 15 s with a barrier of 1 row, and 1 s with 40. All are single runs on four cores.

### For the owner to decide
- **One row of ground off the course can make `--wall-up` take minutes.** This hairpin of 2000 by 601 took 150 s and 1 GB, and its plain report 2.4 s. README.md's times for `--wall-up` are 0.3 s and 1.1 s. I don't call it a bug, since the rule itself asks for race after race.

      python3 -c "print('@'+'.'*1999, *['.'*2000]*299, ','*1700+'.'*300, *['F'+'.'*1999]*300, 'lap: F west', sep='\n')" | tmp/main --wall-up

- **Scattered cells off the course make `--shortcuts` slow.** README.md's circuit, with a random 5% of its `.` made `,`, had 3,067 shortcuts and took 60 to 80 s.
- **A second `lap:` line is added to the first, without warning.** `@..F.` has a par of 2 turns with `lap: F east`, and 7 with that line twice. A designer who leaves an old lap above a new one gets the par of both. Neither README.md nor NOTES.md says that `lap:` may be repeated.
- **One wrong direction can cost gigabytes,** as README.md says of a checkpoint that can't be reached. In 2000 by 2000 of open snow with F on the east edge, `F east` took 0.3 s and 245 MB, and `F west` took 13 s and 6.6 GB to say that there's no lap.

### What I tried
- I wrote another plain solver, and drew tracks that are meant to fool the coarse guide and the ghosts: snakes, rings and rooms with walls one cell thick, islands of snow in ice, diagonal stripes, tall strips, and clusters of checkpoints, over up to four laps. They were up to 140 by 140, or 9 by 1,680. On all 9,412, of which 6,539 had a lap, it agreed on the par, the map, the best lap on the course and the checkpoint that can't be crossed. On 3,025 small ones it agreed on the cells and both figures of `--shortcuts` too. I didn't compare the choice of racing line.
- 209 such tracks, of up to 1000 by 1000 or 9 by 12,000, gave the same par, map and saving when turned a quarter and moved against the tiles. Another 12 took 7 to 25 s each, and weren't compared.
- All three reports on two tracks were the same on one core, and under valgrind, which has no AVX-512. Four limits on memory each gave exit code 102.
- UTF-16, CR and CR CR LF as line ends, tabs, a no-break space, an escape code in the lap, unusual capitals, a file name that isn't UTF-8, a pipe as the file, a closed input, a report piped back in, and wrong or repeated options.
- For time, at 1000 by 1000: ice, deep snow, trees, a slalom, snakes and a maze of 40,638 turns took under 2 s each, and 26 scattered checkpoints of one cell took 12 s. A leg of 200,001 turns took under 2 s, across or down.
