# Reviews

## 2027-01-08, at a5dd474
I found no wrong par, line, map, shortcut or wall, and no panic.

### Bugs
**1. `--wall-up` can take minutes to say that no lap stays on the course.** This is README.md's circuit of 1000 by 1000, with snow off the course in place of its walls, and one row of the road drawn as off the course by mistake:

    python3 bench/draw.py circuit | sed '401y/.~*/,-:/' | tr '#' ',' > cut.txt
    tmp/main --wall-up cut.txt

It should refuse within seconds. It has nothing else to print, and `tmp/main cut.txt` says `No lap stays on the course.` in 0.2 s and 77 MB. It gave the right message and exit code, but after 208 s and 1.5 GB, on four idle cores. With `:` in place of the walls it took 67 s.

**2. One count lacks its comma.** It's only cosmetic.

    python3 -c "print('@'+','*1200+'F\n'+'*'*1201+'F\nlap: F east')" | tmp/main

The last line should end in `takes 1,202.`, as the other counts are written, and as `--shortcuts` writes this one. It printed `They save 1,153 turns. The best lap on the course takes 1202.`

### For the owner to decide
- **A new wall in the run-off,** the open question in NOTES.md, does what's said there. Each of these has `lap: F east`, and a best lap on the course of 7 turns:
  - The rows `#......` and `...#F,@` can't be walled up, and it exits with 1.
  - With a third row `###.F#.`, the comment says 8 turns, where the ticket asks for 7.
  - The rows `.......`, `...#F,@` and `##,.F.#` give a file that has a shortcut at 3,3. There's a warning, but the exit code is 0, so a script would hand it to players.
- **Open ground off the course is slow.** `--shortcuts` took 267 s on cut.txt. Without the cut it took 34 s, and `--wall-up` 26 s, in about 1 GB each. README.md gives 22 s for its slowest case, and doesn't name this shape.
- **Listing a lone finish three times doesn't make three laps.** A backward crossing is allowed, so the sled shuffles to and fro over the line. README.md's circuit with only H, listed three times, has a par of 13 turns and "Shortcuts: none".
- **A semicolon between checkpoints can shorten the lap without warning,** since it starts a comment. `@..F` with `lap: F east; F west` is raced as `lap: F east`. It's only caught if that leaves a drawn letter out.
- **`--wall-up t.txt > t.txt` loses the track,** since the shell empties it first. README.md invites walling a track up again, and doesn't warn of that.
- **A small file can need gigabytes,** as README.md says. A row of 40,000 cells above 40,000 short ones took 2.6 GB.

### What I tried
- I wrote a plain solver in C++ from README.md, and compared all three reports, with their messages and exit codes, apart from spacing. They agreed on 5,187 random tracks, of which 3,163 had a lap: scatters, fields, mazes, rings of up to eight laps, straights of up to 1,200 cells, long legs in deep snow, rows of up to 16 checkpoints, and checkpoints that are repeated or reversed. Another 109 comparisons were skipped, since my solver was too slow.
- The plain report agreed on 7 circuits of 150 to 400 cells a side, and `--wall-up` on the 4 of them that my solver finished. It didn't finish the circuit of 1000 by 1000.
- `--wall-up` with CR LF, two byte order marks, blank rows, letters of several bytes, comments that aren't UTF-8 or that resemble `; Par:`, and no last newline. Each file that it printed came back unchanged when walled up again, as did the circuit of 2000 by 1500.
- An empty file, one cut short, two tracks in one, a link, a folder, both options at once, and a full or closed output.
- For time: 200 laps of the circuit, a lap of 40,000 checkpoints, a single leg of 1,202 turns, a straight of 200,000 cells, and ovals and sprints with no walls.
