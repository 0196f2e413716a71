// These tests run the real main on a simulated machine.
import server/scenarios { CommandResult, run_command }

const sprint = "@....F\nlap: F east\n"

const sprint_report = """
  Par: 3 turns

  A racing line, with the last digit of each turn where it ends:
  @1+2+3

  turn  velocity  cell  crosses
     0       0,0   1,1
     1       1,0   2,1
     2       2,0   4,1
     3       2,0   6,1  F east

  Perfect laps use 6 cells. They stop on o and pass over +:
  oo+o+o

  Shortcuts: none. No perfect lap leaves the course.

  """

fn with_tool(scene: fn()) {
  scenarios.run(main, autostart: false, files: [("sprint", sprint)], scene)
}

test "a track comes from a file or from standard input" with scenarios {
  with_tool(() => {
    expected = CommandResult { stdout: sprint_report }
    expect run_command("sprint") == expected
    expect run_command("", input: sprint) == expected
  })
}

// A thorough run damages this file, so it has every part of the format.
const sampler = """
  \u{feff}########\r
  #@.~*A.#\r
  #@,-:A.Ω.
   .FF

  lap: A east, Ω east ; out,
    A west,
    F south

  """

test "a track can use every part of the format" with scenarios {
  with_tool(() => {
    run = run_command("", input: sampler)
    expect run.exit_code == 0 and run.stdout.starts_with("Par: 11 turns\n")
  })
}

test "bad input exits with 2" with scenarios {
  with_tool(() => {
    expect run_command("x")
      == CommandResult { exit_code: 2, stderr: "laps: \"x\": no such file or folder\n" }
    expect run_command("", input: "@?F\nlap: F east")
      == CommandResult { exit_code: 2, stderr: "laps: the symbol at 2,1 is unknown\n" }
  })
}

const reports: List<Text> = ["", "--shortcuts", "--wall-up"]

test "every report refuses a second `lap:` line, even an empty one" with scenarios {
  (input, line) = each(
    ("@..F.\nlap: F east\nlap: F east\n", 3),
    ("@.A.F.\nlap: A east, F east\n; the new lap\n\nlap: F east, A west\n", 5),
    ("@..F.\nlap:\nlap: F east\n", 3),
    ("@..F.\nlap: F east\nlap:", 3),
  )

  options = each(reports)
  with_tool(() => {
    stderr = "laps: line {line} is a second `lap:` line, so remove one or join their lists\n"
    expect run_command(options, input: input) == CommandResult { exit_code: 2, stderr }
  })
}

const glacier: Str = embed "../tracks/glacier.txt"

test "every report refuses a semicolon between checkpoints" with scenarios {
  (input, line) = each(
    ("{glacier.trim_end()}; A south, B south, C north, F east\n", 18),
    ("@..F.\nlap: F east,\nF west, ;F east ; and home\n", 3),
  )

  options = each(reports)
  with_tool(() => {
    stderr = "laps: the comment on line {line} begins with a checkpoint, "
      + "so use a comma, or put the comment on its own line\n"
    expect run_command(options, input: input) == CommandResult { exit_code: 2, stderr }
  })
}

test "other comments may name a checkpoint or a lap" with scenarios {
  with_tool(() => {
    input = """
      @..F.
      lap: F east ; F east is the first crossing
      F west ; lap: F east
      ; F east
      ; lap: F east

      """

    stdout = "{input}; Par: 5 turns\n; Racing line: 1,1 2,1 4,1 5,1 5,1 4,1\n"
    expect run_command("--wall-up", input: input) == CommandResult { stdout }
  })
}

test "a track with no lap exits with 1" with scenarios {
  with_tool(() => {
    stderr = "laps: there's no lap: no sled can cross checkpoint 2, F east\n"
    expect run_command("", input: "@A#F\nlap: A east, F east")
      == CommandResult { exit_code: 1, stderr }
  })
}

test "--shortcuts prints its own report, from a file or from standard input" with scenarios {
  with_tool(() => {
    run = run_command("--shortcuts sprint")
    expect run.exit_code == 0
      and run.stdout.starts_with("Par: 3 turns\nBest lap on the course: 3 turns\n")
    expect run_command("--shortcuts", input: sprint) == run
  })
}

test "--shortcuts keeps the messages for no lap and for bad input" with scenarios {
  with_tool(() => {
    stderr = "laps: there's no lap: no sled can cross checkpoint 1, F east\n"
    expect run_command("--shortcuts", input: "@.,.#.F\nlap: F east\n")
      == CommandResult { exit_code: 1, stderr }
    expect run_command("--shortcuts x") == run_command("x")
    expect run_command("--shortcuts", input: "@?F") == run_command("", input: "@?F")
  })
}

test "--wall-up prints the track again, from a file or from standard input" with scenarios {
  with_tool(() => {
    stdout = "{sprint}; Par: 3 turns\n; Racing line: 1,1 2,1 4,1 6,1\n"
    expect run_command("--wall-up sprint") == CommandResult { stdout }
    expect run_command("--wall-up", input: sprint) == CommandResult { stdout }
  })
}

test "--wall-up exits with 1 if no lap stays on the course" with scenarios {
  with_tool(() => {
    expect run_command("--wall-up", input: "@.,.F\nlap: F east\n")
      == CommandResult { exit_code: 1, stderr: "laps: no lap stays on the course\n" }
  })
}

test "--wall-up exits with 1 if its walls would leave no lap" with scenarios {
  with_tool(() => {
    stderr = "laps: no lap stays on the course without sliding into a new wall after its finish\n"
    expect run_command("--wall-up", input: "#......\n...#F,@\nlap: F east\n")
      == CommandResult { exit_code: 1, stderr }
  })
}

const run_off: Str = embed "../tracks/run_off.txt"

test "--wall-up gives the real par if a new wall is in the run-off" with scenarios {
  with_tool(() => {
    comments = "; Par: 8 turns\n; Racing line: 7,2 7,1 6,1 5,1 5,2 5,3 4,3 4,3 5,3\n"
    expect run_command("--wall-up", input: run_off)
      == CommandResult { stdout: "#......\n...#F#@\n###.F#.\nlap: F east\n{comments}" }
  })
}

test "--wall-up gives the real par and a warning if its walls make a new shortcut" with scenarios {
  with_tool(() => {
    comments = "; Par: 8 turns\n; Racing line: 7,2 7,1 6,1 5,1 5,2 5,3 4,3 4,3 5,3\n"
    once = run_command("--wall-up", input: ".......\n...#F,@\n##,.F.#\nlap: F east\n")
    expect once == CommandResult {
      stdout: ".......\n...#F#@\n##,.F.#\nlap: F east\n{comments}",
      stderr: "laps: a wall in the run-off has made a new shortcut, so wall this track up again\n",
    }

    expect run_command("--wall-up", input: once.stdout)
      == CommandResult { stdout: ".......\n...#F#@\n###.F.#\nlap: F east\n{comments}" }
  })
}

test "--wall-up keeps the messages for no lap and for bad input" with scenarios {
  with_tool(() => {
    stderr = "laps: there's no lap: no sled can cross checkpoint 1, F east\n"
    expect run_command("--wall-up", input: "@..#.F\nlap: F east\n")
      == CommandResult { exit_code: 1, stderr }
    expect run_command("--wall-up x") == run_command("x")
    expect run_command("--wall-up", input: "; Par: 3 turns\n{sprint}")
      == CommandResult { exit_code: 2, stderr: "laps: the symbol at 1,1 is unknown\n" }
  })
}

test "--wall-up names the missed checkpoint if no lap exists even off the course" with scenarios {
  with_tool(() => {
    stderr = "laps: there's no lap: no sled can cross checkpoint 2, F east\n"
    expect run_command("--wall-up", input: "@.,A.#F\nlap: A east, F east\n")
      == CommandResult { exit_code: 1, stderr }
  })
}

test "--wall-up is refused with --shortcuts" with scenarios {
  with_tool(() => {
    stderr = "laps: --wall-up can't be used with --shortcuts (see --help)\n"
    expect run_command("--wall-up --shortcuts", input: "@..F\nlap: F east\n")
      == CommandResult { exit_code: 2, stderr }
  })
}
