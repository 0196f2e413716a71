// laps [--shortcuts | --wall-up] [TRACK]
//
// Reads a drawn racetrack, and prints its par, a racing line and every cell that some perfect lap
// uses. With --shortcuts, it finds the hidden shortcuts too, and says what each is worth. With
// --wall-up, it prints the track again with walls in their place.
import cli
import io
import system
import ./drawing
import ./findings { Findings }
import ./report
import ./reprint
import ./search { NoLap }
import ./survey { Survey }
import ./track { Track }
import ./walled { Refusal }

// Finds a drawn racetrack's fastest lap. It reads standard input if there's no file.
data Options {
  file: cli.File?,
  // find every shortcut, even those that better ones hide, and say what each saves alone and what
  // the par is without it
  shortcuts: Bool,
  // print the track file again, with # in every cell that --shortcuts marks, and end it with its
  // par and racing line as comments
  wall_up: Bool,
} where not (shortcuts and wall_up), "--wall-up can't be used with --shortcuts"

Options is cli.Cli { file as "TRACK" }

// What to print. Only --wall-up needs the track's file, so the others free it before they race.
type Report = plain | shortcuts | wall_up(file: List<u8>)

const no_lap = 1
const bad_input = 2
const lost_output = 3

// Prints the message on standard error, with any control characters escaped, and returns the code.
fn complain(exit_code: u8, message: Str) -> u8 {
  io.report(exit_code, "laps: {system.unquoted_line(message)}")
}

fn read_request(options: Options) -> (Track, Report) {
  file = io.reader_or_stdin(options.file?.path()).read_all()
  course = drawing.parse(file.utf8() else file.utf8_lossy())
  (course, options.report(file))
}

fn Options.report(self, take file: List<u8>) -> Report {
  if @wall_up { :wall_up(file) } else if @shortcuts { :shortcuts } else { :plain }
}

fn print_report(edit course: Track, wanted: Report) {
  match wanted {
    :plain => {
      findings = Findings(course)
      io.with_stdout(add => report.write(course, findings, add))
    }
    :shortcuts => {
      found = Survey(course)
      io.with_stdout(add => report.write_survey(course, found, add))
    }
    :wall_up(file) => print_walled(edit course, file)
  }
}

fn print_walled(edit course: Track, file: [u8]) {
  outcome = walled.wall_up(edit course)
  io.with_stdout(add => reprint.write(file, course, outcome.line, add))
  if outcome.has_new_shortcut {
    Log.line("laps: a wall in the run-off has made a new shortcut, so wall this track up again")
  }
}

fn main() -> u8 {
  options = cli.read<Options>("laps") catch e { return cli.report(e) }
  var (course, wanted) = read_request(options) catch e {
    return match e {
      io.Error(reason) => complain(bad_input, "{reason}")
      drawing.Mistake(mistake) => complain(bad_input, mistake.message())
    }
  }

  print_report(edit course, wanted) catch e {
    return match e {
      NoLap(stuck) => complain(no_lap, report.no_lap(course, stuck))
      Refusal(refusal) => complain(no_lap, refusal.message)
      io.Error(reason) => complain(lost_output, "the output is incomplete: {reason}")
    }
  }

  0
}
