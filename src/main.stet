// laps [TRACK]
//
// Reads a drawn racetrack, and prints its par, a racing line and every cell that some perfect lap
// uses.
import cli
import io
import system
import ./drawing
import ./perfect { Laps }
import ./report

// Finds a drawn racetrack's fastest lap. It reads standard input if there's no file.
data Options { file: cli.File? }

Options is cli.Cli { file as "TRACK" }

const no_lap = 1
const bad_input = 2
const lost_output = 3

// Prints the message on standard error, with any control characters escaped, and returns the code.
fn complain(exit_code: u8, message: Str) -> u8 {
  io.report(exit_code, "laps: {system.unquoted_line(message)}")
}

fn main() -> u8 {
  options = cli.read<Options>("laps") catch e { return cli.report(e) }
  file = io.reader_or_stdin(options.file?.path()).read_all() catch e {
    return complain(bad_input, "{e}")
  }

  course = drawing.parse(file.utf8_lossy()) catch mistake {
    return complain(bad_input, mistake.message())
  }

  laps = Laps.find(course) catch stuck { return complain(no_lap, report.no_lap(course, stuck)) }
  output = report.write(course, laps)
  io.with_stdout(add => add(output)) catch e {
    return complain(lost_output, "the output is incomplete: {e}")
  }

  0
}
