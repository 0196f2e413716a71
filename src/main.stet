// laps [TRACK]
//
// Reads a drawn racetrack, and prints its par, a racing line and every cell that some perfect lap
// uses.
import cli
import io
import system
import ./drawing
import ./findings { Findings }
import ./report
import ./track { Track }

// Finds a drawn racetrack's fastest lap. It reads standard input if there's no file.
data Options { file: cli.File? }

Options is cli.Cli { file as "TRACK" }

const no_lap = 1
const bad_input = 2
const lost_output = 3

// Prints the message on standard error, with any control characters escaped, and returns the code.
fn complain(exit_code: u8, message: Str) -> u8 {
  io.report(exit_code, "laps: {system.unquoted_line(message)}")
}

fn read_track(file: cli.File?) -> Track {
  drawing.parse(io.reader_or_stdin(file?.path()).read_all().into_text_lossy())
}

fn main() -> u8 {
  options = cli.read<Options>("laps") catch e { return cli.report(e) }
  course = read_track(options.file) catch e {
    return match e {
      io.Error(reason) => complain(bad_input, "{reason}")
      drawing.Mistake(mistake) => complain(bad_input, mistake.message())
    }
  }

  findings = Findings(course) catch stuck { return complain(no_lap, report.no_lap(course, stuck)) }
  io.with_stdout(add => report.write(course, findings, add)) catch e {
    return complain(lost_output, "the output is incomplete: {e}")
  }

  0
}
