// laps [--shortcuts] [TRACK]
//
// Reads a drawn racetrack, and prints its par, a racing line and every cell that some perfect lap
// uses. With --shortcuts, it finds the hidden shortcuts too, and says what each is worth.
import cli
import io
import system
import ./drawing
import ./findings { Findings }
import ./report
import ./search { NoLap }
import ./survey { Survey }
import ./track { Track }

// Finds a drawn racetrack's fastest lap. It reads standard input if there's no file.
data Options {
  file: cli.File?,
  // find every shortcut, even those that better ones hide, and say what each saves alone and what
  // the par is without it
  shortcuts: Bool,
}

Options is cli.Cli { file as "TRACK" }

const no_lap = 1
const bad_input = 2
const lost_output = 3

// Prints the message on standard error, with any control characters escaped, and returns the code.
fn complain(exit_code: u8, message: Str) -> u8 {
  io.report(exit_code, "laps: {system.unquoted_line(message)}")
}

fn read_track(file: cli.File?) -> Track {
  drawing.parse(io.reader_or_stdin(file?.path()).read_all().into_text_lossy())
}

fn print_report(course: Track, is_on_shortcuts: Bool) {
  if is_on_shortcuts {
    found = Survey(course)
    io.with_stdout(add => report.write_survey(course, found, add))
  } else {
    findings = Findings(course)
    io.with_stdout(add => report.write(course, findings, add))
  }
}

fn main() -> u8 {
  options = cli.read<Options>("laps") catch e { return cli.report(e) }
  course = read_track(options.file) catch e {
    return match e {
      io.Error(reason) => complain(bad_input, "{reason}")
      drawing.Mistake(mistake) => complain(bad_input, mistake.message())
    }
  }

  print_report(course, options.shortcuts) catch e {
    return match e {
      NoLap(stuck) => complain(no_lap, report.no_lap(course, stuck))
      io.Error(reason) => complain(lost_output, "the output is incomplete: {reason}")
    }
  }

  0
}
