// The command: reads one file of measurements, and prints a report or a reason for refusing.
import cli
import io
import system
import ./reading { BadLine, parse_all }
import ./refusal
import ./report { report }
import ./survey { Flaw, Survey }

// Reports how much bending strength a hollow trunk has lost in its weakest direction.
//
// Each line of FILE is "ANGLE RADIUS THICKNESS" for a drilling, or "ANGLE RADIUS open" for an open
// wound, whose radius may be left out. Angles are degrees clockwise from north, at most 60 apart.
// THICKNESS is the depth of sound wood, in the same unit as RADIUS.
data Options {
  file: cli.FileOrDash,  // the measurements, or - for standard input
}

Options is cli.Cli { file as "FILE" }

fn main() -> u8 {
  // A report is only made of the readings that were found, after they've been accepted.
  claim before Survey.of(unordered) {
    last parse_all(_) returned readings and unordered == readings
  }

  claim before report(reported) { last Survey.of(_) returned accepted and reported == accepted }

  options = cli.read<Options>("trunk") catch e { return cli.report(e) }
  contents = io.reader_or_stdin(options.file.path()).read_all() catch e {
    return io.report(2, "trunk: {e}")
  }

  // A comment may be in any encoding. A stray byte anywhere else gets its line refused.
  survey = Survey.of(parse_all(contents.utf8_lossy())) catch e {
    reason = match e {
      BadLine(bad) => refusal.of_line(bad)
      Flaw(flaw) => refusal.of_survey(flaw)
    }

    return io.report(1, "trunk: refused: {system.unquoted_line(reason)}")
  }

  text = report(survey)
  io.with_stdout(add => add(text)) catch e {
    return io.report(3, "trunk: the report is incomplete: {e}")
  }

  0
}
