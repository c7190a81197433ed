// The command: reads one file of measurements, and prints a report or a reason for refusing.
import cli
import io
import system
import ./judgment { Criteria, parse_limit }
import ./reading { BadLine, parse_all, parse_tolerance }
import ./refusal
import ./report { report }
import ./survey { Flaw, Survey }

// Reports how much bending strength a hollow trunk has lost in its weakest direction.
//
// Each line of FILE is "ANGLE RADIUS THICKNESS" for a drilling, or "ANGLE RADIUS open" for an open
// wound, whose radius may be left out. Angles are degrees clockwise from north, at most 60 apart.
// THICKNESS is the depth of sound wood, in the same unit as RADIUS.
//
// With --limit, the report adds a cautious loss, which takes each gap between readings to be as bad
// as its worse end, and a verdict against your limit. The cautious loss is no guarantee.
data Options {
  file: cli.FileOrDash,  // the measurements, or - for standard input
  judging: Judging,
}

Options is cli.Cli { file as "FILE" }

data Judging {
  limit: LimitText?,  // your own limit for the loss: 0.1 to 100, in whole tenths

  // how much a thickness may have been overread, in the file's unit:
  // 0 (the default) to 1000000. It needs --limit
  tolerance: ToleranceText?,
} where tolerance is none or limit is not none, "--tolerance needs --limit"

Judging is cli.Cli {
  limit as "--limit PERCENT", tolerance as "--tolerance LENGTH"
}

type LimitText = Text
  where parse_limit(it) is not none, "must be a number from 0.1 to 100, in whole tenths"

type ToleranceText = Text
  where parse_tolerance(it) is not none, "must be a number from 0 to 1000000"

fn Judging.criteria(self) -> Criteria? {
  Criteria {
    limit: parse_limit(try @limit) else panic("its type has checked it"),
    tolerance: parse_tolerance(@tolerance else "0") else panic("its type has checked it"),
  }
}

fn read_options() -> Options {
  cli.read<Options>("trunk", reject_repeats: true) catch e {
    // In "--limit oak.txt" the file seems to be missing, but it's the option that has to be named.
    if e.reason is :too_few {
      words: List<Text> = Env.args().map(arg => "{arg}")
      _ = cli.parse<Judging>("trunk", words.map(word => word[..]))
    }

    fail e
  }
}

fn main() -> u8 {
  // A report is only made of the readings that were found, after they've been accepted.
  claim before Survey.of(unordered) {
    last parse_all(_) returned readings and unordered == readings
  }

  claim before report(reported, _) { last Survey.of(_) returned accepted and reported == accepted }

  // It's judged by the limit and the tolerance that were read.
  claim before report(_, used) { last Judging.criteria(_) returned given and used == given }

  options = read_options() catch e { return cli.report(e) }
  contents = io.reader_or_stdin(options.file.path()).read_all() catch e {
    return io.report(2, "trunk: {e}")
  }

  // A comment may be in any encoding. A stray byte anywhere else gets its line refused.
  survey = Survey.of(parse_all(contents.utf8_lossy())) catch e {
    reason = match e {
      BadLine(bad) => refusal.of_line(bad)
      Flaw(flaw) => refusal.of_survey(flaw)
    }

    return io.report(1, "trunk: refused: {system.unquoted_line(reason)}")
  }

  text = report(survey, options.judging.criteria())
  io.with_stdout(add => add(text)) catch e {
    return io.report(3, "trunk: the report is incomplete: {e}")
  }

  0
}
