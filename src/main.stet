// The command: reads one file of measurements, and prints a report or a reason for refusing.
import cli
import io
import system
import ./bark { AllBark, UnderBark, trunk_under }
import ./judgment { Criteria, parse_limit }
import ./reading { BadLine, Bark, parse_all, parse_bark, parse_tolerance }
import ./refusal
import ./report { report }
import ./survey { Flaw, Survey }

// Reports how much bending strength a hollow trunk has lost in its weakest direction.
//
// Each line of FILE is "ANGLE RADIUS THICKNESS" for a drilling, or "ANGLE RADIUS open" for an open
// wound, whose radius may be left out. Angles are degrees clockwise from north, at most 60 apart.
// THICKNESS is the depth of sound wood, in the same unit as RADIUS.
//
// With --limit, the report adds a cautious loss, which takes each gap between readings to be as bad
// as its worse end, and a verdict against your limit. The cautious loss is no guarantee.
//
// With --bark, the report adds the greatest loss with the bark taken off every radius and
// thickness. It's only for numbers that include the bark. The trunk under the bark counts toward
// the verdict too.
data Options {
  file: cli.FileOrDash,  // the measurements, or - for standard input
  choices: Choices,
}

Options is cli.Cli { file as "FILE" }

data Choices {
  limit: LimitText?,  // your own limit for the loss: 0.1 to 100, in whole tenths

  // how much a thickness may have been overread, in the file's unit:
  // 0 (the default) to 1000000. It needs --limit
  tolerance: ToleranceText?,

  bark: BarkText?,  // the bark's thickness, in the file's unit: 0 to 1000000
} where tolerance is none or limit is not none, "--tolerance needs --limit"

Choices is cli.Cli {
  limit as "--limit PERCENT", tolerance as "--tolerance LENGTH", bark as "--bark LENGTH"
}

type LimitText = Text
  where parse_limit(it) is not none, "must be a number from 0.1 to 100, in whole tenths"

type ToleranceText = Text
  where parse_tolerance(it) is not none, "must be a number from 0 to 1000000"

type BarkText = Text where parse_bark(it) is not none, "must be a number from 0 to 1000000"

fn Choices.criteria(self) -> Criteria? {
  Criteria {
    limit: parse_limit(try @limit) else panic("its type has checked it"),
    tolerance: parse_tolerance(@tolerance else "0") else panic("its type has checked it"),
  }
}

fn Choices.bark_thickness(self) -> Bark? {
  parse_bark(try @bark) else panic("its type has checked it")
}

fn read_options() -> Options {
  cli.read<Options>("trunk", reject_repeats: true) catch e {
    // In "--limit oak.txt" the file seems to be missing, but it's the option that has to be named.
    if e.reason is :too_few {
      words: List<Text> = Env.args().map(arg => "{arg}")
      _ = cli.parse<Choices>("trunk", words.map(word => word[..]))
    }

    fail e
  }
}

fn survey_in(contents: [u8]) -> Survey {
  // It's made of the readings that were found, after they've been accepted.
  claim before Survey.of(unordered) {
    last parse_all(_) returned readings and unordered == readings
  }

  claim if succeeds { last Survey.of(_) returned accepted and result == accepted }

  // A comment may be in any encoding. A stray byte anywhere else gets its line refused.
  Survey.of(parse_all(contents.utf8_lossy()))
}

fn refuse(reason: Str) -> u8 {
  io.report(1, "trunk: refused: {system.unquoted_line(reason)}")
}

fn main() -> u8 {
  // A report is only made of the file's own survey, with its bark on.
  claim before report(reported) { last survey_in(_) returned accepted and reported == accepted }

  // It's judged by the limit and the tolerance that were read.
  claim before report(_, used) { last Choices.criteria(_) returned given and used == given }

  // The bark that was given comes off that same survey, once the file has been accepted.
  claim before trunk_under(taken, whole) {
    last survey_in(_) returned accepted
      and whole == accepted
      and last Choices.bark_thickness(_) returned some(given)
      and taken == given
  }

  // The report has that loss if a bark was given, and none otherwise.
  claim before report(_, _, shown) {
    last Choices.bark_thickness(_) returned given
      and if given is none {
        shown is none
      } else {
        last trunk_under(_, _) returned found and shown is some(inner) and identical(inner, found)
      }
  }

  options = read_options() catch e { return cli.report(e) }
  contents = io.reader_or_stdin(options.file.path()).read_all() catch e {
    return io.report(2, "trunk: {e}")
  }

  survey = survey_in(contents) catch e {
    return refuse(match e {
      BadLine(bad) => refusal.of_line(bad)
      Flaw(flaw) => refusal.of_survey(flaw)
    })
  }

  var under_bark: UnderBark? = none
  if options.choices.bark_thickness() is some(thickness) {
    under_bark = trunk_under(thickness, survey) catch e {
      return refuse(match e {
        AllBark(all_bark) => refusal.of_all_bark(all_bark, thickness)
        Flaw(flaw) => refusal.of_survey_under_bark(flaw, thickness)
      })
    }
  }

  text = report(survey, options.choices.criteria(), under_bark)
  io.with_stdout(add => add(text)) catch e {
    return io.report(3, "trunk: the report is incomplete: {e}")
  }

  0
}
