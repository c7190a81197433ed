// The command: reads one file of measurements, and prints a report or a reason for refusing.
import cli
import io
import system
import ./bark { AllBark, UnderBark, trunk_under }
import ./lines { BadLine, parse_all }
import ./options { Choices, read_options }
import ./refusal
import ./report { report }
import ./survey { Flaw, Survey }

fn survey_in(contents: [u8]) -> Survey {
  // It's made of the readings that were found, after they've been accepted.
  claim before Survey.of(unordered) {
    last parse_all(_) returned readings and unordered == readings
  }

  claim if succeeds { last Survey.of(_) returned accepted and result == accepted }

  // A comment may be in any encoding. A stray byte anywhere else gets its line refused.
  Survey.of(parse_all(contents.utf8_lossy()))
}

fn refuse(reason: Str) -> u8 {
  io.report(1, "trunk: refused: {system.unquoted_line(reason)}")
}

fn main() -> u8 {
  // A report is only made of the file's own survey, with its bark on.
  claim before report(reported) { last survey_in(_) returned accepted and reported == accepted }

  // It's judged by the limit and the tolerance that were read.
  claim before report(_, used) { last Choices.criteria(_) returned given and used == given }

  // The bark that was given comes off that same survey, once the file has been accepted.
  claim before trunk_under(taken, whole) {
    last survey_in(_) returned accepted
      and whole == accepted
      and last Choices.bark_thickness(_) returned some(given)
      and taken == given
  }

  // The report has that loss if a bark was given, and none otherwise.
  claim before report(_, _, shown) {
    last Choices.bark_thickness(_) returned given
      and if given is none {
        shown is none
      } else {
        last trunk_under(_, _) returned found and shown is some(inner) and identical(inner, found)
      }
  }

  options = read_options() catch e { return cli.report(e) }
  contents = io.reader_or_stdin(options.file.path()).read_all() catch e {
    return io.report(2, "trunk: {e}")
  }

  survey = survey_in(contents) catch e {
    return refuse(match e {
      BadLine(bad) => refusal.of_line(bad)
      Flaw(flaw) => refusal.of_survey(flaw)
    })
  }

  var under_bark: UnderBark? = none
  if options.choices.bark_thickness() is some(thickness) {
    under_bark = trunk_under(thickness, survey) catch e {
      return refuse(match e {
        AllBark(all_bark) => refusal.of_all_bark(all_bark, thickness)
        Flaw(flaw) => refusal.of_survey_under_bark(flaw, thickness)
      })
    }
  }

  text = report(survey, options.choices.criteria(), under_bark)
  io.with_stdout(add => add(text)) catch e {
    return io.report(3, "trunk: the report is incomplete: {e}")
  }

  0
}
