// The command line. The comments on `Options` and on the fields are what --help prints.
import cli
import ./bark { Bark }
import ./decimals { parse_number }
import ./judgment { Criteria, Limit }
import ./reading { Allowance, Length }
import ./strength { Percent }

// Reports how much bending strength a hollow trunk has lost in its weakest direction.
//
// Each line of FILE is "ANGLE RADIUS THICKNESS" for a drilling, or "ANGLE RADIUS open" for an open
// wound, whose radius may be left out. Angles are degrees clockwise from north, at most 60 apart.
// THICKNESS is the depth of sound wood, in the same unit as RADIUS.
//
// With --limit, the report adds a cautious loss, which takes each gap between readings to be as bad
// as its worse end, and a verdict against your limit. The cautious loss is no guarantee.
//
// With --bark, the report adds the greatest loss with the bark taken off every radius and
// thickness. It's only for numbers that include the bark. The trunk under the bark counts toward
// the verdict too.
pub data Options {
  file: cli.FileOrDash,  // the measurements, or - for standard input
  choices: Choices,
}

Options is cli.Cli { file as "FILE" }

pub type Choices {
  limit: GivenLimit?,  // your own limit for the loss: 0.1 to 100, in whole tenths

  // how much a thickness may have been overread, in the file's unit:
  // 0 (the default) to 1000000. It needs --limit
  tolerance: GivenLength?,

  bark: GivenLength?,  // the bark's thickness, in the file's unit: 0 to 1000000
} where tolerance is none or limit is not none, "--tolerance needs --limit"

Choices is cli.Cli {
  limit as "--limit PERCENT", tolerance as "--tolerance LENGTH", bark as "--bark LENGTH"
}

pub fn Choices.criteria(self) -> Criteria? {
  Criteria { limit: (try @limit).percent, tolerance: @tolerance?.length else 0 }
}

pub fn Choices.bark_thickness(self) -> Bark? { @bark?.length }

data GivenLimit { percent: Limit }

GivenLimit is FromText {
  // A limit is never rounded, since that could raise it.
  fn read(text: Str) -> GivenLimit? { GivenLimit { percent: try Limit.of(try Percent.read(text)) } }
}

GivenLimit is Shown {
  fn text(self) -> Text { "{@percent}" }
}

data GivenLength { length: Allowance }

GivenLength is FromText {
  fn read(text: Str) -> GivenLength? {
    GivenLength { length: try Allowance.of(try parse_number<Length>(text)) }
  }
}

GivenLength is Shown {
  fn text(self) -> Text { "{@length}" }
}

pub fn read_options() -> Options {
  read_command_line() catch e {
    rule = rule_broken_in(e) else fail e
    fail cli.invalid("trunk", "{e.name}: {rule}")
  }
}

fn read_command_line() -> Options {
  cli.read<Options>("trunk", reject_repeats: true) catch e {
    // In "--limit oak.txt" the file seems to be missing, but it's the option that has to be named.
    if e.reason is :too_few {
      words: List<Text> = Env.args().map(arg => "{arg}")
      _ = cli.parse<Choices>("trunk", words.map(word => word[..]))
    }

    fail e
  }
}

// What an option's value has to be, if that's what was wrong.
fn rule_broken_in(e: cli.Error) -> LogLine? {
  if e.reason is not :invalid { return none }
  match "{e.name}" {
    "--limit" => "must be a number from 0.1 to 100, in whole tenths"
    "--tolerance" | "--bark" => "must be a number from 0 to 1000000"
    else => none
  }
}
