// Reads figures back out of a report.

pub fn lines_in(report: Str) -> List<Text> { report.lines().map(line => Text(line)) }

pub fn numbers_in(line: Str) -> List<F64> {
  line.words().filter_map(word => word.trim_chars(ascii_set(",%")).trim_suffix("°").to_float())
}

// Gives none if the report has no such line.
pub fn numbers_after(label: Str, lines: [Text]) -> List<F64>? {
  numbers_in(try lines.first_where(line => line.starts_with(label)))
}

// The cautious loss, and the loss as measured.
pub fn losses_in(report: Str) -> (F64, F64) {
  some([cautious, measured]) =
    numbers_after("Cautious loss", lines_in(report)) else panic("there are two losses")
  (cautious, measured)
}

pub fn advice_in(report: Str) -> Text? {
  Text(try report.lines().first_where(line => line.starts_with("Drill next")))
}
