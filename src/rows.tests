// The readings that the plain reader and the two models work with. They share nothing else.

// A reading as plain numbers. A wound has a thickness of 0.
pub data Row { line: Int, angle: F64, radius: F64?, thickness: F64 }

// The same readings, written in the plainest way.
pub fn file_of(rows: [Row]) -> Text {
  var text = ""
  for row in rows {
    radius = if row.radius is some(given) { "{given}" } else { "" }
    text.add("{row.angle} {radius} {if row.thickness > 0 { "{row.thickness}" } else { "open" }}\n")
  }

  text
}
