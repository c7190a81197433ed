// A slow reader, written from the words of README.md and NOTES.md. It calls nothing of the
// program's.
import ./rows { Row }

pub data Unreadable { line: Int }

pub fn rows_in(file: [u8]) -> List<Row> {
  var rows = List<Row>(), headers = 0
  for index, written in uncommented_lines(file) {
    line = index + 1
    var fields = List<Text>()
    if written.has(',') {
      for field in written.split(',') { fields.push(field.trim()) }
    } else {
      for field in written.words() { fields.push(field) }
    }

    if fields == ["angle", "radius", "thickness"] {
      headers += 1
      if headers > 1 { fail Unreadable { line } }
    } else if not fields.is_empty() {
      rows.push(row_of(line, fields) else fail Unreadable { line })
    }
  }

  rows
}

fn uncommented_lines(file: [u8]) -> List<Text> {
  var lines: List<Text> = [""], is_comment = false, previous: Char = ' '
  for character in file.utf8_lossy().chars {
    if Int(character) is 10..=13 | 0x85 | 0x2028 | 0x2029 {
      if not (previous == '\r' and character == '\n') { lines.push("") }
      is_comment = false
    } else if character == '#' {
      is_comment = true
    } else if not is_comment {
      lines[lines.size - 1].push_char(character.lower_ascii())
    }

    previous = character
  }

  lines
}

fn row_of(line: Int, fields: [Text]) -> Row? {
  angle = try number_in(fields[0], 0, 360)
  if fields[1..] == ["open"] or fields[1..] == ["", "open"] {
    return Row { line, angle: angle.floor_mod(360), radius: none, thickness: 0 }
  }

  if fields.size != 3 { return none }
  radius = try number_in(fields[1], 0.000001, 1_000_000)
  thickness = if fields[2] == "open" { 0.0 } else { try number_in(fields[2], 0, radius) }
  Row { line, angle: angle.floor_mod(360), radius, thickness }
}

fn number_in(field: Str, least: F64, most: F64) -> F64? {
  number = (try field.to_float()).round_to(6)
  if least <= number <= most { number } else { none }
}

// Whether the rows together are enough to get a figure.
pub fn is_enough(rows: [Row]) -> Bool {
  rows.any(row => row.thickness > 0)
    and is_spaced(rows, 60)
    and is_spaced(rows.filter(row => row.radius is not none), 120)
    and is_in_proportion(rows.filter_map(row => row.radius))
}

fn is_in_proportion(radii: [F64]) -> Bool { radii.all(a => radii.all(b => a <= 4 * b)) }

fn is_spaced(rows: [Row], most: F64) -> Bool {
  rows.all(row => {
    others = rows.filter(other => other.line != row.line)
    gap = others.map(other => (other.angle - row.angle).floor_mod(360)).min() else 360
    0.01 <= gap.round_to(6) <= most
  })
}
