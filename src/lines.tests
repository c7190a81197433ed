import ./plain_reader { rows_in }
import ./rows { Row }

fn sound(line: Int, bearing: Bearing, radius: Distance, thickness: Distance) -> Reading {
  Reading { line, bearing, finding: :sound(Drilling { radius, thickness }) }
}

test "fields are split by spaces, tabs or commas" {
  text = each("22.5 30 4.25", " 22.5\t30  4.25 # soft", "22.5,30,4.25\r\n", "22.5, 30, 4.25")
  expect parse_all(text) == [sound(1, 22.5, 30, 4.25)]
}

test "a byte-order mark, a header, comments and blank lines hold no readings" {
  expect parse_all("\u{feff}Angle,Radius,Thickness\n# oak\n\n0,30,30\n") == [sound(4, 0, 30, 30)]
}

test "a line that begins with a spreadsheet's #N/A is a comment" {
  expect parse_all("#N/A,30,open\n0,30,30\n") == [sound(2, 0, 30, 30)]
}

test "a comment ends at any line break, and doesn't swallow the wound after it" {
  line_break = each("\n", "\r\n", "\r", "\u{b}", "\u{c}", "\u{85}", "\u{2028}", "\u{2029}")
  expect parse_all("0 30 5 # by the scar{line_break}30 open\n")
    == [sound(1, 0, 30, 5), Reading { line: 2, bearing: 30, finding: :wound(none) }]
}

test "a wound may have a radius" {
  expect parse_all(each("90 30 open", "90 30 OPEN", "90 30 0", "90 30 0.0000001"))
    == [Reading { line: 1, bearing: 90, finding: :wound(30) }]
  expect parse_all(each("90 open", "90,open", "90,,open"))
    == [Reading { line: 1, bearing: 90, finding: :wound(none) }]
}

test "360 is north, and extra places are rounded" {
  expect parse_all("360 30 5") == [sound(1, 0, 30, 5)]
  expect parse_all("51.42857142857143 30 5") == [sound(1, 51.428571, 30, 5)]
}

test "a line with the wrong fields is refused" {
  text = each("90", "90 30", "90 30 5 5", "90 30,5", "90 30 5 open", "open")
  expect parse_all("0 30 5\n{text}") fails BadLine { line: 2, mistake: :wrong_fields }
}

test "an impossible angle is refused" {
  angle = each("-1", "360.1", "north", "nan", "1e300")
  expect parse_all("{angle} 30 5") fails BadLine { line: 1, mistake: :bad_angle }
}

test "an impossible radius is refused, even at a wound" {
  radius = each("0", "-30", "30cm", "inf", "1000001", "1e-9")
  expect parse_all("0 {radius} {each("5", "open")}") fails BadLine { line: 1, mistake: :bad_radius }
}

test "an impossible thickness is refused" {
  thickness = each("-1", "opne", "nan", "")
  expect parse_all("0,30,{thickness}") fails BadLine { line: 1, mistake: :bad_thickness }
  expect parse_all("0 30 30.01") fails BadLine { line: 1, mistake: :too_thick }
}

test "columns in another order aren't taken for the usual ones" {
  expect parse_all("angle thickness radius\n0 30 30") fails BadLine { line: 1, .. }
}

test "what's written reads back the same" (bearing: Bearing, a: Distance, b: Distance) {
  expect parse_all("{bearing} {max(a, b)} {min(a, b)}") == [sound(1, bearing, max(a, b), min(a, b))]
}

fn row_of(reading: Reading) -> Row {
  Row {
    line: reading.line,
    angle: F64(reading.bearing),
    radius: reading.radius().map(radius => F64(radius)),
    thickness: if reading.finding is :sound(drilling) { F64(drilling.thickness) } else { 0 },
  }
}

fn expect_plain_reading(file: [u8]) {
  rows = rows_in(file) catch unreadable {
    expect parse_all(file.utf8_lossy()) fails bad and bad.line == unreadable.line
    return
  }

  expect parse_all(file.utf8_lossy()).map(row_of) == rows
}

table Sample   | text: Str {
  header       | "angle radius thickness"
  other_header | " ANGLE, Radius,thickness # the next tree"
  comment      | "# angle radius thickness"
  drilling     | "0 30 5"
  faulty       | "0 30"
}

test "one header may stand anywhere, and a second is at fault in its turn, like any other line" {
  samples = [each(Sample.all), each(Sample.all), each(Sample.all), each(Sample.all)]
  expect_plain_reading(samples.map(sample => "{sample.text}\n").join(""))
}

test "a file with any one byte changed, added or lost is read as the plain reader reads it" {
  set_time_limit(120s)
  file =
    "Angle,radius,thickness\r\n\n30 open # scar\n90, 2.5, open\n#\n120,,open\n350 30\t6.5\n".bytes
  for index in 0..file.size {
    (before, after) = (file[..index], file[index + 1..])
    expect_plain_reading(before)
    expect_plain_reading(before + after)
    for byte in 0..=255 {
      expect_plain_reading(before + [u8(byte)] + after)
      expect_plain_reading(before + [u8(byte), file[index]] + after)
    }
  }
}
