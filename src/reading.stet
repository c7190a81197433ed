// One line of the arborist's file: what was found at one angle around the trunk.

// Measurements are exact decimals, so the rules that compare them have no rounding errors.
pub type Degrees = Decimal(6)
pub type Length = Decimal(6)

pub const full_turn: Degrees = 360

// No trunk comes near this radius in any unit from millimeters up.
const max_radius: Length = 1_000_000

// An angle clockwise from north.
pub type Bearing = Degrees where 0 <= it < full_turn
pub type Distance = Length where 0 < it <= max_radius

pub data Drilling { radius: Distance, thickness: Distance } where thickness <= radius

pub type Finding = sound(Drilling) | wound(radius: Distance?)

pub data Reading { line: Int, bearing: Bearing, finding: Finding }

pub fn Reading.is_wound(self) -> Bool { @finding is :wound(_) }

pub fn Reading.radius(self) -> Distance? {
  match @finding {
    :sound(drilling) => drilling.radius
    :wound(radius) => radius
  }
}

pub table Mistake | message: Str {
  wrong_fields    | "expected an angle, a radius, and a thickness or the word open"
  bad_angle       | "the angle must be a number from 0 to 360"
  bad_radius      | "the radius must be a number from 0.000001 to 1000000"
  bad_thickness   | "the thickness must be a number from 0 to the radius, or the word open"
  too_thick       | "the sound wood is thicker than the radius (if it reaches the center, give the radius)"
}

pub data BadLine { line: Int, mistake: Mistake }

// Reads every line. One that isn't understood is never skipped, since it might be a wound.
pub fn parse_all(text: Str) -> List<Reading> {
  var readings = List<Reading>()
  for index, content in split_lines(text) {
    fields = split_fields(content)
    if fields.is_empty() or is_header(fields) { continue }
    line = index + 1
    reading = parse_fields(line, fields) catch mistake { fail BadLine { line, mistake } }
    readings.push(reading)
  }

  readings
}

// Some editors show these as line breaks. If one didn't end a comment, the comment would swallow
// the reading that the arborist sees on the next line.
const other_line_breaks = ["\r", "\u{b}", "\u{c}", "\u{85}", "\u{2028}", "\u{2029}"]

// `lines` drops a byte-order mark.
fn split_lines(text: Str) -> List<Text> {
  var plain = text.replace("\r\n", "\n")
  for line_break in other_line_breaks { plain = plain.replace(line_break, "\n") }
  plain.lines().map(line => Text(line))
}

// A line uses commas or spaces but not both. Otherwise "90 30,5", which has a decimal comma and no
// thickness, would pass for a whole drilling.
fn split_fields(content: Str) -> List<Text> {
  (before_comment, _) = content.lower_ascii().cut('#')
  if before_comment.has(',') {
    before_comment.split(',').map(field => Text(field.trim()))
  } else {
    before_comment.words().map(field => Text(field))
  }
}

fn is_header(fields: [Text]) -> Bool { fields is ["angle", "radius", "thickness"] }

fn parse_fields(line: Int, fields: [Text]) -> Reading {
  [angle, ..] = fields else fail Mistake.wrong_fields
  finding: Finding = match fields {
    [_, "open"] | [_, "", "open"] => :wound(none)
    [_, radius, "open"] => :wound(parse_radius(radius))
    [_, radius, thickness] => drilled(parse_radius(radius), parse_thickness(thickness))
    else => fail Mistake.wrong_fields
  }

  Reading { line, bearing: parse_bearing(angle), finding }
}

// A wall with no thickness is a place where the cavity reaches the outside, so it's a wound.
fn drilled(radius: Distance, thickness: Length) -> Finding {
  claim succeeds == (0 <= thickness <= radius)
  claim if succeeds { (result is :wound(_)) == (thickness == 0) }
  claim if succeeds and result is :sound(drilling) {
    drilling.radius == radius and drilling.thickness == thickness
  }

  if thickness < 0 { fail Mistake.bad_thickness }
  if thickness > radius { fail Mistake.too_thick }
  if thickness == 0 { :wound(radius) } else { :sound(Drilling { radius, thickness }) }
}

fn parse_bearing(field: Str) -> Bearing {
  angle = parse_number<Degrees>(field) else fail Mistake.bad_angle
  if angle == full_turn { return 0 }
  Bearing.of(angle) else fail Mistake.bad_angle
}

fn parse_radius(field: Str) -> Distance {
  radius = parse_number<Length>(field) else fail Mistake.bad_radius
  Distance.of(radius) else fail Mistake.bad_radius
}

fn parse_thickness(field: Str) -> Length {
  parse_number<Length>(field) else fail Mistake.bad_thickness
}

// Rounds away extra places, such as a spreadsheet writes for 360 / 7.
fn parse_number<D: Decimal>(field: Str) -> D? { D.from_float(try field.to_float(), :half_up) }
