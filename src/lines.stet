// Reads the arborist's file, a line at a time, or says which line is wrong.
import ./compass { Bearing, Degrees, full_turn }
import ./decimals { parse_number }
import ./reading { Distance, Drilling, Finding, Length, Reading }

pub type Mistake = wrong_fields | bad_angle | bad_radius | bad_thickness | too_thick | second_header

pub data BadLine { line: Int, mistake: Mistake }

// The fields of a line, in lowercase and without its comment. A blank line has none.
spec fn fields_in(content: [u8]) -> List<List<u8>> {
  written = content.lower_ascii().cut('#').0
  if written.has(',') { written.parts(',').map(part => part.trim()) } else { written.word_list() }
}

spec fn is_header(content: [u8]) -> Bool {
  fields = fields_in(content)
  fields.size == 3 and fields[0] == "angle" and fields[1] == "radius" and fields[2] == "thickness"
}

// Whether a line is anything but a blank, a comment or a header.
pub spec fn has_data(content: [u8]) -> Bool {
  fields_in(content).size > 0 and not is_header(content)
}

// Reads every line. One that isn't understood is never skipped, since it might be a wound.
pub fn parse_all(text: Str) -> List<Reading> {
  spec lines = split_lines(text)

  // Unless the file is refused, each line that has data gives its reading, and no other line does.
  claim if succeeds {
    every index, content in lines {
      if has_data(content) {
        parse_line(index + 1, content) returns reading and result.has(reading)
      }
    }
  }

  claim if succeeds {
    every reading in result {
      1 <= reading.line <= lines.size and has_data(lines[reading.line - 1])
    }
  }

  // A file that's accepted has one header at most, since another may begin another tree.
  claim if succeeds {
    every later in 0..lines.size {
      every earlier in 0..later { not (is_header(lines[earlier]) and is_header(lines[later])) }
    }
  }

  // A refusal names a line that's at fault, and says what's wrong with it.
  claim if fails bad {
    1 <= bad.line <= lines.size
      and if is_header(lines[bad.line - 1]) {
        bad.mistake == :second_header
          and any earlier in 0..bad.line - 1 { is_header(lines[earlier]) }
      } else {
        has_data(lines[bad.line - 1])
          and parse_line(bad.line, lines[bad.line - 1]) fails mistake
          and mistake == bad.mistake
      }
  }

  var readings = List<Reading>(), has_header = false
  for index, content in split_lines(text) {
    invariant has_header == any earlier in 0..index { is_header(lines[earlier]) }

    line = index + 1
    match kind_of(content) {
      :blank => {}
      :header if has_header => fail BadLine { line, mistake: :second_header }
      :header => has_header = true
      :reading => {
        reading = parse_line(line, content) catch mistake { fail BadLine { line, mistake } }
        readings.push(reading)
      }
    }
  }

  readings
}

// Some editors show these as line breaks. If one didn't end a comment, the comment would swallow
// the reading that the arborist sees on the next line.
const other_line_breaks = ["\r", "\u{b}", "\u{c}", "\u{85}", "\u{2028}", "\u{2029}"]

// `lines` drops a byte-order mark.
fn split_lines(text: Str) -> List<Text> {
  var plain = text.replace("\r\n", "\n")
  for line_break in other_line_breaks { plain = plain.replace(line_break, "\n") }
  plain.lines().map(line => Text(line))
}

// A line uses commas or spaces but not both. Otherwise "90 30,5", which has a decimal comma and no
// thickness, would pass for a whole drilling.
fn split_fields(content: Str) -> List<Text> {
  claim result.size == fields_in(content).size
  claim every index, field in result { field == fields_in(content)[index] }

  (before_comment, _) = content.lower_ascii().cut('#')
  if before_comment.has(',') {
    before_comment.split(',').map(field => Text(field.trim()))
  } else {
    before_comment.words().map(field => Text(field))
  }
}

type LineKind = blank | header | reading

fn kind_of(content: Str) -> LineKind {
  claim (result == :header) == is_header(content)
  claim (result == :reading) == has_data(content)

  match split_fields(content) {
    [] => :blank
    ["angle", "radius", "thickness"] => :header
    else => :reading
  }
}

// The limits are written out again here, so that a slip in a constant can't change the promise.
spec fn is_possible(fields: [Text]) -> Bool {
  2 <= fields.size <= 3
    and parse_number<Degrees>(fields[0]) is some(angle)
    and 0 <= angle <= 360
    and (fields is [_, "open"] | [_, "", "open"]
      or fields is [_, second, third]
        and parse_number<Length>(second) is some(radius)
        and 0 < radius <= 1_000_000
        and (third == "open"
          or parse_number<Length>(third) is some(thickness) and 0 <= thickness <= radius))
}

spec fn is_as_written(reading: Reading, fields: [Text]) -> Bool {
  [first, .., last] = fields else return false
  angle = parse_number<Degrees>(first)
  radius = if fields is [_, second, _] and second != "" {
    parse_number<Length>(second)
  } else {
    none
  }

  thickness = if last == "open" { some(Length(0)) } else { parse_number<Length>(last) }
  (angle == reading.bearing or angle == 360 and reading.bearing == 0) and match reading.finding {
    :sound(drilling) => radius == drilling.radius and thickness == drilling.thickness
    :wound(given) => radius == given and thickness == 0
  }
}

fn parse_line(line: Int, content: Str) -> Reading {
  spec written = split_fields(content)

  // Just the lines that describe something possible are accepted, and they're taken as written.
  claim succeeds == is_possible(written)
  claim if succeeds { result.line == line and is_as_written(result, written) }

  fields = split_fields(content)
  [angle, ..] = fields else fail Mistake.wrong_fields
  finding: Finding = match fields {
    [_, "open"] | [_, "", "open"] => :wound(none)
    [_, radius, "open"] => :wound(parse_radius(radius))
    [_, radius, thickness] => drilled(parse_radius(radius), parse_thickness(thickness))
    else => fail Mistake.wrong_fields
  }

  Reading { line, bearing: parse_bearing(angle), finding }
}

// A wall with no thickness is a place where the cavity reaches the outside, so it's a wound.
fn drilled(radius: Distance, thickness: Length) -> Finding {
  claim succeeds == (0 <= thickness <= radius)
  claim if succeeds { (result is :wound(_)) == (thickness == 0) }
  claim if succeeds and result is :sound(drilling) {
    drilling.radius == radius and drilling.thickness == thickness
  }

  if thickness < 0 { fail Mistake.bad_thickness }
  if thickness > radius { fail Mistake.too_thick }
  if thickness == 0 { :wound(radius) } else { :sound(Drilling { radius, thickness }) }
}

fn parse_bearing(field: Str) -> Bearing {
  angle = parse_number<Degrees>(field) else fail Mistake.bad_angle
  if angle == full_turn { return 0 }
  Bearing.of(angle) else fail Mistake.bad_angle
}

fn parse_radius(field: Str) -> Distance {
  radius = parse_number<Length>(field) else fail Mistake.bad_radius
  Distance.of(radius) else fail Mistake.bad_radius
}

fn parse_thickness(field: Str) -> Length {
  parse_number<Length>(field) else fail Mistake.bad_thickness
}
