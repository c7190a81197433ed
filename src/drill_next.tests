import ./rows { Row, file_of }
import ./trunks { assessment_of, assessment_of_rows, every_step }

fn places_in(text: Str) -> List<(F64, F64)> {
  assessment = assessment_of(text)
  doubts = doubts_of(assessment)
  where_to_drill(assessment).map(middle => {
    doubt = doubts.first_where(doubt => doubt.middle == middle) else panic("it's a gap's middle")
    (F64(middle), F64(doubt.share))
  })
}

const tube = every_step(60, _ => "30 15")

test "an even wall and a solid trunk leave nothing in doubt" {
  expect places_in(tube).is_empty()
  expect places_in(every_step(60, angle => "{30 + angle / 20} {30 + angle / 20}")).is_empty()
}

// The wall has three quarters of the area, in half of each gap.
test "all the wood beside a wound is in doubt, and none between two wounds" {
  expect places_in(tube + "12 open\n36 open") == [(48, 2.5), (6, 1.25)]
}

test "a gap of 2° is listed, and a narrower one isn't" {
  expect places_in(tube + "2 open\n3.999999 30 15") == [(1, 0.21)]
}

// The doubt is 5/36 of the extra thickness, so 0.036 makes it 0.005.
test "a doubt that rounds to 0.00 is passed over" {
  expect places_in(tube + "30 30 15.035").is_empty()
  expect places_in(tube + "30 30 15.037") == [(15, 0.01), (45, 0.01)]
}

test "equal doubts go clockwise from north, even if they're halfway between two hundredths" {
  turn = each(0..30)
  var text = ""
  for index in 0..12 { text.add("{index * 30 + turn} 30 {index % 2 * 15}\n") }
  first = F64((turn + 15) % 30)
  expect places_in(text) == [(first, 3.13), (first + 30, 3.13), (first + 60, 3.13)]
}

test "doubts are equal if they round alike" {
  expect places_in(tube + "29.99 open").map(place => place.0) == [44.995, 14.995]
  expect places_in(every_step(60, _ => "30 6") + "29.99 open") == [(14.995, 1.5), (44.995, 1.5)]
}

// There are few values, so that walls are often equal, open or sound to the center.
data Hole { step: Step, radius: Radius, thickness: Thickness }
type Radius = Int where 4 <= it <= 6
type Thickness = Int where 0 <= it <= 6
type Start = Int where 0 <= it < 360

table Step | degrees: F64 {
  widest   | 60
  wide     | 40
  enough   | 20
  narrow   | 19.9
}

fn rows_of(holes: [Hole; 19], start: Start) -> List<Row> {
  var rows = List<Row>(), at = 0.0
  for index, hole in holes {
    if at >= 360 { break }
    rows.push(Row {
      line: index + 1,
      angle: (at + F64(start)).floor_mod(360).round_to(6),
      radius: F64(hole.radius),
      thickness: F64(min(max(hole.thickness, if index == 0 { 1 } else { 0 }), hole.radius)),
    })

    at = (at + hole.step.degrees).round_to(6)
  }

  rows
}

test "the thinnest thin gap comes first, and then the others by doubt" (
  holes: [Hole; 19],
  start: Start,
) {
  set_time_limit(120s)
  rows = rows_of(holes, start)
  var thin = List<(F64, F64)>()
  for index, before in rows {
    from = rows[(index + 1) % rows.size]
    to = rows[(index + 2) % rows.size]
    after = rows[(index + 3) % rows.size]
    width = (to.angle - from.angle).floor_mod(360).round_to(6)
    ends = [(from, before), (to, after)]
    if width >= 20 and ends.all(((end, beyond)) => {
      0 < end.thickness < beyond.thickness and end.radius != end.thickness
    }) {
      thin.push(
        (from.thickness + to.thickness, (from.angle + width / 2).floor_mod(360).round_to(6))
      )
    }
  }

  var expected = List<F64>()
  if thin.min_by(gap => gap) is some((_, middle)) { expected.push(middle) }
  for doubt in ranked(doubts_of(assessment_of_rows(rows))) {
    expected.push_unique(F64(doubt.middle))
  }

  expect places_in(file_of(rows)).map(place => place.0) == expected.first_items(3)
}
