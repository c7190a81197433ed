import ./trunks { Trunk, survey_of }

const trunk = "30 20 5\n90 30 5\n150 open\n210 50 5\n270 47 open\n330 40 5"

test "the outline passes through each radius, even a wound's" {
  (angle, radius) = each((30.0, 20.0), (90.0, 30.0), (270.0, 47.0), (330.0, 40.0), (390.0, 20.0))
  expect Outline.of(survey_of(trunk)).radius_at(angle) == radius
}

test "it changes evenly between them, across north and across a wound that has no radius" {
  (angle, radius) = each((45.0, 22.5), (0.0, 30.0), (360.0, 30.0), (345.0, 35.0), (150.0, 40.0))
  expect Outline.of(survey_of(trunk)).radius_at(angle) == radius
}

test "a wound that has no radius follows the one beside it as it's raised" {
  outline =
    Outline.of(survey_of("0 20 5\n40 open\n80 15 open\n120 50 5\n180 20 5\n240 20 5\n300 20 5"))
  expect outline.radius_at(80) == 40 and outline.radius_at(40) == 30
}

test "the outline never dips inside the even change between two neighboring drillings" (
  generated: Trunk,
) {
  rows = generated.rows()
  outline = Outline.of(generated.survey())

  // The rows go clockwise, and a lone drilling is its own neighbor, a whole turn away.
  drillings = rows.filter(row => row.thickness > 0)
  for index, before in drillings {
    after = drillings[(index + 1) % drillings.size]
    (some(from), some(to)) = (before.radius, after.radius) else panic("a drilling has a radius")
    width = 360 - (before.angle - after.angle).floor_mod(360)
    marked = rows.map(row => (row.angle - before.angle).floor_mod(360))
    for past in marked.filter(past => past < width) + List.filled_by(50, i => width * F64(i) / 50) {
      expect outline.radius_at(before.angle + past) > from + (to - from) * past / width - 1e-6
    }
  }
}
