import ./trunks { survey_of }

const trunk = "30 20 5\n90 30 5\n150 open\n210 50 5\n270 44 open\n330 40 5"

test "the outline passes through each radius, even a wound's" {
  (angle, radius) = each((30.0, 20.0), (90.0, 30.0), (270.0, 44.0), (330.0, 40.0), (390.0, 20.0))
  expect Outline.of(survey_of(trunk)).radius_at(angle) == radius
}

test "it changes evenly between them, across north and across a wound that has no radius" {
  (angle, radius) = each((45.0, 22.5), (0.0, 30.0), (360.0, 30.0), (345.0, 35.0), (150.0, 40.0))
  expect Outline.of(survey_of(trunk)).radius_at(angle) == radius
}
