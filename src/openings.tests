import ./trunks { every_step, survey_of }

test "neighboring wounds make one opening, even across north" {
  expect openings_of(survey_of(every_step(45, _ => "30 5"))).is_empty()
  survey =
    survey_of(every_step(45, angle => if angle is 0 | 135 | 315 { "30 open" } else { "30 5" }))
  expect openings_of(survey)
    == [Opening { from: 112.5, to: 157.5 }, Opening { from: 292.5, to: 382.5 }]
}
