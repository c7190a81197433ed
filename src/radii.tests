import ./trunks { every_step, survey_of }

// Each raised radius, with its angle.
fn raised_in(text: Str) -> List<(F64, F64)> {
  radii_of(survey_of(text))
    .filter(radius => radius.is_raised)
    .map(radius => (F64(radius.bearing), F64(radius.length)))
}

test "a sunken wound is raised, passing over other wounds and across north" {
  wounds = "340 35 open\n0 45 open\n20 41 0\n130 49 open\n150 open\n"
  drillings = "320 40 7\n40 48 9\n90 46 12\n170 42 10\n220 44 18\n270 43 15"
  expect raised_in(wounds + drillings) == [(20, 46), (340, 42)]
}

test "a lone drilling is the nearest on both sides" {
  text = every_step(60, angle => if angle == 120 { "30 5" } else { "{28 + angle / 60} open" })
  expect raised_in(text) == [(0, 30), (60, 30)]
}

test "a radius that's exactly on the even change stays, and one a millionth below is raised" {
  drillings = "0 30.1 5\n30 30.4 5\n90 30 5\n150 30 5\n210 30 5\n270 30 5\n330 30.7 5\n"
  expect raised_in(drillings + "10 30.2 open\n340 30.5 open") == []
  expect raised_in(drillings + "10 30.199999 open\n340 30.499999 open") == [(10, 30.2), (340, 30.5)]
}

test "a drilling is never raised" {
  expect raised_in(every_step(60, angle => if angle == 60 { "10 5" } else { "30 5" })) == []
}

test "a radius is raised as far in the smallest unit and in the largest" {
  (small, large, even) = each(("0.000001", "0.000002", 0.0000015), ("500000", "1000000", 750_000.0))
  text = every_step(60, angle => if angle == 0 { "{large} {small}" } else { "{small} {small}" })
  expect raised_in(text + "30 {small} open") == [(30, even)]
}
