import ./trunks { every_step, survey_of }

fn lines_of(text: Str) -> List<Text> { report(survey_of(text)).lines().map(line => Text(line)) }

test "a tube has no direction that stands out" {
  expect lines_of(every_step(45, _ => "30 6"))[..11] == [
    "Strength lost      41.0% in the weakest direction",
    "Weakest direction  any, since it's equally strong every way",
    "Section modulus    12520, against 21206 if solid",
    "",
    "Readings           8, with a radius of 30",
    "Open wounds        none",
    "Sound wood         36.0% of the area",
    "Balance point      at the center",
    "",
    "Bending toward  Modulus  If solid   Lost",
    "    0° or 180°    12520     21206  41.0%",
  ]
}

test "half of a trunk, with its wound across north" {
  expect lines_of(every_step(60, angle => if 120 <= angle <= 240 {
    "0.3 0.3"
  } else {
    "0.3 open"
  }))[..9]
    == [
      "Strength lost      75.7% in the weakest direction",
      "Weakest direction  bending toward 0.0° or 180.0°",
      "Bending axis       90.0° or 270.0°, through the balance point",
      "Section modulus    0.005149, against 0.02121 if solid",
      "",
      "Readings           6, with a radius of 0.3",
      "Open wounds        270.0° to 90.0°",
      "Sound wood         50.0% of the area",
      "Balance point      0.1273 from the center, toward 180.0°",
    ]
}

test "a greater loss in another direction isn't hidden" {
  lines = lines_of(every_step(45, angle => if angle % 180 == 90 { "40 2" } else { "20 15" }))
  expect lines[4].starts_with("Greatest loss") and lines[4].ends_with("toward 90.0° or 270.0°")
}

test "a loss below zero comes with a caution" {
  lines = lines_of(every_step(45, _ => "30 30") + "19 30 30\n20 45 open\n21 30 30")
  expect lines[0].starts_with("Strength lost      -")
  expect lines.any(line => line.starts_with("Caution"))
}

test "rounding shows no -0.0% and no 360.0°" {
  expect percent(-0.01) == "0.0%"
  expect bearing(each(359.97, -0.01, 360.0)) == "0.0°"
}
