// The plain report, with no limit and no bark.
import ./report_text { lines_in }
import ./samples { nearly_solid }
import ./trunks { every_step, survey_of }

type Radius = Int where 30 <= it <= 45
type Percent = Int where 20 <= it <= 100

fn lines_of(text: Str) -> List<Text> { lines_in(report(survey_of(text))) }

test "a tube has no direction that stands out" {
  expect lines_of(every_step(45, _ => "30 6"))[..11] == [
    "Strength lost      41.0% in the weakest direction",
    "Weakest direction  any, since it's equally strong every way",
    "Section modulus    12520, against 21206 if solid",
    "",
    "Readings           8, with a radius of 30",
    "Open wounds        none",
    "Sound wood         36.0% of the area",
    "Balance point      at the center",
    "",
    "Bending toward  Modulus  If solid   Lost",
    "    0° or 180°    12520     21206  41.0%",
  ]
}

test "half of a trunk, with its wound across north" {
  expect lines_of(every_step(60, angle => if 120 <= angle <= 240 {
    "0.3 0.3"
  } else {
    "0.3 open"
  }))[..9]
    == [
      "Strength lost      75.7% in the weakest direction",
      "Weakest direction  bending toward 0.0° or 180.0°",
      "Bending axis       90.0° or 270.0°, through the balance point",
      "Section modulus    0.005149, against 0.02121 if solid",
      "",
      "Readings           6, with a radius of 0.3",
      "Open wounds        270.0° to 90.0°",
      "Sound wood         50.0% of the area",
      "Balance point      0.1273 from the center, toward 180.0°",
    ]
}

test "a greater loss in another direction isn't hidden" {
  lines = lines_of(every_step(45, angle => if angle % 180 == 90 { "40 2" } else { "20 15" }))
  expect lines[4].starts_with("Greatest loss") and lines[4].ends_with("toward 90.0° or 270.0°")
}

test "a loss below zero comes with a caution" {
  lines = lines_of(every_step(45, _ => "30 30") + "19 30 30\n20 45 open\n21 30 30")
  expect lines[0].starts_with("Strength lost      -")
  expect lines.any(line => line.starts_with("Caution"))
}

test "so does a loss below zero that's only in the table" {
  lines = lines_of(nearly_solid)
  expect lines[0] == "Strength lost      4.5% in the weakest direction"
  expect lines.any(line => line.ends_with(" -0.2%"))
  expect lines.any(line => line.starts_with("Caution"))
}

// A small hollow in an uneven trunk often moves the balance point toward the farthest wood.
test "there's a caution just when the report shows a loss below zero, wherever that is" (
  radii: [Radius; 6],
  sound: Percent,
) {
  set_time_limit(120s)
  lines = lines_of(every_step(60, angle => {
    radius = radii[angle / 60]
    "{radius} {if angle == 0 { radius * sound / 100 } else { radius }}"
  }))

  expect lines.any(line => line.starts_with("Caution"))
    == lines.any(line => line.words().any(word => word.starts_with("-") and word.contains("%")))
}

test "rounding shows no -0.0% and no 360.0°" {
  expect percent(-0.01) == "0.0%"
  expect bearing(each(359.97, -0.01, 360.0)) == "0.0°"
}

test "the axis is at right angles to the weakest direction, in every quarter" {
  (thin_side, ways, axis) = each(
    (30, "30.0° or 210.0°", "120.0° or 300.0°"),
    (90, "90.0° or 270.0°", "0.0° or 180.0°"),
    (120, "120.0° or 300.0°", "30.0° or 210.0°"),
    (240, "60.0° or 240.0°", "150.0° or 330.0°"),
    (330, "150.0° or 330.0°", "60.0° or 240.0°"),
  )

  lines = lines_of(every_step(30, angle => if angle == thin_side { "30 2" } else { "30 15" }))
  expect lines[1] == "Weakest direction  bending toward {ways}"
  expect lines[2] == "Bending axis       {axis}, through the balance point"
}

test "each wound is listed with its own width" {
  lines =
    lines_of(every_step(30, angle => if angle is 60 | 180 | 210 { "30 open" } else { "30 6" }))
  expect lines.has("Open wounds        45.0° to 75.0°, 165.0° to 225.0°")
}

// Three equal cracks leave the wood equally strong every way, but two of them are in ribs, so
// the solid outline isn't. The small hollow at 50° is just enough to make one modulus the lowest.
test "if any direction is the weakest, the loss is the greatest of them all" {
  var text = "50 43 38\n170 43 43\n290 43 43\n110 43 open\n230 52 open\n350 50 open\n"
  for at in [0, 120, 240] {
    text.add("{at} 43 43\n{at + 100} 43 43\n{at + 101} 43 open\n{at + 119} 43 open\n")
  }

  lines = lines_of(text)
  expect lines[0] == "Strength lost      19.0% in the weakest direction"
  expect lines[1] == "Weakest direction  any, since it's equally strong every way"
  expect not lines.any(line => line.starts_with("Greatest loss"))
}

test "a wound that's measured to its sunken face has lost as much as one that isn't" {
  lines = lines_of(every_step(45, angle => if angle == 90 { "20 open" } else { "30 6" }))
  expect lines[0] == "Strength lost      60.5% in the weakest direction"
  expect lines[3] == "Section modulus    8373, against 21206 if solid"
}

test "only the range of radii and one more line tell a raised wound from one that wasn't sunken" {
  sunken = report(survey_of(every_step(45, angle => if angle == 90 { "20 open" } else { "30 6" })))
  level = report(survey_of(every_step(45, angle => if angle == 90 { "30 open" } else { "30 6" })))
  expect sunken == level.replace(
    "a radius of 30\nOpen wounds        67.5° to 112.5°\n",
    "a radius of 20 to 30\nOpen wounds        67.5° to 112.5°\nRadius raised      at 90.0°\n",
  )
}

test "raised radii are listed in order from north" {
  wounds = "340 35 open\n0 44 open\n20 41 0\n130 49 open\n150 open\n"
  drillings = "320 40 7\n40 48 9\n90 46 12\n170 42 10\n220 44 18\n270 43 15"
  expect lines_of(wounds + drillings)[..11] == [
    "Strength lost      69.4% in the weakest direction",
    "Weakest direction  bending toward 158.2° or 338.2°",
    "Bending axis       68.2° or 248.2°, through the balance point",
    "Section modulus    20563, against 67201 if solid",
    "Greatest loss      69.6%, bending toward 161.4° or 341.4°",
    "",
    "Readings           11, with a radius of 35 to 49",
    "Open wounds        110.0° to 160.0°, 330.0° to 30.0°",
    "Radius raised      at 20.0°, 340.0°",
    "Sound wood         32.5% of the area",
    "Balance point      7.267 from the center, toward 219.4°",
  ]
}

test "a lopsided trunk whose radii are exactly 4 times apart gets its figures" {
  text = "0 60 20\n60 40 12\n120 25 6\n180 15 5\n240 28 8\n300 45 15\nangle radius thickness"
  lines = lines_of(text)
  expect lines[0] == "Strength lost      40.8% in the weakest direction"
  expect lines[3] == "Section modulus    25024, against 42289 if solid"
  expect lines[6..9] == [
    "Readings           6, with a radius of 15 to 60",
    "Open wounds        none",
    "Sound wood         53.1% of the area",
  ]
}

test "the modulus that's shown is the lowest, though another direction gives the loss" {
  lines = lines_of(every_step(60, angle => if angle == 0 { "39.97 20" } else { "40 20" }))
  expect lines[..3] == [
    "Strength lost      6.2% in the weakest direction",
    "Weakest direction  any, since it's equally strong every way",
    "Section modulus    47098, against 50258 if solid",
  ]

  expect lines.has("    0° or 180°    47098     50235  6.2%")
  expect lines.has("   90° or 270°    47117     50258  6.2%")
}
