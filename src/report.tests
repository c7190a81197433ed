import ./polygon_model { Shape }
import ./report_text { lines_in, losses_in, numbers_after, numbers_in }
import ./rows { file_of }
import ./samples { nearly_solid, oak, one_ridge }
import ./trunks { Margin, Overread, Trunk, every_step, survey_of }

fn lines_of(text: Str) -> List<Text> { lines_in(report(survey_of(text))) }

test "a tube has no direction that stands out" {
  expect lines_of(every_step(45, _ => "30 6"))[..11] == [
    "Strength lost      41.0% in the weakest direction",
    "Weakest direction  any, since it's equally strong every way",
    "Section modulus    12520, against 21206 if solid",
    "",
    "Readings           8, with a radius of 30",
    "Open wounds        none",
    "Sound wood         36.0% of the area",
    "Balance point      at the center",
    "",
    "Bending toward  Modulus  If solid   Lost",
    "    0° or 180°    12520     21206  41.0%",
  ]
}

test "half of a trunk, with its wound across north" {
  expect lines_of(every_step(60, angle => if 120 <= angle <= 240 {
    "0.3 0.3"
  } else {
    "0.3 open"
  }))[..9]
    == [
      "Strength lost      75.7% in the weakest direction",
      "Weakest direction  bending toward 0.0° or 180.0°",
      "Bending axis       90.0° or 270.0°, through the balance point",
      "Section modulus    0.005149, against 0.02121 if solid",
      "",
      "Readings           6, with a radius of 0.3",
      "Open wounds        270.0° to 90.0°",
      "Sound wood         50.0% of the area",
      "Balance point      0.1273 from the center, toward 180.0°",
    ]
}

test "a greater loss in another direction isn't hidden" {
  lines = lines_of(every_step(45, angle => if angle % 180 == 90 { "40 2" } else { "20 15" }))
  expect lines[4].starts_with("Greatest loss") and lines[4].ends_with("toward 90.0° or 270.0°")
}

test "a loss below zero comes with a caution" {
  lines = lines_of(every_step(45, _ => "30 30") + "19 30 30\n20 45 open\n21 30 30")
  expect lines[0].starts_with("Strength lost      -")
  expect lines.any(line => line.starts_with("Caution"))
}

test "so does a loss below zero that's only in the table" {
  lines = lines_of(nearly_solid)
  expect lines[0] == "Strength lost      4.5% in the weakest direction"
  expect lines.any(line => line.ends_with(" -0.2%"))
  expect lines.any(line => line.starts_with("Caution"))
}

type Radius = Int where 30 <= it <= 45
type Percent = Int where 20 <= it <= 100

// A small hollow in an uneven trunk often moves the balance point toward the farthest wood.
test "there's a caution just when the report shows a loss below zero, wherever that is" (
  radii: [Radius; 6],
  sound: Percent,
) {
  set_time_limit(120s)
  lines = lines_of(every_step(60, angle => {
    radius = radii[angle / 60]
    "{radius} {if angle == 0 { radius * sound / 100 } else { radius }}"
  }))

  expect lines.any(line => line.starts_with("Caution"))
    == lines.any(line => line.words().any(word => word.starts_with("-") and word.contains("%")))
}

test "rounding shows no -0.0% and no 360.0°" {
  expect percent(-0.01) == "0.0%"
  expect bearing(each(359.97, -0.01, 360.0)) == "0.0°"
}

test "the axis is at right angles to the weakest direction, in every quarter" {
  (thin_side, ways, axis) = each(
    (30, "30.0° or 210.0°", "120.0° or 300.0°"),
    (90, "90.0° or 270.0°", "0.0° or 180.0°"),
    (120, "120.0° or 300.0°", "30.0° or 210.0°"),
    (240, "60.0° or 240.0°", "150.0° or 330.0°"),
    (330, "150.0° or 330.0°", "60.0° or 240.0°"),
  )

  lines = lines_of(every_step(30, angle => if angle == thin_side { "30 2" } else { "30 15" }))
  expect lines[1] == "Weakest direction  bending toward {ways}"
  expect lines[2] == "Bending axis       {axis}, through the balance point"
}

test "each wound is listed with its own width" {
  lines =
    lines_of(every_step(30, angle => if angle is 60 | 180 | 210 { "30 open" } else { "30 6" }))
  expect lines.has("Open wounds        45.0° to 75.0°, 165.0° to 225.0°")
}

fn is_same_angle(a: F64, b: F64) -> Bool { (a - b + 180).floor_mod(360).is_near(180, 0.051) }

// The models of a trunk's wood and of its outline.
data Models { wood: Shape, solid: Shape }

fn Models.lost(self, toward: F64) -> F64 {
  100 * (1 - @wood.modulus(toward) / @solid.modulus(toward))
}

// A modulus is printed to four digits, and a loss to a tenth of a point.
fn Models.expect_figures(self, toward: F64, modulus: F64, solid_modulus: F64, lost: F64) {
  expect @wood.agrees_with(modulus, toward, rounding: 0.0005)
  expect @solid.agrees_with(solid_modulus, toward, rounding: 0.0005)
  expect lost.is_near(@lost(toward), 0.06)
}

test "the printed figures are the polygon model's, at the printed angles" (trunk: Trunk) {
  set_time_limit(120s)
  rows = trunk.rows()
  models = Models { wood: Shape.of_wood(rows), solid: Shape.if_solid(rows) }
  lines = lines_of(file_of(rows))

  some([lost]) = numbers_after("Strength lost", lines) else panic("there's a loss")
  some([modulus, solid_modulus]) =
    numbers_after("Section modulus", lines) else panic("there are moduli")
  if numbers_after("Weakest direction", lines) is some([toward, away]) {
    models.expect_figures(toward, modulus, solid_modulus, lost)
    expect is_same_angle(away, toward + 180)
    some([axis, other_end]) = numbers_after("Bending axis", lines) else panic("there's an axis")
    expect (axis - toward).abs().is_near(90, 0.001) and is_same_angle(other_end, axis + 180)
  } else {
    for toward in 0..180 by 5 {
      expect (models.wood.modulus(F64(toward)) / modulus).is_near(1, 0.0011)
    }
  }

  var greatest = lost
  if numbers_after("Greatest loss", lines) is some([most, toward, away]) {
    expect most > lost
      and most.is_near(models.lost(toward), 0.06)
      and is_same_angle(away, toward + 180)
    greatest = most
  }

  for toward in 0..180 by 5 { expect models.lost(F64(toward)) < greatest + 0.06 }

  top = lines.find_where(line => line.starts_with("Bending toward")) else panic("there's a table")
  for index in 0..12 {
    [toward, away, row_modulus, row_solid, row_lost] =
      numbers_in(lines[top + 1 + index]) else panic("a row has five numbers")
    expect toward == F64(index * 15) and away == toward + 180
    models.expect_figures(toward, row_modulus, row_solid, row_lost)
    expect modulus <= row_modulus
  }

  expect lines[top + 13] == ""

  some([share]) = numbers_after("Sound wood", lines) else panic("there's an area")
  expect share.is_near(100 * models.wood.area / models.solid.area, 0.06)
  (east, north) = models.wood.balance()
  if numbers_after("Balance point", lines) is some([distance, toward]) {
    // The angle is printed to a tenth of a degree.
    miss = (distance * toward.to_radians().sin() - east).hypot(
      distance * toward.to_radians().cos() - north
    )
    expect miss < 0.001 + distance * 0.0011
  } else {
    expect east.hypot(north) < 0.007
  }
}

// Three equal cracks leave the wood equally strong every way, but two of them are in ribs, so
// the solid outline isn't. The small hollow at 50° is just enough to make one modulus the lowest.
test "if any direction is the weakest, the loss is the greatest of them all" {
  var text = "50 43 38\n170 43 43\n290 43 43\n110 43 open\n230 52 open\n350 50 open\n"
  for at in [0, 120, 240] {
    text.add("{at} 43 43\n{at + 100} 43 43\n{at + 101} 43 open\n{at + 119} 43 open\n")
  }

  lines = lines_of(text)
  expect lines[0] == "Strength lost      19.0% in the weakest direction"
  expect lines[1] == "Weakest direction  any, since it's equally strong every way"
  expect not lines.any(line => line.starts_with("Greatest loss"))
}

test "a wound that's measured to its sunken face has lost as much as one that isn't" {
  lines = lines_of(every_step(45, angle => if angle == 90 { "20 open" } else { "30 6" }))
  expect lines[0] == "Strength lost      60.5% in the weakest direction"
  expect lines[3] == "Section modulus    8373, against 21206 if solid"
}

test "only the range of radii and one more line tell a raised wound from one that wasn't sunken" {
  sunken = report(survey_of(every_step(45, angle => if angle == 90 { "20 open" } else { "30 6" })))
  level = report(survey_of(every_step(45, angle => if angle == 90 { "30 open" } else { "30 6" })))
  expect sunken == level.replace(
    "a radius of 30\nOpen wounds        67.5° to 112.5°\n",
    "a radius of 20 to 30\nOpen wounds        67.5° to 112.5°\nRadius raised      at 90.0°\n",
  )
}

test "raised radii are listed in order from north" {
  wounds = "340 35 open\n0 44 open\n20 41 0\n130 49 open\n150 open\n"
  drillings = "320 40 7\n40 48 9\n90 46 12\n170 42 10\n220 44 18\n270 43 15"
  expect lines_of(wounds + drillings)[..11] == [
    "Strength lost      69.4% in the weakest direction",
    "Weakest direction  bending toward 158.2° or 338.2°",
    "Bending axis       68.2° or 248.2°, through the balance point",
    "Section modulus    20563, against 67201 if solid",
    "Greatest loss      69.6%, bending toward 161.4° or 341.4°",
    "",
    "Readings           11, with a radius of 35 to 49",
    "Open wounds        110.0° to 160.0°, 330.0° to 30.0°",
    "Radius raised      at 20.0°, 340.0°",
    "Sound wood         32.5% of the area",
    "Balance point      7.267 from the center, toward 219.4°",
  ]
}

test "a lopsided trunk whose radii are exactly 4 times apart gets its figures" {
  text = "0 60 20\n60 40 12\n120 25 6\n180 15 5\n240 28 8\n300 45 15\nangle radius thickness"
  lines = lines_of(text)
  expect lines[0] == "Strength lost      40.8% in the weakest direction"
  expect lines[3] == "Section modulus    25024, against 42289 if solid"
  expect lines[6..9] == [
    "Readings           6, with a radius of 15 to 60",
    "Open wounds        none",
    "Sound wood         53.1% of the area",
  ]
}

test "the modulus that's shown is the lowest, though another direction gives the loss" {
  lines = lines_of(every_step(60, angle => if angle == 0 { "39.97 20" } else { "40 20" }))
  expect lines[..3] == [
    "Strength lost      6.2% in the weakest direction",
    "Weakest direction  any, since it's equally strong every way",
    "Section modulus    47098, against 50258 if solid",
  ]

  expect lines.has("    0° or 180°    47098     50235  6.2%")
  expect lines.has("   90° or 270°    47117     50258  6.2%")
}

// The paragraph comes just before the details, and all the rest is as it is without a limit.
fn expect_paragraph(text: Str, criteria: Criteria, paragraph: [Str]) {
  survey = survey_of(text)
  expect report(survey, criteria)
    == report(survey).replace("\n\nReadings", "\n\n{paragraph.join("\n")}\n\nReadings")
}

test "the greatest loss reaches the limit, though the first line's doesn't" {
  expect_paragraph(oak, Criteria { limit: 56.5, tolerance: 0.50 }, [
    "Limit              56.5%, with a tolerance of 0.5",
    "Cautious loss      69.9%, against 56.5% as measured",
    "Verdict            at or over the limit",
  ])
}

test "an off-center cavity is undecided, with three places to drill" {
  text = "30 40 12\n90 40 22.7\n150 40 29.3\n210 40 29.3\n270 40 22.7\n330 40 12\n"
  expect_paragraph(text, Criteria { limit: 20 }, [
    "Limit              20%, with a tolerance of 0",
    "Cautious loss      22.2%, against 18.4% as measured",
    "Verdict            undecided",
    "Drill next         at 0.0°, 60.0°, 300.0°",
  ])
}

test "the thinnest gap is the first place to drill, though its ends are equal" {
  text = "0 30 3.3\n60 30 3.3\n120 30 15.8\n180 30 22.4\n240 30 22.4\n300 30 15.8\n"
  expect_paragraph(text, Criteria { limit: 52 }, [
    "Limit              52%, with a tolerance of 0",
    "Cautious loss      58.0%, against 44.9% as measured",
    "Verdict            undecided",
    "Drill next         at 30.0°, 90.0°, 330.0°",
  ])
}

test "of equally thin gaps it's the first from north, and a narrow one isn't thin" {
  text = "10 30 7\n60 30 20\n110 30 4\n129 30 4\n180 30 21\n"
    + "220 30 6\n260 30 8\n305 30 18\n350 30 7\n"
  expect_paragraph(text, Criteria { limit: 40 }, [
    "Limit              40%, with a tolerance of 0",
    "Cautious loss      51.5%, against 23.4% as measured",
    "Verdict            undecided",
    "Drill next         at 0.0°, 154.5°, 85.0°",
  ])
}

test "a cautious loss that's just at the limit isn't under it" {
  text = "0 30 9\n60 30 9\n120 30 9\n180 30 9\n240 30 9\n300 30 9\n"
  expect_paragraph(text, Criteria { limit: 28.9, tolerance: 1 }, [
    "Limit              28.9%, with a tolerance of 1",
    "Cautious loss      28.9%, against 24.0% as measured",
    "Verdict            undecided",
    "Drill next         no gap stands out",
  ])
}

test "solid gaps stay solid in a trunk that's under the limit" {
  text = "0 30 30\n45 48 48\n90 32 32\n135 31 18\n180 30 14\n225 31 19\n270 33 33\n315 46 46\n"
  expect_paragraph(text, Criteria { limit: 33.0, tolerance: 1 }, [
    "Limit              33%, with a tolerance of 1",
    "Cautious loss      11.2%, against 5.4% as measured",
    "Verdict            under the limit",
  ])
}

test "with a wound beside every drilling, the cautious section has no wood" {
  text = "30 30 15\n80  open\n130 30 15\n170 30 open\n230 30 15\n"
    + "270 24 open\n300 30 15\n340 30 open\n"
  expect_paragraph(text, Criteria { limit: 100 }, [
    "Limit              100%, with a tolerance of 0",
    "Cautious loss      100.0%, against 57.0% as measured",
    "Verdict            undecided",
    "Drill next         at 200.0°, 5.0°, 55.0°",
  ])
}

test "the cautious loss isn't below the measured one, though a ridge is gone" {
  expect_paragraph(one_ridge, Criteria { limit: 50 }, [
    "Limit              50%, with a tolerance of 0",
    "Cautious loss      37.1%, against 37.1% as measured",
    "Verdict            under the limit",
  ])
}

test "the limit's paragraph comes after a caution" {
  survey = survey_of(nearly_solid)
  expect report(survey, Criteria { limit: 20 }).contains("made the tree safer.\n\nLimit  ")
}

test "no loss in the report is above the cautious one, or reaches a limit that it's under" (
  trunk: Trunk,
  overread: Overread,
  margin: Margin,
) {
  set_time_limit(120s)
  survey = trunk.survey()
  var losses = List<strength.Percent>()
  for line in report(survey).lines() {
    if line.starts_with("Sound wood") { continue }
    losses.append(
      line.words()
        .filter_map(word => strength.Percent.read(try word.trim_suffix(",").strip_suffix("%")))
    )
  }

  expect losses.size >= 13
  greatest = losses.max() else panic("there are losses")
  limit = (greatest + strength.Percent.units(margin)).clamp(0.1, 100)
  text = report(survey, Criteria { limit, tolerance: overread.tolerance })
  (cautious, measured) = losses_in(text)
  expect measured == F64(greatest) and cautious >= measured
  expect text.contains("at or over the limit") == (greatest >= limit)
  expect text.contains("under the limit") == (cautious < F64(limit))
  expect text.contains("Drill next") == text.contains("undecided")
  expect not text.replace("made the tree safer", "").contains("safe")
}
