import ./plain_reader { rows_in }
import ./polygon_model { Shape }
import ./reading { Length }
import ./rows { Row, file_of }
import ./section { Point }
import ./trunks { Thousandths, assessment_of, every_step }

test "a solid trunk has lost nothing" {
  assessment = assessment_of(every_step(45, angle => "{30 + angle / 45} {30 + angle / 45}"))
  expect assessment.bendings.all(bending => bending.percent_lost() == 0)
}

test "a tube loses the fourth power of its hollow share, in every direction" {
  assessment = assessment_of(every_step(60, _ => "30 9"))
  expect assessment.weakest().percent_lost().round_to(4) == 24.01
  expect assessment.ties is :any_direction
}

test "the weakest direction is through the thin side, between two drillings" {
  assessment =
    assessment_of(every_step(45, angle => if angle is 45 | 90 { "30 2" } else { "30 15" }))
  expect assessment.weakest().toward == 67.5
  expect assessment.ties is not :any_direction
}

test "it follows an off-center cavity to an angle that no drilling or midpoint has" {
  // The cavity's radius is 20, and its center is 8 away at 37°.
  assessment = assessment_of(every_step(15, angle => {
    way = Point.at(F64(angle - 37), 8)
    "30 {30 - way.north - (400 - way.east * way.east).sqrt()}"
  }))

  expect (assessment.weakest().toward - 37).abs() <= 0.2
}

test "an oval trunk is weakest across its narrow way, though it has lost more along the other" {
  assessment = assessment_of(every_step(5, angle => {
    way = Point.at(F64(angle), 1)
    "{1 / (way.east / 40).hypot(way.north / 20)} 5"
  }))

  expect min(assessment.weakest().toward, 180 - assessment.weakest().toward) <= 2.5
  expect (assessment.greatest_loss().toward - 90).abs() <= 2.5
}

// The figures come from a separate integration. Its two weakest directions are mirror images.
test "a trunk with a waist is weakest on a slant" {
  assessment = assessment_of(every_step(30, angle => {
    match angle % 180 {
      0 => "20 16"
      30 | 150 => "23 14"
      60 | 120 => "33 6"
      else => "42 3"
    }
  }))

  expect (assessment.weakest().toward - 90).abs().round_to(1) == 90 - 21.4
  expect (assessment.weakest().modulus / 11_088.6).is_near(1, 0.001)
  expect assessment.greatest_loss().toward == 90
}

test "a modulus is a positive number" {
  expect Modulus.of(each(F64.nan(), F64.infinity(), 0.0, -1.0)) is none
}

// Four equal posts, so every direction through a post ties. One wound bulges, so they've lost
// different shares. The most is lost at a post's edge, 65° from the turn.
fn posts(turn: F64) -> Text {
  var text = ""
  for post in 0..4 {
    middle = if post == 0 { "32 open" } else { "30 open" }
    for (angle, finding) in [
      (0, "30 6"),
      (20, "30 6"),
      (30, "30 open"),
      (45, middle),
      (60, "30 open"),
      (70, "30 6"),
    ] {
      text.add("{(F64(post * 90 + angle) + turn).floor_mod(360)} {finding}\n")
    }
  }

  text
}

test "of equally weak directions it's the one that has lost most, wherever the angles start" {
  set_time_limit(120s)
  turn = each(0.0, 10.0, 45.0, 90.0, 100.0, 133.33, 271.05)
  weakest = assessment_of(posts(turn)).weakest()
  rows = rows_in(posts(0))
  modulus = Shape.of_wood(rows).modulus(65)
  expect (weakest.modulus / modulus).is_near(1, 0.0001)
  expect weakest.percent_lost()
    .is_near(100 * (1 - modulus / Shape.if_solid(rows).modulus(65)), 0.02)
}

test "no direction stands out if all are within 0.05%, and one does just past that" {
  (thickness, least, most, is_any_direction) =
    each(("5.99", 0.0003, 0.0005, true), ("5.98", 0.0005, 0.001, false))
  text = every_step(60, angle => if angle == 0 { "30 {thickness}" } else { "30 6" })
  wood = Shape.of_wood(rows_in(text))
  expect least < wood.modulus(90) / wood.modulus(0) - 1 < most
  expect (assessment_of(text).ties is :any_direction) == is_any_direction
}

// Equal walls on one circle, with a wound after each. Since there are at least three, every
// direction through a wall has the same modulus, and none has a lower one. The outline bulges only
// in the middle of the wounds.
data Staves { wound_radii: WoundRadii, wound_degrees: WoundDegrees, thickness: Thickness }

type WoundRadius = Int where 45 <= it <= 90
type WoundRadii = List<WoundRadius> where 3 <= it.size <= 6
type WoundDegrees = Int where 4 <= it <= 55
type Thickness = Int where 1 <= it <= 45

fn Staves.file(self, turn: F64) -> Text {
  pitch = 360 / F64(@wound_radii.size)
  width = pitch - F64(@wound_degrees)
  var text = ""
  for index, radius in @wound_radii {
    for (angle, finding) in [
      (0.0, "45 {@thickness}"),
      (width / 2, "45 {@thickness}"),
      (width, "45 {@thickness}"),
      (width + 1, "45 open"),
      ((width + pitch) / 2, "{radius} open"),
      (pitch - 1, "45 open"),
    ] {
      text.add("{(F64(index) * pitch + angle + turn).floor_mod(360)} {finding}\n")
    }
  }

  text
}

// The loss comes from a separate integration. It moves by up to 0.07 between two steps.
test "six equal walls have lost the same, wherever the angles start" {
  staves = Staves { wound_radii: [54, 45, 55, 45, 58, 59], wound_degrees: 10, thickness: 12 }
  weakest = assessment_of(staves.file(each(0.0, 0.74, 34.04, 93.24))).weakest()
  expect weakest.percent_lost().is_near(38.68, 0.07)
}

test "no direction through one of several equal walls has lost more than is reported" (
  staves: Staves,
  start: Thousandths,
) {
  set_time_limit(120s)
  turn = F64(start) / 1000
  assessment = assessment_of(staves.file(turn))
  weakest = assessment.weakest()
  pitch = 360 / F64(staves.wound_radii.size)
  for bending in assessment.bendings {
    ends = [bending.toward, bending.toward + 180]
    if ends.any(end => (end - turn).floor_mod(pitch) <= pitch - F64(staves.wound_degrees)) {
      expect (weakest.modulus / bending.modulus).is_near(1, 0.0005)
      expect bending.percent_lost() <= weakest.percent_lost() + 0.01
    }
  }
}

fn turned(text: Str, turn: F64) -> Text {
  file_of(rows_in(text).map(row => Row { ..row, angle: (row.angle + turn).floor_mod(360) }))
}

// It has lost 7.2% toward 176.5°, and 20.0% toward 91.6°, where it's very nearly as weak.
fn oval(thickness: Length) -> Text {
  "0 30.7 19.5\n45 29.2 12.7\n90 36.3 {thickness}\n135 29.3 11.1\n"
    + "180 30.2 19\n225 29.9 11.6\n270 36.4 17.7\n315 29.7 12.5\n"
}

test "two directions that are 0.00106% apart don't tie, wherever the angles start" {
  text = turned(oval(8.5), each(0.0, 0.05, 10.0, 11.25, 22.5, 33.75))
  expect assessment_of(text).weakest().printed_loss() == 7.2
}

test "a splinter is named by its lowest step, though that's not beside the bottom of its dip" {
  splinter = "90.06 40 open\n90.07 40 40\n90.57 40 open"
  assessment = assessment_of(every_step(60, _ => "40 open") + splinter)
  expect assessment.weakest().toward == assessment.lowest().toward
}

// The next three tests draw trunks on both sides of an allowance, down to the last place that a
// file can have. The thicknesses where they cross it come from a separate integration.
type Nudge = Int where -200 <= it <= 200

test "directions tie just when they're within 0.001%, from any start" (
  nudge: Nudge,
  start: Thousandths,
) {
  set_time_limit(120s)
  text = turned(oval(8.499969 + Length.units(nudge)), F64(start) / 1000)
  expect assessment_of(text).weakest().printed_loss() == if nudge <= 0 { 20.0 } else { 7.2 }
}

test "the weakest is any just when all are within 0.05%, from any start" (
  nudge: Nudge,
  start: Thousandths,
) {
  set_time_limit(120s)
  thickness = 5.988745 + Length.units(nudge)
  text = every_step(60, angle => if angle == 0 { "30 {thickness}" } else { "30 6" })
  expect (assessment_of(turned(text, F64(start) / 1000)).ties is :any_direction) == (nudge >= 0)
}

// Its lowest modulus is toward 38.05°, and it has lost the most at an end of the ties, 1° away.
test "a stretch of ties counts just when it's 2° or more, from any start" (
  nudge: Nudge,
  start: Thousandths,
) {
  set_time_limit(120s)
  turn = F64(start) / 1000
  thickness = 9.921145 + Length.units(nudge)
  text = "0 30 {thickness}\n60 30.3 9\n120 30.6 10\n180 30 10\n240 30.3 10\n300 30.6 10"
  toward = (assessment_of(turned(text, turn)).weakest().toward - turn).floor_mod(180)
  away = (toward - 38.05).abs()
  expect if nudge >= 0 { 0.89 < away < 1.01 } else { away < 0.3 }
}
