// Rules that hold for any trunk, tried on generated ones.
import ./model { Model }
import ./plain_reader { rows_in }
import ./polygon_model { Shape }
import ./report { report }
import ./rows { Row }
import ./section { Section }
import ./strength { assess }
import ./trunks {
  Overread, Site, Step, Thousandths, Trunk, assessment_of, assessment_of_rows, every_step,
  survey_of, survey_of_rows,
}

type Shift = Int where 0 <= it <= 15
type Radius = Int where 25 <= it <= 50
type Turn = Int where 0 <= it < 360

// A Trunk's walls can be too thin for the model's grid. A spoke's is at least a fifth of its
// radius.
type Fifths = Int where 0 <= it <= 5
data Spoke { shift: Shift, radius: Radius, fifths: Fifths }

// Eight uneven readings. The first is always sound, since a trunk with no wood is refused.
fn rows_of(spokes: [Spoke; 8], turn: Int = 0, scale: F64 = 1) -> List<Row> {
  List.filled_by(8, index => {
    spoke = spokes[index]
    fifths = if index == 0 and spoke.fifths == 0 { 1 } else { spoke.fifths }
    Row {
      line: index + 1,
      angle: F64((index * 45 + spoke.shift + turn) % 360),
      radius: F64(spoke.radius) * scale,
      thickness: F64(spoke.radius * fifths) / 5 * scale,
    }
  })
}

test "the figures agree with the model, which finds no weaker direction" (
  spokes: [Spoke; 8],
  turn: Turn,
) {
  set_time_limit(120s)
  rows = rows_of(spokes, turn)
  weakest = assessment_of_rows(rows).weakest()
  wood = Model.of(rows)
  solid = Model.if_solid(rows)

  // The grid can miss a corner of the wood by a cell, which is a few percent of a narrow piece.
  expect (wood.modulus(weakest.toward) / weakest.modulus).is_near(1, 0.05)
  lost = 100 * (1 - wood.modulus(weakest.toward) / solid.modulus(weakest.toward))
  expect (lost - weakest.percent_lost()).abs() < 1
  for toward in 0..180 by 10 { expect wood.modulus(F64(toward)) > weakest.modulus * 0.99 }
}

test "thin shells, close readings and bare wounds agree with the polygon model" (trunk: Trunk) {
  set_time_limit(120s)
  rows = trunk.rows()
  assessment = assessment_of_rows(rows)
  (wood, solid) = (Shape.of_wood(rows), Shape.if_solid(rows))
  (east, north) = wood.balance()
  expect (assessment.wood.area / wood.area).is_near(1, 0.0001)
  expect (assessment.solid.area / solid.area).is_near(1, 0.0001)
  expect (assessment.wood.balance.east - east).hypot(assessment.wood.balance.north - north) < 0.001

  weakest = assessment.weakest()
  for bending in [weakest] + List.filled_by(18, index => assessment.bendings[index * 101]) {
    expect wood.agrees_with(bending.modulus, bending.toward)
    expect solid.agrees_with(bending.solid_modulus, bending.toward)
  }

  // Directions are a tenth of a degree apart. One in between can be weaker, most of all on a scrap
  // of wood, but not by enough to move the loss by a hundredth of a point.
  least = wood.modulus(weakest.toward)
  for degrees in 0..180 {
    expect wood.modulus(F64(degrees)) > least * 0.9999
    expect wood.modulus(F64(degrees) + 0.05) > least - 0.0001 * weakest.solid_modulus
  }
}

test "the cautious section agrees with the polygon model" (trunk: Trunk, overread: Overread) {
  set_time_limit(120s)
  rows = trunk.rows()
  found = Section.cautious(survey_of_rows(rows), overread.tolerance)
  expected = Shape.cautious(rows, F64(overread.tolerance))
  expect (found is none) == (expected is none)
  (some(section), some(shape)) = (found, expected) else return
  expect (section.area / shape.area).is_near(1, 0.0001)
  for toward in 0..180 by 7 {
    expect shape.agrees_with(section.modulus(F64(toward)), F64(toward))
  }
}

test "the inputs that were hardest for the two to agree on" {
  // A speck of wood far from the center, and a radius that more than doubles within a degree.
  speck = "0 15 0.0075\n0.01 15 open\n359.99 15 open\n"
  cliff = "0 15 1.5\n41 36 open\n359.3 36 open\n"
  text = each(speck, cliff) + every_step(60, _ => "15 open").trim_prefix("0 15 open\n")
  wood = Shape.of_wood(rows_in(text))
  expect assessment_of(text).bendings
    .all(bending => wood.agrees_with(bending.modulus, bending.toward))
}

test "a scrap of wood that's weakest between two steps has lost everything either way" {
  site = Site { step: each(Step.narrow, :closest), radius: 15, wood: :wound }
  rows = Trunk { sites: [site], start: each(0, 15, 50), shell: :thin }.rows()
  expect report(survey_of_rows(rows)).starts_with("Strength lost      100.0% ")
}

test "turning the trunk, changing the unit and reordering the lines change nothing" (
  spokes: [Spoke; 8],
  turn: Turn,
) {
  set_time_limit(120s)
  plain = assessment_of_rows(rows_of(spokes))
  changed = assessment_of_rows(rows_of(spokes, turn, 0.01).reversed())
  for step, bending in plain.bendings {
    turned = changed.bendings[(step + turn * 10) % 1800]
    expect (turned.percent_lost() - bending.percent_lost()).abs() < 0.001
    expect (turned.modulus * 1_000_000 / bending.modulus).is_near(1, 0.00001)
  }
}

// The radii are as far apart as they may be, on the smallest trunk and on the largest.
table Extreme | on_smallest: Str    | on_largest: Str {
  speck       | "0.000001 0.000001" | "250000 0.000001"
  stump       | "0.000001 0.000001" | "250000 250000"
  film        | "0.000004 0.000001" | "1000000 0.000001"
  giant       | "0.000004 0.000004" | "1000000 1000000"
  tiny_wound  | "0.000001 open"     | "250000 open"
  huge_wound  | "0.000004 open"     | "1000000 open"
}

test "the most extreme sizes and the narrowest walls get a report" (
  extremes: [Extreme; 4],
  is_largest: Bool,
) {
  set_time_limit(120s)
  findings =
    extremes.map(extreme => if is_largest { extreme.on_largest } else { extreme.on_smallest })
  if findings.all(finding => finding.ends_with("open")) { return }
  var text = "359.99 {findings[0]}\n0 {findings[1]}\n0.01 {findings[2]}\n"
  for angle in 60..=300 by 60 { text.add("{angle} {findings[3]}\n") }
  survey = survey_of(text)
  expect assess(survey).bendings
    .all(bending => bending.modulus > 0 and bending.percent_lost().is_finite())
  expect report(survey).starts_with("Strength lost")
}

test "the reported loss is the same after any turn, in another unit and order" (
  trunk: Trunk,
  start: Thousandths,
) {
  set_time_limit(120s)
  changed = trunk.rows_from(start, scale: 25.4)
  before = trunk.assessment().weakest()
  after = assessment_of_rows(changed).weakest()

  // That's one in the last digit that's shown.
  expect after.percent_lost().is_near(before.percent_lost(), 0.1)
}
