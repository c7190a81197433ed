// Rules that hold for any trunk, tried on generated ones.
import ./model { Mark, Model }
import ./report { report }
import ./strength { Assessment, assess }
import ./trunks { survey_of }

type Shift = Int where 0 <= it <= 15
type Radius = Int where 25 <= it <= 50
type Turn = Int where 0 <= it < 360

// Walls are at least a fifth of the radius here, which is what the model's grid can resolve.
type Fifths = Int where 0 <= it <= 5
data Site { shift: Shift, radius: Radius, fifths: Fifths }

// Eight uneven readings. The first is always sound, since a trunk with no wood is refused.
fn marks_of(sites: [Site; 8], turn: Int = 0, scale: F64 = 1) -> List<Mark> {
  List.filled_by(8, index => {
    site = sites[index]
    fifths = if index == 0 and site.fifths == 0 { 1 } else { site.fifths }
    Mark {
      angle: F64((index * 45 + site.shift + turn) % 360),
      radius: F64(site.radius) * scale,
      thickness: F64(site.radius * fifths) / 5 * scale,
    }
  })
}

fn assessment_of(marks: [Mark]) -> Assessment {
  assess(survey_of(marks.map(mark => "{mark.angle} {mark.radius} {mark.thickness}\n").join("")))
}

test "the figures agree with the model, which finds no weaker direction" (
  sites: [Site; 8],
  turn: Turn,
) {
  set_time_limit(120s)
  marks = marks_of(sites, turn)
  weakest = assessment_of(marks).weakest()
  wood = Model.of(marks)
  solid = Model.of(marks.map(mark => Mark { ..mark, thickness: mark.radius }))

  // The grid can miss a corner of the wood by a cell, which is a few percent of a narrow piece.
  expect (wood.modulus(weakest.toward) / weakest.modulus).is_near(1, 0.05)
  lost = 100 * (1 - wood.modulus(weakest.toward) / solid.modulus(weakest.toward))
  expect (lost - weakest.percent_lost()).abs() < 1
  for toward in 0..180 by 10 { expect wood.modulus(F64(toward)) > weakest.modulus * 0.99 }
}

test "turning the trunk, changing the unit and reordering the lines change nothing" (
  sites: [Site; 8],
  turn: Turn,
) {
  set_time_limit(120s)
  plain = assessment_of(marks_of(sites))
  changed = assessment_of(marks_of(sites, turn, 0.01).reversed())
  for step, bending in plain.bendings {
    turned = changed.bendings[(step + turn * 10) % 1800]
    expect (turned.percent_lost() - bending.percent_lost()).abs() < 0.001
    expect (turned.modulus * 1_000_000 / bending.modulus).is_near(1, 0.00001)
  }
}

table Extreme | text: Str {
  speck       | "0.000001 0.000001"
  film        | "1000000 0.000001"
  giant       | "1000000 1000000"
  tiny_wound  | "0.000001 open"
  huge_wound  | "1000000 open"
}

test "the most extreme sizes and the narrowest walls get a report" (
  sides: [Extreme; 3],
  rest: Extreme,
) {
  set_time_limit(120s)
  if sides.all(side => side.text.ends_with("open")) and rest.text.ends_with("open") { return }
  var text = "359.99 {sides[0].text}\n0 {sides[1].text}\n0.01 {sides[2].text}\n"
  for angle in 60..=300 by 60 { text.add("{angle} {rest.text}\n") }
  survey = survey_of(text)
  expect assess(survey).bendings
    .all(bending => bending.modulus > 0 and bending.percent_lost().is_finite())
  expect report(survey).starts_with("Strength lost")
}
