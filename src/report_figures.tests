// Checks each figure of a report against the polygon model.
import ./polygon_model { Shape }
import ./report { report }
import ./report_text { lines_in, numbers_after, numbers_in }
import ./trunks { Trunk }

fn is_same_angle(a: F64, b: F64) -> Bool { (a - b + 180).floor_mod(360).is_near(180, 0.051) }

// The models of a trunk's wood and of its outline.
data Models { wood: Shape, solid: Shape }

fn Models.lost(self, toward: F64) -> F64 {
  100 * (1 - @wood.modulus(toward) / @solid.modulus(toward))
}

// A modulus is printed to four digits, and a loss to a tenth of a point.
fn Models.expect_figures(self, toward: F64, modulus: F64, solid_modulus: F64, lost: F64) {
  expect @wood.agrees_with(modulus, toward, rounding: 0.0005)
  expect @solid.agrees_with(solid_modulus, toward, rounding: 0.0005)
  expect lost.is_near(@lost(toward), 0.06)
}

test "the printed figures are the polygon model's, at the printed angles" (trunk: Trunk) {
  set_time_limit(120s)
  rows = trunk.rows()
  models = Models { wood: Shape.of_wood(rows), solid: Shape.if_solid(rows) }
  lines = lines_in(report(trunk.survey()))

  some([lost]) = numbers_after("Strength lost", lines) else panic("there's a loss")
  some([modulus, solid_modulus]) =
    numbers_after("Section modulus", lines) else panic("there are moduli")
  if numbers_after("Weakest direction", lines) is some([toward, away]) {
    models.expect_figures(toward, modulus, solid_modulus, lost)
    expect is_same_angle(away, toward + 180)
    some([axis, other_end]) = numbers_after("Bending axis", lines) else panic("there's an axis")
    expect (axis - toward).abs().is_near(90, 0.001) and is_same_angle(other_end, axis + 180)
  } else {
    for toward in 0..180 by 5 {
      expect (models.wood.modulus(F64(toward)) / modulus).is_near(1, 0.0011)
    }
  }

  var greatest = lost
  if numbers_after("Greatest loss", lines) is some([most, toward, away]) {
    expect most > lost
      and most.is_near(models.lost(toward), 0.06)
      and is_same_angle(away, toward + 180)
    greatest = most
  }

  for toward in 0..180 by 5 { expect models.lost(F64(toward)) < greatest + 0.06 }

  top = lines.find_where(line => line.starts_with("Bending toward")) else panic("there's a table")
  for index in 0..12 {
    [toward, away, row_modulus, row_solid, row_lost] =
      numbers_in(lines[top + 1 + index]) else panic("a row has five numbers")
    expect toward == F64(index * 15) and away == toward + 180
    models.expect_figures(toward, row_modulus, row_solid, row_lost)
    expect modulus <= row_modulus
  }

  expect lines[top + 13] == ""

  some([share]) = numbers_after("Sound wood", lines) else panic("there's an area")
  expect share.is_near(100 * models.wood.area / models.solid.area, 0.06)
  (east, north) = models.wood.balance()
  if numbers_after("Balance point", lines) is some([distance, toward]) {
    // The angle is printed to a tenth of a degree.
    miss = (distance * toward.to_radians().sin() - east).hypot(
      distance * toward.to_radians().cos() - north
    )
    expect miss < 0.001 + distance * 0.0011
  } else {
    expect east.hypot(north) < 0.007
  }
}
