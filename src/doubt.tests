import ./polygon_model { Shape, doubtful_area }
import ./trunks { Trunk, assessment_of_rows }

test "each gap's doubt is the polygon model's" (trunk: Trunk) {
  set_time_limit(120s)
  rows = trunk.rows().sorted_by(row => row.angle)
  solid = Shape.if_solid(rows)
  var doubts = doubts_of(assessment_of_rows(rows))
  for index, row in rows {
    width = (rows[(index + 1) % rows.size].angle - row.angle).floor_mod(360).round_to(6)
    if width < 2 { continue }
    doubt = doubts.remove(0)
    expect F64(doubt.middle).is_near((row.angle + width / 2).round_to(6).floor_mod(360), 0.000001)
    expect F64(doubt.share).is_near(100 * doubtful_area(rows, index) / solid.area, 0.0055)
  }

  expect doubts.is_empty()
}
