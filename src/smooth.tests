import math { pi }
import ./trunks { Trunk, every_step, survey_of }

test "a tube has the textbook modulus, between the rays too" {
  smooth = Smooth.of(survey_of(every_step(60, _ => "30 6")))
  modulus = smooth.modulus(each(0.0, 0.125, 17.3, -0.05, 180.05))
  expect (modulus / (pi / 4 * (810_000 - 331_776) / 30)).is_near(1, 1e-12)
}

// Finds the farthest wood by trying ever closer angles along both faces of every wall.
fn farthest_by_search(survey: Survey, balance: Point, way: Point) -> F64 {
  outline = Outline.of(survey)
  var farthest = 0.0
  for wall in walls_of(survey) {
    for inward in [0.0, 1.0] {
      var best = (0.0, 0.5)
      for step in [0.1, 0.02, 0.004, 8e-4, 1.6e-4, 3.2e-5, 6.4e-6, 1.3e-6] {
        middle = best.1
        for index in -5..=5 {
          share = (middle + F64(index) * step).clamp(0, 1)
          angle = blend(F64(wall.from), F64(wall.to), share)
          depth = inward * blend(F64(wall.from_thickness), F64(wall.to_thickness), share)
          point = Point.at(angle, max(outline.radius_at(angle) - depth, 0))
          distance = point.minus(balance).dot(way).abs()
          if distance > best.0 { best = (distance, share) }
        }
      }

      farthest = max(farthest, best.0)
    }
  }

  farthest
}

test "the farthest wood is what a search finds, to a part in a billion" (trunk: Trunk) {
  set_time_limit(120s)
  survey = trunk.survey()
  smooth = Smooth.of(survey)
  for index in 0..50 {
    toward = F64(index) * 3.7
    way = Point.at(toward, 1)
    farthest = smooth.section.second_moment(way) / smooth.modulus(toward)
    expect (farthest / farthest_by_search(survey, smooth.section.balance, way)).is_near(1, 1e-9)
  }
}
