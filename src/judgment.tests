import ./bark { trunk_under }
import ./plain_reader { rows_in }
import ./polygon_model { Shape }
import ./rows { file_of }
import ./samples { one_ridge, six_ridges }
import ./strength { assess }
import ./trunks { Overread, Thousandths, Trunk, assessment_of, every_step, survey_of }

fn judgment_of(text: Str, limit: Limit, tolerance: Tolerance = 0) -> Judgment {
  judge(assessment_of(text), Criteria { limit, tolerance })
}

// A tube loses the fourth power of its hollow's share: 24.01% here, and 40.96% with a wall of 6.
test "the verdict compares the losses as they're printed" {
  (limit, verdict) =
    each((Limit(24), Verdict.over), (24.1, :undecided), (41, :undecided), (41.1, :under))

  expect judgment_of(every_step(60, _ => "30 9"), limit, 3)
    == Judgment { losses: Losses { measured: 24, cautious: 41 }, verdict }
}

test "a loss that's rounded up to the limit has reached it" {
  expect judgment_of(every_step(60, _ => "30 6"), 41).verdict == :over
}

// Under the bark, the hollow's share is 21 of 28, or 24 of 28 with the tolerance.
test "the trunk under the bark counts toward both losses" {
  survey = survey_of(every_step(60, _ => "30 9"))
  (criteria, cautious, verdict) = each(
    (Criteria { limit: 24 }, Percent(31.6), Verdict.over),
    (Criteria { limit: 24.1 }, Percent(31.6), Verdict.over),
    (Criteria { limit: 31.6 }, Percent(31.6), Verdict.over),
    (Criteria { limit: 31.7 }, Percent(31.6), Verdict.under),
    (Criteria { limit: 31.7, tolerance: 3 }, Percent(54), Verdict.undecided),
  )

  expect judge(assess(survey), criteria, trunk_under(2, survey))
    == Judgment { losses: Losses { measured: 31.6, cautious }, verdict }
}

test "the losses as written stand if they're the greater" {
  survey = survey_of(six_ridges)
  inner = trunk_under(2, survey)
  expect inner.loss() < judgment_of(six_ridges, 50).losses.measured
  expect judge(assess(survey), Criteria { limit: 50 }, inner) == judgment_of(six_ridges, 50)
}

test "with no wood left, the cautious loss is 100%, which is under no limit" {
  expect judgment_of(every_step(60, _ => "30 9"), 100, 9)
    == Judgment { losses: Losses { measured: 24, cautious: 100 }, verdict: :undecided }
}

test "a wall that the tolerance takes all of is still the farthest wood" {
  text = every_step(60, angle => if angle == 0 { "30 1" } else { "30 30" })
  expect judgment_of(text, 65, each(Tolerance(0.999999), 1, 1_000_000))
    == Judgment { losses: Losses { measured: 16.6, cautious: 74.4 }, verdict: :undecided }
}

test "a trunk that's sound to the center has lost nothing, whatever the tolerance" {
  text = every_step(60, angle => "{30 + angle / 20} {30 + angle / 20}")
  expect judgment_of(text, 0.1, 1_000_000)
    == Judgment { losses: Losses { measured: 0, cautious: 0 }, verdict: :under }
}

test "if the cautious section is stronger for losing a ridge, the loss as measured stands" {
  shape = Shape.cautious(rows_in(one_ridge), 0) else panic("there's wood")
  solid = Shape.if_solid(rows_in(one_ridge))
  shares =
    List.filled_by(1800, step => shape.modulus(F64(step) / 10) / solid.modulus(F64(step) / 10))
  expect shares.min() is some(least) and least.is_near(1 - 0.344, 0.0005)
  expect loss_of_cautious_section(assessment_of(one_ridge), 0) == 34.4
  expect judgment_of(one_ridge, 35)
    == Judgment { losses: Losses { measured: 37.1, cautious: 37.1 }, verdict: :over }
}

test "the smallest scrap that a tolerance can leave gets a figure" {
  (first, second, tolerance) = each(
    ("1000000 9", "1000000 9", Tolerance(8.999999)),
    ("1000000 9", "250000 9", 8.999999),
    ("0.000004 0.000003", "0.000004 0.000004", 0.000002),
  )

  radius = first.cut(' ').0
  text = every_step(60, angle => if angle == 0 { "{first}" } else { "{radius} open" })
  expect judgment_of("{text}0.01 {second}", 50, tolerance).losses.cautious == 100
}

test "the cautious loss is the polygon model's" (trunk: Trunk, overread: Overread) {
  set_time_limit(120s)
  rows = trunk.rows()
  assessment = trunk.assessment()
  loss = F64(loss_of_cautious_section(assessment, overread.tolerance))
  shape = Shape.cautious(rows, F64(overread.tolerance)) else {
    expect loss == 100
    return
  }

  // The model is slow, so the program says where to look for the greatest.
  solid = Shape.if_solid(rows)
  section = Section.cautious(assessment.survey, overread.tolerance) else panic("the model has wood")
  greatest = bendings_of(section, assessment).max_by(bending => bending.percent_lost())
    else panic("there are directions")
  directions = [greatest.toward] + List.filled_by(36, index => F64(index * 5))
  losses = directions.map(toward => 100 * (1 - shape.modulus(toward) / solid.modulus(toward)))
  expect losses.max() is some(expected) and loss.is_near(expected, 0.06)
}

test "the cautious loss is the same after any turn, in another unit and order" (
  trunk: Trunk,
  overread: Overread,
  start: Thousandths,
) {
  set_time_limit(120s)
  changed = trunk.rows_from(start, scale: 0.01)
  before = judgment_of(file_of(trunk.rows()), 50, overread.tolerance)
  after = judgment_of(file_of(changed), 50, overread.tolerance.div(100, :down))
  expect (after.losses.cautious - before.losses.cautious).abs() <= 0.1
}

type Radius = Int where 25 <= it <= 40
type Hollow = Int where 0 <= it <= 40

test "the cautious loss doesn't jump when the tolerance takes the last of any wall" (
  sites: [(Radius, Hollow); 6],
) {
  set_time_limit(120s)
  assessment = assessment_of(every_step(60, angle => {
    (radius, hollow) = sites[angle / 60]
    "{radius} {max(radius - hollow, if angle == 0 { 1 } else { 0 })}"
  }))

  for reading in assessment.survey.readings.filter(reading => not reading.is_wound()) {
    skin = loss_of_cautious_section(assessment, reading.thickness() - 0.000001)
    gone = loss_of_cautious_section(assessment, reading.thickness())

    // That's one in the last digit that's shown.
    expect (gone - skin).abs() <= 0.1
  }
}
