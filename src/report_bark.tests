// What --bark adds to a report, with and without a limit.
import ./bark { trunk_under }
import ./judgment { Criteria, Limit }
import ./report { report }
import ./report_text { advice_in, lines_in, losses_in, numbers_after }
import ./samples { nearly_solid, six_ridges }
import ./strength { Percent }
import ./trunks { Depth, Margin, Overread, Trunk, every_step, survey_of, survey_of_rows }

test "the loss under the bark comes ahead of a caution" {
  survey = survey_of(nearly_solid)
  inner = trunk_under(1.50, survey)
  line = "Under the bark     greatest loss {inner.loss()}%, with 1.5 taken off"
  expect report(survey, under_bark: inner)
    == report(survey).replace("\nCaution ", "\n{line}\nCaution ")
}

test "a loss that's below zero only under the bark comes with a caution" {
  survey = survey_of(six_ridges)
  inner = trunk_under(2, survey)
  expect inner.loss() < 0 and not report(survey).contains("Caution")
  expect report(survey, under_bark: inner).contains("{inner.loss()}%, with 2 taken off\nCaution ")
}

test "the loss under the bark is never above the cautious one, or at a limit that it's under" (
  trunk: Trunk,
  depth: Depth,
  margin: Margin,
) {
  set_time_limit(120s)
  survey = trunk.survey()
  inner = trunk_under(depth.bark, survey) catch _ { return }
  criteria = Criteria { limit: (inner.loss() + Percent.units(margin)).clamp(0.1, 100) }
  text = report(survey, criteria, inner)
  some([lost, _]) =
    numbers_after("Under the bark", lines_in(text)) else panic("there's a loss and a length")
  (cautious, _) = losses_in(text)
  expect cautious >= lost
  expect lost < F64(criteria.limit) or not text.contains("under the limit")
}

test "a thin gap that's all bark isn't a place to drill" {
  survey = survey_of(every_step(60, angle => if angle <= 60 { "30 1" } else { "30 15" }))
  criteria = Criteria { limit: 100, tolerance: 15 }
  expect advice_in(report(survey, criteria)) == "Drill next         at 30.0°, 90.0°, 330.0°"
  expect advice_in(report(survey, criteria, trunk_under(1, survey)))
    == "Drill next         at 90.0°, 330.0°"
}

test "with a bark, the judgment is the worse of those without it and with it subtracted by hand" (
  trunk: Trunk,
  depth: Depth,
  overread: Overread,
  limit: Limit,
) {
  set_time_limit(120s)
  survey = trunk.survey()
  inner = trunk_under(depth.bark, survey) catch _ { return }
  criteria = Criteria { limit, tolerance: overread.tolerance }
  text = report(survey, criteria, inner)
  plain = report(survey, criteria)
  by_hand = report(survey_of_rows(trunk.rows_under(depth.bark)), criteria)
  expect losses_in(text).0 == max(losses_in(plain).0, losses_in(by_hand).0)
  expect losses_in(text).1 == max(losses_in(plain).1, losses_in(by_hand).1)

  (over, under) = ("at or over the limit", "under the limit")
  expect text.contains(over) == (plain.contains(over) or by_hand.contains(over))
  expect text.contains(under) == (plain.contains(under) and by_hand.contains(under))
  if text.contains("undecided") and by_hand.contains("undecided") {
    expect advice_in(text) == advice_in(by_hand)
  }

  expect text.cut_text("\nReadings").1 == plain.cut_text("\nReadings").1
}
