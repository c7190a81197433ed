// The paragraph that --limit adds to a report.
import ./judgment { Criteria }
import ./report { report }
import ./report_text { losses_in }
import ./samples { nearly_solid, oak, one_ridge }
import ./strength { Percent }
import ./trunks { Margin, Overread, Trunk, survey_of }

// The paragraph comes just before the details, and all the rest is as it is without a limit.
fn expect_paragraph(text: Str, criteria: Criteria, paragraph: [Str]) {
  survey = survey_of(text)
  expect report(survey, criteria)
    == report(survey).replace("\n\nReadings", "\n\n{paragraph.join("\n")}\n\nReadings")
}

test "the greatest loss reaches the limit, though the first line's doesn't" {
  expect_paragraph(oak, Criteria { limit: 56.5, tolerance: 0.50 }, [
    "Limit              56.5%, with a tolerance of 0.5",
    "Cautious loss      69.9%, against 56.5% as measured",
    "Verdict            at or over the limit",
  ])
}

test "an off-center cavity is undecided, with three places to drill" {
  text = "30 40 12\n90 40 22.7\n150 40 29.3\n210 40 29.3\n270 40 22.7\n330 40 12\n"
  expect_paragraph(text, Criteria { limit: 20 }, [
    "Limit              20%, with a tolerance of 0",
    "Cautious loss      22.2%, against 18.4% as measured",
    "Verdict            undecided",
    "Drill next         at 0.0°, 60.0°, 300.0°",
  ])
}

test "the thinnest gap is the first place to drill, though its ends are equal" {
  text = "0 30 3.3\n60 30 3.3\n120 30 15.8\n180 30 22.4\n240 30 22.4\n300 30 15.8\n"
  expect_paragraph(text, Criteria { limit: 52 }, [
    "Limit              52%, with a tolerance of 0",
    "Cautious loss      58.0%, against 44.9% as measured",
    "Verdict            undecided",
    "Drill next         at 30.0°, 90.0°, 330.0°",
  ])
}

test "of equally thin gaps it's the first from north, and a narrow one isn't thin" {
  text = "10 30 7\n60 30 20\n110 30 4\n129 30 4\n180 30 21\n"
    + "220 30 6\n260 30 8\n305 30 18\n350 30 7\n"
  expect_paragraph(text, Criteria { limit: 40 }, [
    "Limit              40%, with a tolerance of 0",
    "Cautious loss      51.5%, against 23.4% as measured",
    "Verdict            undecided",
    "Drill next         at 0.0°, 154.5°, 85.0°",
  ])
}

test "a cautious loss that's just at the limit isn't under it" {
  text = "0 30 9\n60 30 9\n120 30 9\n180 30 9\n240 30 9\n300 30 9\n"
  expect_paragraph(text, Criteria { limit: 28.9, tolerance: 1 }, [
    "Limit              28.9%, with a tolerance of 1",
    "Cautious loss      28.9%, against 24.0% as measured",
    "Verdict            undecided",
    "Drill next         no gap stands out",
  ])
}

test "solid gaps stay solid in a trunk that's under the limit" {
  text = "0 30 30\n45 48 48\n90 32 32\n135 31 18\n180 30 14\n225 31 19\n270 33 33\n315 46 46\n"
  expect_paragraph(text, Criteria { limit: 33.0, tolerance: 1 }, [
    "Limit              33%, with a tolerance of 1",
    "Cautious loss      11.2%, against 5.4% as measured",
    "Verdict            under the limit",
  ])
}

test "with a wound beside every drilling, the cautious section has no wood" {
  text = "30 30 15\n80  open\n130 30 15\n170 30 open\n230 30 15\n"
    + "270 24 open\n300 30 15\n340 30 open\n"
  expect_paragraph(text, Criteria { limit: 100 }, [
    "Limit              100%, with a tolerance of 0",
    "Cautious loss      100.0%, against 57.0% as measured",
    "Verdict            undecided",
    "Drill next         at 200.0°, 5.0°, 55.0°",
  ])
}

test "the cautious loss isn't below the measured one, though a ridge is gone" {
  expect_paragraph(one_ridge, Criteria { limit: 50 }, [
    "Limit              50%, with a tolerance of 0",
    "Cautious loss      37.1%, against 37.1% as measured",
    "Verdict            under the limit",
  ])
}

test "the limit's paragraph comes after a caution" {
  survey = survey_of(nearly_solid)
  expect report(survey, Criteria { limit: 20 }).contains("made the tree safer.\n\nLimit  ")
}

test "no loss in the report is above the cautious one, or reaches a limit that it's under" (
  trunk: Trunk,
  overread: Overread,
  margin: Margin,
) {
  set_time_limit(120s)
  survey = trunk.survey()
  var losses = List<Percent>()
  for line in report(survey).lines() {
    if line.starts_with("Sound wood") { continue }
    losses.append(
      line.words().filter_map(word => Percent.read(try word.trim_suffix(",").strip_suffix("%")))
    )
  }

  expect losses.size >= 13
  greatest = losses.max() else panic("there are losses")
  limit = (greatest + Percent.units(margin)).clamp(0.1, 100)
  text = report(survey, Criteria { limit, tolerance: overread.tolerance })
  (cautious, measured) = losses_in(text)
  expect measured == F64(greatest) and cautious >= measured
  expect text.contains("at or over the limit") == (greatest >= limit)
  expect text.contains("under the limit") == (cautious < F64(limit))
  expect text.contains("Drill next") == text.contains("undecided")
  expect not text.replace("made the tree safer", "").contains("safe")
}
