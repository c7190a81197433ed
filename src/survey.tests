import ./lines { BadLine }
import ./trunks { every_step, survey_of }

fn drilled_at(angles: Str) -> Text { angles.words().map(angle => "{angle} 30 5\n").join("") }

test "six even readings are enough, in any order" {
  survey = survey_of(drilled_at("190 10 310 70 250 130"))
  expect survey.readings.map(reading => reading.line) == [2, 4, 6, 1, 5, 3]
}

test "an empty file is refused" { expect survey_of(each("", "# oak\n")) fails :no_readings }

test "too few readings are refused" {
  expect survey_of(drilled_at("0")) fails :unmeasured(Gap { width: 360, .. })
  expect survey_of(drilled_at("0 90 180 270")) fails :unmeasured(Gap { width: 90, .. })
}

test "many readings don't make up for a gap, even one across north" {
  expect survey_of(drilled_at("0 10 20 30 90.5 150 200 250 300")) fails :unmeasured(Gap {
    width: 60.5,
    ..,
  })

  expect survey_of(drilled_at("31 60 90 120 150 180 210 240 270 300 330")) fails :unmeasured(Gap {
    width: 61,
    ..,
  })
}

test "two readings at one angle are refused" {
  extra = each("60 30 5", "60 open", "60.009 30 9", "360 30 9", "359.995 open")
  expect survey_of(every_step(60, _ => "30 5") + extra) fails :same_angle(_)
}

test "a trunk that's open all the way around is refused" {
  finding = each("open", "30 open", "30 0")
  expect survey_of(every_step(45, _ => finding)) fails :no_sound_wood
}

test "a wide wound needs a radius" {
  expect survey_of(every_step(60, angle => if angle == 0 { "open" } else { "30 5" })).readings.size
    == 6
  expect survey_of(every_step(45, angle => if angle <= 45 {
    "open"
  } else {
    "30 5"
  })) fails :unknown_outline(Gap { width: 135, .. })
}

test "a radius may be exactly 4 times another, and no more, even at a wound" {
  finding = each("5", "open", "0")
  others = "60 40 12\n120 25 6\n180 15 {each("5", "open")}\n240 28 8\n300 45 15\n"
  expect survey_of("0 60 {finding}\n{others}").readings.size == 6
  expect survey_of("0 {each("60.001", "60.000001")} {finding}\n{others}") fails :out_of_proportion(
    Radius { line: 4, length: 15 },
    Radius { line: 1, .. },
  )
}

test "the least and the greatest radius there can be don't make one trunk" {
  text = every_step(60, angle => if angle == 0 { "1000000 1000000" } else { "0.000001 0.000001" })
  expect survey_of(text) fails :out_of_proportion(_, _)
}

test "of equal radii, the refusal names the first in the file" {
  expect survey_of(
    "120 50 5\n180 10 5\n0 50 5\n60 10 5\n240 50 5\n300 10 5"
  ) fails :out_of_proportion(Radius { line: 2, length: 10 }, Radius { line: 1, length: 50 })
}

test "every other refusal comes before that of the radii" {
  slipped = "0 3 open\n60 30 open\n120 30 open\n"
  expect survey_of(slipped + "180 30") fails BadLine { line: 4, .. }
  expect survey_of(slipped + drilled_at("180 240 300 360")) fails :same_angle(_)
  expect survey_of(slipped + drilled_at("180 240")) fails :unmeasured(_)
  expect survey_of(slipped + "180 open\n240 30 0\n300 open") fails :no_sound_wood
  expect survey_of(slipped + "180 open\n240 open\n300 30 5") fails :unknown_outline(_)
}
