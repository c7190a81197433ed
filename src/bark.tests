import ./plain_reader { is_enough }
import ./report { report }
import ./trunks { Depth, Trunk, every_step, survey_of, survey_of_rows }

fn under(bark: Bark, text: Str) -> List<Reading> { survey_under(bark, survey_of(text)).readings }

test "the bark comes off every radius and thickness, and a wall that's all bark is a wound" {
  written = "0 30 30\n60 32 9\n120 31 open\n180 open\n240 29 1.5\n300 30 1.500001\n330 28 0.2"
  by_hand = "0 28.5 28.5\n60 30.5 7.5\n120 29.5 open\n180 open\n240 27.5 open\n"
    + "300 28.5 0.000001\n330 26.5 open"
  expect under(1.5, written) == survey_of(by_hand).readings
  expect under(0, written) == survey_of(written).readings
}

test "a trunk with no sound wood under the bark is refused" {
  text = every_step(60, _ => "40 12")
  expect under(11.999999, text).size == 6
  expect under(each(Bark(12), 39.999999), text) fails :no_sound_wood
}

test "so is one whose radii are more than 4 times apart under the bark" {
  text = every_step(60, angle => if angle == 180 { "11.5 8" } else { "40 20" })
  expect under(2, text).size == 6
  expect under(2.000001, text) fails :out_of_proportion(
    Radius { line: 4, length: 9.499999 },
    Radius { line: 1, length: 37.999999 },
  )
}

test "a radius that's all bark is refused first, at the first such line in the file" {
  text = "0 40 9\n300 12 {each("open", "5", "12")}\n60 11 9\n120 40 9\n180 40 9\n240 40 9"
  expect under(12, text) fails AllBark { radius: Radius { line: 2, length: 12 } }
  expect under(11, text) fails AllBark { radius: Radius { line: 3, length: 11 } }
  expect under(1_000_000, text) fails AllBark { radius: Radius { line: 1, length: 40 } }
}

// A tube loses the fourth power of its hollow's share, which is 21 of 28 here.
test "the loss is against the smaller outline" {
  inner = trunk_under(2, survey_of(every_step(60, _ => "30 9")))
  expect inner.bark == 2 and inner.loss() == 31.6
}

test "a drilling that has become a wound is raised if it's sunken" {
  sunken = every_step(45, angle => if angle == 90 { "22 2" } else { "32 8" })
  expect trunk_under(2, survey_of(sunken)).loss() == 60.5
}

test "the loss is the greatest in the report on a file that was subtracted by hand" (
  trunk: Trunk,
  depth: Depth,
) {
  set_time_limit(120s)
  survey = trunk.survey()
  by_hand = trunk.rows_under(depth.bark)
  if by_hand.any(row => row.radius is some(radius) and radius <= 0) {
    expect trunk_under(depth.bark, survey) fails AllBark { .. }
  } else if not is_enough(by_hand) {
    expect trunk_under(depth.bark, survey) fails :no_sound_wood | :out_of_proportion(_, _)
  } else {
    text = report(survey_of_rows(by_hand))
    label = if text.contains("Greatest loss") { "Greatest loss" } else { "Strength lost" }
    expect text.contains("{label}      {trunk_under(depth.bark, survey).loss()}%")
  }
}
