import ./trunks { Trunk, every_step, survey_of }

// Through a post, the modulus is level. Past its edge, it rises as one over the angle's cosine.
test "four equal posts tie right across, and are level stretches if that makes 2°" {
  (width, is_level) = each((1.487532, false), (1.487535, true))
  text = every_step(90, at => {
    wounds = [width, 45, 89].map(angle => "{F64(at) + angle} 30 open")
    "30 6\n{F64(at) + width - 1} 30 6\n{wounds.join("\n")}"
  })

  :at(ties) = ties_of(survey_of(text)) else panic("the posts stand out")
  expect ties.all(tie => tie.is_level == is_level)
  expect ties
    .sum(tie => tie.to.toward - tie.from.toward)
    .is_near(2 * (width + 2 * (1 / 1.00001).acos().to_degrees()), 1e-7)
}

test "a direction is in a tie just when it's within 0.001% of the lowest" (trunk: Trunk) {
  set_time_limit(120s)
  survey = trunk.survey()
  smooth = Smooth.of(survey)
  samples = List.filled_by(9000, index => sample_at(smooth, F64(index) / 50))
  var lowest = copy (samples.min_by(sample => sample.modulus) else panic("there are samples"))
  for step in [2e-4, 2e-6, 2e-8] {
    nearby =
      List.filled_by(201, index => sample_at(smooth, lowest.toward + F64(index - 100) * step))
    lowest = nearby.min_by(sample => sample.modulus) else panic("there are samples")
  }

  :at(ties) = ties_of(survey) else {
    expect samples.all(sample => sample.modulus <= lowest.modulus * 1.0005)
    return
  }

  for sample in samples + [lowest] {
    expect ties.any(
      tie => (sample.toward - tie.from.toward).floor_mod(180) <= tie.to.toward - tie.from.toward
    ) == (sample.modulus <= lowest.modulus * 1.00001)
  }
}
