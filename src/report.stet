// Words the results for the arborist.
import unicode
import ./bark { UnderBark }
import ./decimals { exact }
import ./drill_next { where_to_drill }
import ./judgment { Criteria, Judgment, judge }
import ./openings { openings_of }
import ./radii { radii_of }
import ./sketch { sketch }
import ./strength { Assessment, Bending, assess, steps_per_degree }
import ./survey { Survey }

const table_step_degrees = 15

// The modulus that's shown is one that was found, and no direction has a lower one.
spec fn shows_lowest_modulus(text: Str, bendings: [Bending]) -> Bool {
  any shown in bendings {
    bendings.all(bending => shown.modulus <= bending.modulus)
      and text.contains("Section modulus    {figure(shown.modulus)}, ")
  }
}

spec fn shows_judgment(text: Str, judgment: Judgment) -> Bool {
  losses = judgment.losses
  text.contains("Cautious loss      {losses.cautious}%, against {losses.measured}% as measured\n")
    and text.contains("Verdict            {judgment.verdict.words}\n")
}

spec fn shows_under_bark(text: Str, inner: UnderBark) -> Bool {
  text.contains(
    "Under the bark     greatest loss {inner.loss()}%, with {exact(inner.bark)} taken off\n"
  )
}

pub fn report(survey: Survey, criteria: Criteria? = none, under_bark: UnderBark? = none) -> Text {
  claim shows_lowest_modulus(result, assess(survey).bendings)
  claim if criteria is some(given) {
    shows_judgment(result, judge(assess(survey), given, under_bark))
  }

  claim if under_bark is some(inner) { shows_under_bark(result, inner) }

  assessment = assess(survey)
  weakest = assessment.weakest()
  in_table = table_bendings(assessment)
  var opening = headline(assessment, weakest, under_bark)
  if has_loss_below_zero([weakest] + in_table, under_bark) { opening.add(caution) }
  if criteria is some(given) {
    opening.add("\n{against_limit(assessment, given, under_bark)}")
  }

  [opening, details(assessment), direction_table(in_table), sketch(assessment), footnote].join("\n")
}

const footnote: Text =
  "Angles are clockwise from north. Lengths are in the file's unit, and moduli in its cube.\n"

fn headline(assessment: Assessment, weakest: Bending, under_bark: UnderBark?) -> Text {
  claim shows_lowest_modulus(result, assessment.bendings)
  claim if under_bark is some(inner) { shows_under_bark(result, inner) }

  greatest = assessment.greatest_loss()
  var text = "Strength lost      {loss(weakest)} in the weakest direction\n"
  if assessment.ties is :any_direction {
    text.add("Weakest direction  any, since it's equally strong every way\n")
  } else {
    text.add("Weakest direction  bending toward {both_ways(weakest.toward)}\n")
    text.add(
      "Bending axis       {both_ways((weakest.toward + 90).floor_mod(180))}, through the balance point\n"
    )
  }

  text.add(
    "Section modulus    {figure(assessment.lowest().modulus)}, against {figure(weakest.solid_modulus)} if solid\n"
  )
  if loss(greatest) != loss(weakest) {
    text.add("Greatest loss      {loss(greatest)}, bending toward {both_ways(greatest.toward)}\n")
  }

  if under_bark is some(inner) {
    text.add(
      "Under the bark     greatest loss {inner.loss()}%, with {exact(inner.bark)} taken off\n"
    )
  }

  text
}

const caution: Text =
  "Caution            a loss is below zero because the farthest wood is now nearer the axis.\n"
    + "                   It doesn't mean that the damage has made the tree safer.\n"

fn has_loss_below_zero(shown: [Bending], under_bark: UnderBark?) -> Bool {
  shown.any(bending => bending.printed_loss() < 0) or under_bark is some(inner) and inner.loss() < 0
}

fn against_limit(assessment: Assessment, criteria: Criteria, under_bark: UnderBark?) -> Text {
  claim shows_judgment(result, judge(assessment, criteria, under_bark))

  Judgment { losses, verdict } = judge(assessment, criteria, under_bark)
  limit = exact(criteria.limit)
  var text = "Limit              {limit}%, with a tolerance of {exact(criteria.tolerance)}\n"
  text.add("Cautious loss      {losses.cautious}%, against {losses.measured}% as measured\n")
  text.add("Verdict            {verdict.words}\n")
  if verdict == :undecided {
    judged = if under_bark is some(inner) { inner.assessment } else { assessment }
    places = where_to_drill(judged).map(middle => bearing(F64(middle)))
    advice = if places.is_empty() { "no gap stands out" } else { "at {places.join(", ")}" }
    text.add("Drill next         {advice}\n")
  }

  text
}

fn details(assessment: Assessment) -> Text {
  survey = assessment.survey
  least = survey.smallest_radius()
  most = survey.largest_radius()
  range = if least == most { exact(least) } else { "{exact(least)} to {exact(most)}" }
  wounds =
    openings_of(survey).map(opening => "{bearing(F64(opening.from))} to {bearing(F64(opening.to))}")
  raised =
    radii_of(survey).filter(radius => radius.is_raised).map(radius => bearing(F64(radius.bearing)))
  var text = "Readings           {survey.readings.size}, with a radius of {range}\n"
  text.add("Open wounds        {if wounds.is_empty() { "none" } else { wounds.join(", ") }}\n")
  if not raised.is_empty() { text.add("Radius raised      at {raised.join(", ")}\n") }
  text.add(
    "Sound wood         {percent(100 * assessment.wood.area / assessment.solid.area)} of the area\n"
  )
  text.add("Balance point      {balance(assessment, F64(most))}\n")
  text
}

fn balance(assessment: Assessment, radius: F64) -> Text {
  point = assessment.wood.balance
  distance = point.east.hypot(point.north)
  if distance < radius / 10_000 { return "at the center" }
  "{figure(distance)} from the center, toward {bearing(point.east.atan2(point.north).to_degrees())}"
}

fn table_bendings(assessment: Assessment) -> List<Bending> {
  List.filled_by(
    180 / table_step_degrees,
    row => assessment.bendings[row * table_step_degrees * steps_per_degree],
  )
}

fn direction_table(bendings: [Bending]) -> Text {
  var rows: List<List<Text>> = [["Bending toward", "Modulus", "If solid", "Lost"]]
  for bending in bendings {
    rows.push([
      "{bending.toward}° or {bending.toward + 180}°",
      figure(bending.modulus),
      figure(bending.solid_modulus),
      loss(bending),
    ])
  }

  unicode.format_table(rows, [:right, :right, :right, :right])
}

fn loss(bending: Bending) -> Text { "{bending.printed_loss()}%" }

fn percent(number: F64) -> Text { "{number.round_to(1).to_fixed(1)}%" }

fn both_ways(toward: F64) -> Text { "{bearing(toward)} or {bearing(toward + 180)}" }

fn bearing(angle: F64) -> Text { "{angle.round_to(1).floor_mod(360).to_fixed(1)}°" }

// Shows at least four significant digits, whatever the unit.
fn figure(number: F64) -> Text {
  magnitude = number.log10().floor().to_int() else panic("a section's figures are positive")
  number.to_fixed(max(3 - magnitude, 0))
}
