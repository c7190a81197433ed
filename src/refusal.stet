// Tells the arborist why there's no figure, and what to do about it.
import ./bark { AllBark, Bark }
import ./compass { Degrees }
import ./decimals { exact }
import ./lines { BadLine, Mistake }
import ./reading { Length }
import ./survey { Flaw, Gap, Radius, max_gap, max_outline_gap, max_radius_ratio, min_gap }

pub fn of_line(bad: BadLine) -> Text { "line {bad.line}: {of_mistake(bad.mistake)}" }

table of_mistake(mistake: Mistake) -> Str {
  :wrong_fields  => "expected an angle, a radius, and a thickness or the word open"
  :bad_angle     => "the angle must be a number from 0 to 360"
  :bad_radius    => "the radius must be a number from 0.000001 to 1000000"
  :bad_thickness => "the thickness must be a number from 0 to the radius, or the word open"
  :too_thick     => "the sound wood is thicker than the radius (if it reaches the center, give the radius)"
  :second_header => "this is a second header: give each tree a file of its own"
}

pub fn of_survey(flaw: Flaw) -> Text {
  match flaw {
    :no_readings => "there are no readings"
    :same_angle(gap) => "lines {gap.from.line} and {gap.to.line} are at the same angle, or within {exact(min_gap)}° of it: keep one"
    :unmeasured(gap) => "too sparse: nothing was measured in {stretch(gap)}: readings must be at most {exact(max_gap)}° apart"
    :no_sound_wood => "every reading is an open wound, so there's no sound wood to assess"
    :unknown_outline(gap) => "too sparse: no radius was given in {stretch(gap)}: add one to a wound, so that radii are at most {exact(max_outline_gap)}° apart"
    :out_of_proportion(smallest, largest) => "the radius of {written(largest)} is more than {max_radius_ratio} times the {written(smallest)}: check both for a slipped decimal point"
  }
}

pub fn of_all_bark(all_bark: AllBark, bark: Bark) -> Text {
  under(bark, "nothing is left of the radius of {written(all_bark.radius)}")
}

pub fn of_survey_under_bark(flaw: Flaw, bark: Bark) -> Text { under(bark, of_survey(flaw)) }

fn under(bark: Bark, reason: Str) -> Text {
  "under the bark, with {exact(bark)} taken off, {reason}"
}

fn stretch(gap: Gap) -> Text {
  "the {exact(gap.width)}° from {exact<Degrees>(gap.from.bearing)}° to {exact<Degrees>(gap.to.bearing)}°"
}

fn written(radius: Radius) -> Text { "{exact<Length>(radius.length)} on line {radius.line}" }
