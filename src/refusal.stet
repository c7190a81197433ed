// Tells the arborist why there's no figure, and what to do about it.
import ./reading { BadLine, Degrees }
import ./report { exact }
import ./survey { Flaw, Gap, max_gap, max_outline_gap, min_gap }

pub fn of_line(bad: BadLine) -> Text { "line {bad.line}: {bad.mistake.message}" }

pub fn of_survey(flaw: Flaw) -> Text {
  match flaw {
    :no_readings => "there are no readings"
    :same_angle(gap) => "lines {gap.from.line} and {gap.to.line} are at the same angle, or within {exact(min_gap)}° of it: keep one"
    :unmeasured(gap) => "too sparse: nothing was measured in {stretch(gap)}: readings must be at most {exact(max_gap)}° apart"
    :no_sound_wood => "every reading is an open wound, so there's no sound wood to assess"
    :unknown_outline(gap) => "too sparse: no radius was given in {stretch(gap)}: add one to a wound, so that radii are at most {exact(max_outline_gap)}° apart"
  }
}

fn stretch(gap: Gap) -> Text {
  "the {exact(gap.width)}° from {exact<Degrees>(gap.from.bearing)}° to {exact<Degrees>(gap.to.bearing)}°"
}
