// Takes the bark off a trunk whose radii and thicknesses were measured from the outside of it.
import ./reading { Allowance, Drilling, Finding, Length, Reading }
import ./strength { Assessment, Percent, assess, greatest_printed_loss, is_greatest }
import ./survey { Radius, Survey, radii_in }

// The bark's thickness.
pub type Bark = Allowance

// The trunk with this much bark taken off.
pub data UnderBark { bark: Bark, assessment: Assessment }

// The greatest loss in any direction, as it's printed.
pub fn UnderBark.loss(self) -> Percent {
  claim is_greatest(result, @assessment.bendings)

  greatest_printed_loss(@assessment.bendings)
}

// A radius, as it was written, that the bark leaves nothing of.
pub data AllBark { radius: Radius }

spec fn is_all_bark(reading: Reading, bark: Bark) -> Bool {
  reading.radius() is some(radius) and radius - bark <= 0
}

// A wound has a thickness of 0, as it may in a file.
spec fn thickness_of(reading: Reading) -> Length {
  if reading.finding is :sound(drilling) { drilling.thickness } else { 0 }
}

// Whether this is the reading that subtracting by hand would give.
spec fn is_peeled(inner: Reading, written: Reading, bark: Bark) -> Bool {
  inner.line == written.line
    and inner.bearing == written.bearing
    and thickness_of(inner) == max(thickness_of(written) - bark, 0)
    and match written.radius() {
      some(radius) => inner.radius() is some(left) and left == radius - bark
      none => inner.radius() is none
    }
}

pub fn trunk_under(bark: Bark, survey: Survey) -> UnderBark {
  claim succeeds == (survey_under(bark, survey) returns _)
  claim if succeeds {
    result.bark == bark
      and survey_under(bark, survey) returns inner
      and identical(result.assessment, assess(inner))
  }

  UnderBark { bark, assessment: assess(survey_under(bark, survey)) }
}

// The trunk under the bark has to pass the same checks as any file.
fn survey_under(bark: Bark, survey: Survey) -> Survey {
  claim succeeds == (peel_all(survey.readings, bark) returns left and Survey.of(left) returns _)

  // It has each of the written readings with the bark taken off, and no others.
  claim if succeeds {
    result.readings.size == survey.readings.size and every written in survey.readings {
      result.readings.any(inner => is_peeled(inner, written, bark))
    }
  }

  Survey.of(peel_all(survey.readings, bark))
}

fn peel_all(readings: [Reading], bark: Bark) -> List<Reading> {
  claim fails == readings.any(written => is_all_bark(written, bark))
  claim if succeeds {
    result.size == readings.size
      and every index, written in readings { is_peeled(result[index], written, bark) }
  }

  too_small = radii_in(readings).filter(radius => radius.length <= bark)
  if too_small.min_by(radius => radius.line) is some(radius) { fail AllBark { radius } }
  readings.map(written => Reading { ..written, finding: peel(written.finding, bark) })
}

fn peel(finding: Finding, bark: Bark) -> Finding {
  match finding {
    :sound(drilling) if drilling.thickness > bark =>
      :sound(Drilling { radius: drilling.radius - bark, thickness: drilling.thickness - bark })
    :sound(drilling) => :wound(drilling.radius - bark)
    :wound(some(radius)) => :wound(radius - bark)
    :wound(none) => :wound(none)
  }
}
