// Judges a trunk against the arborist's own limit, by its loss as measured and its cautious loss.
import ./bark { UnderBark }
import ./cautious_walls { Tolerance }
import ./section { Section }
import ./strength { Assessment, Bending, Percent, greatest_printed_loss, is_greatest }

pub type Limit = Percent where 0.1 <= it <= 100

pub data Criteria { limit: Limit, tolerance: Tolerance = 0 }

pub table Verdict | words: Str {
  over            | "at or over the limit"
  under           | "under the limit"
  undecided       | "undecided"
}

// Both losses are as they're printed.
pub data Losses { measured: Percent, cautious: Percent }

pub data Judgment { losses: Losses, verdict: Verdict }

pub fn judge(
  assessment: Assessment,
  criteria: Criteria,
  under_bark: UnderBark? = none,
) -> Judgment {
  // Each loss is the greater of the two trunks'.
  spec written = losses_of(assessment, criteria.tolerance)
  claim if under_bark is some(inner) {
    peeled = losses_of(inner.assessment, criteria.tolerance)
    result.losses.measured == max(written.measured, peeled.measured)
      and result.losses.cautious == max(written.cautious, peeled.cautious)
  } else {
    result.losses == written
  }

  claim (result.verdict == :over) == (result.losses.measured >= criteria.limit)
  claim (result.verdict == :under) == (result.losses.cautious < criteria.limit)

  // Neither the cautious loss nor the verdict is ever more reassuring than some direction's loss.
  claim every bending in assessment.bendings { bending.printed_loss() <= result.losses.cautious }
  claim every bending in assessment.bendings {
    if bending.printed_loss() >= criteria.limit { result.verdict != :under }
  }

  // Nor than the loss under the bark, which is in the same report.
  claim if under_bark is some(inner) {
    inner.loss() <= result.losses.cautious
      and (inner.loss() < criteria.limit or result.verdict == :over)
  }

  var losses = losses_of(assessment, criteria.tolerance)
  if under_bark is some(inner) {
    losses = greater_of_each(losses, losses_of(inner.assessment, criteria.tolerance))
  }

  Judgment { losses, verdict: verdict_on(losses, criteria.limit) }
}

fn greater_of_each(one: Losses, other: Losses) -> Losses {
  Losses {
    measured: max(one.measured, other.measured),
    cautious: max(one.cautious, other.cautious),
  }
}

fn verdict_on(losses: Losses, limit: Limit) -> Verdict {
  if losses.measured >= limit {
    :over
  } else if losses.cautious < limit {
    :under
  } else {
    :undecided
  }
}

spec fn is_more_reassuring(one: Verdict, other: Verdict) -> Bool {
  one == :under and other != :under or one == :undecided and other == :over
}

// Giving the bark is never more reassuring than leaving it out, or than subtracting it by hand.
pub proof fn bark_never_reassures(assessment: Assessment, criteria: Criteria, inner: UnderBark) {
  claim if judge(assessment, criteria, inner) returns given
      and judge(assessment, criteria) returns left_out
      and judge(inner.assessment, criteria) returns by_hand {
    not is_more_reassuring(given.verdict, left_out.verdict)
      and not is_more_reassuring(given.verdict, by_hand.verdict)
  }
}

fn losses_of(assessment: Assessment, tolerance: Tolerance) -> Losses {
  claim is_greatest(result.measured, assessment.bendings)
  claim result.cautious == max(result.measured, loss_of_cautious_section(assessment, tolerance))

  measured = greatest_printed_loss(assessment.bendings)

  // Less wood can have a higher modulus, if what's gone was the farthest.
  cautious = max(measured, loss_of_cautious_section(assessment, tolerance))
  Losses { measured, cautious }
}

fn loss_of_cautious_section(assessment: Assessment, tolerance: Tolerance) -> Percent {
  // It's the greatest over the same directions, and against the same solid outline.
  claim match Section.cautious(assessment.survey, tolerance) {
    some(left) => is_greatest(result, bendings_of(left, assessment))
    none => result == 100
  }

  section = Section.cautious(assessment.survey, tolerance) else return 100
  greatest_printed_loss(bendings_of(section, assessment))
}

fn bendings_of(section: Section, assessment: Assessment) -> List<Bending> {
  claim result.size == assessment.bendings.size
  claim every step, measured in assessment.bendings {
    result[step].modulus == section.modulus(measured.toward)
      and result[step].solid_modulus == measured.solid_modulus
  }

  assessment.bendings.map(bending => Bending {
    ..bending,
    modulus: section.modulus(bending.toward),
  })
}
