// Judges a trunk against the arborist's own limit, by its loss as measured and its cautious loss.
import ./bark { UnderBark }
import ./reading { Tolerance }
import ./section { Section }
import ./strength { Assessment, Bending, Percent, greatest_printed_loss, is_greatest }
import ./survey { Survey }

pub type Limit = Percent where 0.1 <= it <= 100

// A limit is never rounded, since that could raise it.
pub fn parse_limit(text: Str) -> Limit? { Limit.of(try Percent.read(text)) }

pub data Criteria { limit: Limit, tolerance: Tolerance = 0 }

pub table Verdict | words: Str {
  over            | "at or over the limit"
  under           | "under the limit"
  undecided       | "undecided"
}

// Both losses are as they're printed.
pub data Judgment { measured: Percent, cautious: Percent, verdict: Verdict }

pub fn judge(
  survey: Survey,
  assessment: Assessment,
  criteria: Criteria,
  under_bark: UnderBark? = none,
) -> Judgment {
  spec as_written =
    max(result.measured, loss_of_cautious_section(survey, assessment, criteria.tolerance))
  claim is_greatest(result.measured, assessment.bendings)
  claim result.cautious
    == if under_bark is some(inner) { max(as_written, inner.loss) } else { as_written }
  claim (result.verdict == :over) == (result.measured >= criteria.limit)
  claim (result.verdict == :under) == (result.cautious < criteria.limit)

  // Neither the cautious loss nor the verdict is ever more reassuring than some direction's loss.
  claim every bending in assessment.bendings { bending.printed_loss() <= result.cautious }
  claim every bending in assessment.bendings {
    if bending.printed_loss() >= criteria.limit { result.verdict != :under }
  }

  // Nor than the loss under the bark, which is in the same report.
  claim if under_bark is some(inner) {
    inner.loss <= result.cautious and (inner.loss < criteria.limit or result.verdict != :under)
  }

  measured = greatest_printed_loss(assessment.bendings)

  // Less wood can have a higher modulus, if what's gone was the farthest.
  var cautious = max(measured, loss_of_cautious_section(survey, assessment, criteria.tolerance))
  if under_bark is some(inner) { cautious = max(cautious, inner.loss) }
  verdict: Verdict = if measured >= criteria.limit {
    :over
  } else if cautious < criteria.limit {
    :under
  } else {
    :undecided
  }

  Judgment { measured, cautious, verdict }
}

fn loss_of_cautious_section(
  survey: Survey,
  assessment: Assessment,
  tolerance: Tolerance,
) -> Percent {
  // It's the greatest over the same directions, and against the same solid outline.
  claim match Section.cautious(survey, tolerance) {
    some(left) => is_greatest(result, bendings_of(left, assessment))
    none => result == 100
  }

  section = Section.cautious(survey, tolerance) else return 100
  greatest_printed_loss(bendings_of(section, assessment))
}

fn bendings_of(section: Section, assessment: Assessment) -> List<Bending> {
  claim result.size == assessment.bendings.size
  claim every step, measured in assessment.bendings {
    result[step].modulus == section.modulus(measured.toward)
      and result[step].solid_modulus == measured.solid_modulus
  }

  assessment.bendings.map(bending => Bending {
    ..bending,
    modulus: section.modulus(bending.toward),
  })
}
