// Decides where to drill next: in the thinnest thin gap, and then in those with the most doubt.
import ./compass { Bearing }
import ./doubt { doubts_of, ranked }
import ./strength { Assessment }
import ./thin_gaps { thin_gaps_of }

const max_places = 3

pub fn where_to_drill(assessment: Assessment) -> List<Bearing> {
  spec thin = thin_gaps_of(assessment.survey.readings)
  spec by_doubt = ranked(doubts_of(assessment)).map(doubt => doubt.middle)

  // If there's a thin gap, the thinnest is first, whatever its doubt.
  claim thin.is_empty() or any first in thin {
    result.first() == first.middle and every other in thin {
      first.total < other.total or first.total == other.total and first.middle <= other.middle
    }
  }

  // The greatest of the other doubts make it up to three places.
  claim if thin.is_empty() {
    result == by_doubt.first_items(3)
  } else {
    result[1..] == by_doubt.filter(middle => middle != result[0]).first_items(2)
  }

  var places = ranked(doubts_of(assessment)).map(doubt => doubt.middle)
  if thin_gaps_of(assessment.survey.readings).min_by(gap => (gap.total, gap.middle))
      is some(thinnest) {
    places = [thinnest.middle] + places.filter(middle => middle != thinnest.middle)
  }

  places.truncate(max_places)
  places
}
