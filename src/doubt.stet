// Decides where to drill next: where the wall is likely to be thinnest, and then in the gaps that
// have the most wood that was only assumed.
import ./compass { Bearing, Degrees, item_around }
import ./outline { Outline }
import ./reading { Length, Reading }
import ./section { Section }
import ./strength { Assessment }
import ./survey { Gap, gap_after }
import ./walls { Wall, cautious_wall_in, wall_in }

const min_width: Degrees = 2
const min_thin_width: Degrees = 20
const max_places = 3

// A percentage of the whole solid area.
type Share = Decimal(2)

data Doubt { middle: Bearing, share: Share }

// `total` is its two thicknesses added up.
data ThinGap { middle: Bearing, total: Length }

spec fn is_thin_end(end: Reading, beyond: Reading) -> Bool {
  end.finding is :sound(here)
    and beyond.finding is :sound(there)
    and here.thickness < here.radius
    and here.thickness < there.thickness
}

// Whether the gap after this reading is thin.
spec fn is_thin(readings: [Reading], index: Int) -> Bool {
  require 0 <= index < readings.size

  gap = gap_after(readings, index)
  before = readings[if index > 0 { index - 1 } else { readings.size - 1 }]
  after = gap_after(readings, if index + 1 < readings.size { index + 1 } else { 0 }).to
  gap.width >= 20 and is_thin_end(gap.from, before) and is_thin_end(gap.to, after)
}

spec fn describes(thin: ThinGap, gap: Gap) -> Bool {
  (gap.from.finding, gap.to.finding) is (:sound(first), :sound(second))
    and thin.total == first.thickness + second.thickness
    and thin.middle == gap.middle()
}

pub fn where_to_drill(assessment: Assessment) -> List<Bearing> {
  // If there's a thin gap, the thinnest is first, whatever its doubt.
  spec thin = thin_gaps_of(assessment.survey.readings)
  claim thin.is_empty() or any first in thin {
    result.first() == first.middle and every other in thin {
      first.total < other.total or first.total == other.total and first.middle <= other.middle
    }
  }

  thinnest = thin_gaps_of(assessment.survey.readings).min_by(gap => (gap.total, gap.middle))
  doubtful = most_doubtful(doubts_of(assessment)).map(doubt => doubt.middle)
  first = thinnest?.middle else return doubtful
  var places = [first] + doubtful.filter(middle => middle != first)
  places.truncate(max_places)
  places
}

fn thin_gaps_of(readings: [Reading]) -> List<ThinGap> {
  claim every index in 0..readings.size {
    if is_thin(readings, index) {
      result.any(thin => describes(thin, gap_after(readings, index)))
    }
  }

  claim every thin in result {
    any index in 0..readings.size {
      is_thin(readings, index) and describes(thin, gap_after(readings, index))
    }
  }

  var gaps = List<ThinGap>()
  for index in 0..readings.size {
    if thin_gap_after(readings, index) is some(gap) { gaps.push(gap) }
  }

  gaps
}

// The wall gets thinner toward such a gap from both sides, as it does over an off-center cavity.
fn thin_gap_after(readings: [Reading], index: Int) -> ThinGap? {
  require 0 <= index < readings.size
  claim (result is not none) == is_thin(readings, index)
  claim if result is some(thin) { describes(thin, gap_after(readings, index)) }

  gap = gap_after(readings, index)
  before = item_around(readings, index - 1)
  after = item_around(readings, index + 2)
  if gap.width < min_thin_width
      or not is_thinner(gap.from, before)
      or not is_thinner(gap.to, after) {
    return none
  }

  ThinGap { middle: gap.middle(), total: gap.from.thickness() + gap.to.thickness() }
}

fn is_thinner(end: Reading, beyond: Reading) -> Bool {
  end.finding is :sound(drilling)
    and not drilling.reaches_center()
    and drilling.thickness < beyond.thickness()
}

// One for each gap that's wide enough to drill in.
fn doubts_of(assessment: Assessment) -> List<Doubt> {
  survey = assessment.survey
  outline = Outline.of(survey)
  var doubts = List<Doubt>()
  for index in 0..survey.readings.size {
    gap = gap_after(survey.readings, index)
    if gap.width < min_width { continue }
    area = area_of(wall_in(gap), outline) - area_of(cautious_wall_in(gap, 0), outline)
    doubts.push(Doubt { middle: gap.middle(), share: rounded(100 * area / assessment.solid.area) })
  }

  doubts
}

fn area_of(wall: Wall?, outline: Outline) -> F64 {
  if wall is some(wood) { Section.of_walls(outline, [wood]).area } else { 0 }
}

// Round trunks often have doubts such as 3.125. The sums' own errors are dropped first, or they'd
// send some of those up and others down.
fn rounded(percentage: F64) -> Share {
  Share.from_float(percentage.round_to(9), :half_up) else panic("a gap is a part of the whole")
}

spec fn goes_before(one: Doubt, other: Doubt) -> Bool {
  one.share > other.share or one.share == other.share and one.middle <= other.middle
}

fn most_doubtful(doubts: [Doubt]) -> List<Doubt> {
  claim result.size == min(3, doubts.count(doubt => doubt.share > 0))
  claim every listed in result { doubts.has(listed) and listed.share > 0 }
  claim every index in 1..result.size { goes_before(result[index - 1], result[index]) }

  // None that's left out should have come before one that's listed.
  claim every doubt in doubts {
    result.has(doubt) or result.all(listed => goes_before(listed, doubt))
  }

  var ranked = doubts.filter(doubt => doubt.share > 0)
  ranked.sort_by(doubt => (-doubt.share, doubt.middle))
  ranked.truncate(max_places)
  ranked
}
