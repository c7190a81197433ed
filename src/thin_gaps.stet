// Finds the gaps where the wall is likely to be thinner than at any drilling.
import ./compass { Bearing, Degrees, item_around }
import ./reading { Length, Reading }
import ./survey { Gap, gap_after }

const min_width: Degrees = 20

// `total` is its two thicknesses added up.
pub data ThinGap { middle: Bearing, total: Length }

spec fn is_thin_end(end: Reading, beyond: Reading) -> Bool {
  end.finding is :sound(here)
    and beyond.finding is :sound(there)
    and here.thickness < here.radius
    and here.thickness < there.thickness
}

// Whether the gap after this reading is thin.
spec fn is_thin(readings: [Reading], index: Int) -> Bool {
  require 0 <= index < readings.size

  gap = gap_after(readings, index)
  before = readings[if index > 0 { index - 1 } else { readings.size - 1 }]
  after = gap_after(readings, if index + 1 < readings.size { index + 1 } else { 0 }).to
  gap.width >= 20 and is_thin_end(gap.from, before) and is_thin_end(gap.to, after)
}

spec fn describes(thin: ThinGap, gap: Gap) -> Bool {
  (gap.from.finding, gap.to.finding) is (:sound(first), :sound(second))
    and thin.total == first.thickness + second.thickness
    and thin.middle == gap.middle()
}

pub fn thin_gaps_of(readings: [Reading]) -> List<ThinGap> {
  claim every index in 0..readings.size {
    if is_thin(readings, index) {
      result.any(thin => describes(thin, gap_after(readings, index)))
    }
  }

  claim every thin in result {
    any index in 0..readings.size {
      is_thin(readings, index) and describes(thin, gap_after(readings, index))
    }
  }

  var gaps = List<ThinGap>()
  for index in 0..readings.size {
    if thin_gap_after(readings, index) is some(gap) { gaps.push(gap) }
  }

  gaps
}

// The wall gets thinner toward such a gap from both sides, as it does over an off-center cavity.
fn thin_gap_after(readings: [Reading], index: Int) -> ThinGap? {
  require 0 <= index < readings.size
  claim (result is not none) == is_thin(readings, index)
  claim if result is some(thin) { describes(thin, gap_after(readings, index)) }

  gap = gap_after(readings, index)
  before = item_around(readings, index - 1)
  after = item_around(readings, index + 2)
  if gap.width < min_width or not is_thinner(gap.from, before) or not is_thinner(gap.to, after) {
    return none
  }

  ThinGap { middle: gap.middle(), total: gap.from.thickness() + gap.to.thickness() }
}

fn is_thinner(end: Reading, beyond: Reading) -> Bool {
  end.finding is :sound(drilling)
    and not drilling.reaches_center()
    and drilling.thickness < beyond.thickness()
}
