// Weighs each gap by how much of its wood was only assumed.
import ./cautious_walls { cautious_wall_in }
import ./compass { Bearing, Degrees }
import ./outline { Outline }
import ./section { Section }
import ./strength { Assessment }
import ./survey { gap_after }
import ./walls { Wall, wall_in }

const min_width: Degrees = 2

// A percentage of the whole solid area.
pub type Share = Decimal(2)

pub data Doubt { middle: Bearing, share: Share }

// One for each gap that's wide enough to drill in.
pub fn doubts_of(assessment: Assessment) -> List<Doubt> {
  survey = assessment.survey
  outline = Outline.of(survey)
  var doubts = List<Doubt>()
  for index in 0..survey.readings.size {
    gap = gap_after(survey.readings, index)
    if gap.width < min_width { continue }
    area = area_of(wall_in(gap), outline) - area_of(cautious_wall_in(gap, 0), outline)
    doubts.push(Doubt { middle: gap.middle(), share: rounded(100 * area / assessment.solid.area) })
  }

  doubts
}

fn area_of(wall: Wall?, outline: Outline) -> F64 {
  if wall is some(wood) { Section.of_walls(outline, [wood]).area } else { 0 }
}

// Round trunks often have doubts such as 3.125. The sums' own errors are dropped first, or they'd
// send some of those up and others down.
fn rounded(percentage: F64) -> Share {
  Share.from_float(percentage.round_to(9), :half_up) else panic("a gap is a part of the whole")
}

spec fn goes_before(one: Doubt, other: Doubt) -> Bool {
  one.share > other.share or one.share == other.share and one.middle <= other.middle
}

// Every doubt above 0.00, with the greatest first.
pub fn ranked(doubts: [Doubt]) -> List<Doubt> {
  claim result.size == doubts.count(doubt => doubt.share > 0)
  claim every listed in result { doubts.has(listed) and listed.share > 0 }
  claim every doubt in doubts { doubt.share <= 0 or result.has(doubt) }
  claim every later in 0..result.size {
    every earlier in 0..later { goes_before(result[earlier], result[later]) }
  }

  doubts.filter(doubt => doubt.share > 0).sorted_by(doubt => (-doubt.share, doubt.middle))
}
