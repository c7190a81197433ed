// Decides where to drill next: in the gaps that have the most wood that was only assumed.
import ./outline { Outline }
import ./reading { Bearing, Degrees, full_turn }
import ./section { Section }
import ./survey { Gap, Survey, gap_after }
import ./walls { Wall, cautious_wall_in, wall_in }

const min_width: Degrees = 2
const max_places = 3

// A percentage of the whole solid area.
type Share = Decimal(2)

pub data Doubt { middle: Bearing, share: Share }

pub fn where_to_drill(survey: Survey, solid_area: F64) -> List<Doubt> {
  most_doubtful(doubts_of(survey, solid_area))
}

// One for each gap that's wide enough to drill in.
fn doubts_of(survey: Survey, solid_area: F64) -> List<Doubt> {
  outline = Outline.of(survey)
  var doubts = List<Doubt>()
  for index in 0..survey.readings.size {
    gap = gap_after(survey.readings, index)
    if gap.width < min_width { continue }
    area = area_of(wall_in(gap), outline) - area_of(cautious_wall_in(gap, 0), outline)
    doubts.push(Doubt { middle: middle_of(gap), share: rounded(100 * area / solid_area) })
  }

  doubts
}

fn area_of(wall: Wall?, outline: Outline) -> F64 {
  if wall is some(wood) { Section.of_walls(outline, [wood]).area } else { 0 }
}

fn middle_of(gap: Gap) -> Bearing { (gap.from.bearing + gap.width.div(2, :down)) % full_turn }

// Round trunks often have doubts such as 3.125. The sums' own errors are dropped first, or they'd
// send some of those up and others down.
fn rounded(percentage: F64) -> Share {
  Share.from_float(percentage.round_to(9), :half_up) else panic("a gap is a part of the whole")
}

spec fn goes_before(one: Doubt, other: Doubt) -> Bool {
  one.share > other.share or one.share == other.share and one.middle <= other.middle
}

fn most_doubtful(doubts: [Doubt]) -> List<Doubt> {
  claim result.size == min(3, doubts.count(doubt => doubt.share > 0))
  claim every listed in result { doubts.has(listed) and listed.share > 0 }
  claim every index in 1..result.size { goes_before(result[index - 1], result[index]) }

  // None that's left out should have come before one that's listed.
  claim every doubt in doubts {
    result.has(doubt) or result.all(listed => goes_before(listed, doubt))
  }

  var ranked = doubts.filter(doubt => doubt.share > 0)
  ranked.sort_by(doubt => (-doubt.share, doubt.middle))
  ranked.truncate(max_places)
  ranked
}
