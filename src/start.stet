// Counts a trunk's angles from one of its own readings, so that nothing depends on where north is.
import ./reading { Bearing, Reading, full_turn }
import ./survey { Survey, gap_after }

// The survey is the same wherever the file's angles start. Its 0° is at `start` in the file.
pub data Turned { start: Bearing, survey: Survey }

pub fn from_own_start(survey: Survey) -> Turned {
  start = survey.readings[own_start(survey.readings)].bearing
  readings = survey.readings.map(reading => Reading {
    ..reading,
    bearing: (reading.bearing + full_turn - start) % full_turn,
  })

  turned = Survey.of(readings) catch _ { panic("turning a trunk changes none of its gaps") }
  Turned { start, survey: turned }
}

// The index from which the gaps, read clockwise, would come first in a dictionary. If several tie,
// the trunk looks the same from each.
fn own_start(readings: [Reading]) -> Int {
  size = readings.size
  keys = List.filled_by(size, index => {
    gap = gap_after(readings, index)
    (gap.width, gap.from.thickness(), gap.from.radius()?.units else 0)
  })

  // When one of two starts loses, so does each that's in the part of it that matched.
  var one = 0, other = 1, matched = 0
  while one < size and other < size and matched < size {
    (ours, theirs) = (keys[(one + matched) % size], keys[(other + matched) % size])
    matched += 1
    if ours == theirs { continue }
    if ours > theirs { one += matched } else { other += matched }
    if one == other { other += 1 }
    matched = 0
  }

  min(one, other)
}
