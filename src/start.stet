// Counts a trunk's angles from one of its own readings, so that nothing depends on where north is.
import ./compass { Bearing, Degrees, clockwise, item_around }
import ./reading { Length, Reading }
import ./survey { Gap, Survey, gap_after }

// The survey is the same wherever the file's angles start. Its 0° is at `start` in the file.
pub data Turned { start: Bearing, survey: Survey }

pub fn from_own_start(survey: Survey) -> Turned {
  start = survey.readings[own_start(survey.readings)].bearing
  readings = survey.readings.map(reading => Reading {
    ..reading,
    bearing: clockwise(start, reading.bearing),
  })

  turned = Survey.of(readings) catch _ { panic("turning a trunk changes none of its gaps") }
  Turned { start, survey: turned }
}

// What a gap looks like, whatever its angle: its width, and the thickness and radius at its start.
type Look = (Degrees, Length, Int)

// Any reading would do as the start, so long as the choice goes by the trunk and not by north.
fn own_start(readings: [Reading]) -> Int {
  least_rotation(List.filled_by(readings.size, index => look_of(gap_after(readings, index))))
}

fn look_of(gap: Gap) -> Look {
  (gap.width, gap.from.thickness(), gap.from.radius()?.units else 0)
}

// Read from each start in turn, a ring spells as many words as it has items. This gives the start
// whose word would come first in a dictionary. If several tie, the ring looks the same from each.
//
// Comparing every start in full would take a billion steps on the largest file. So two candidates
// are read side by side until they differ, and the greater is out. So is each start in the part of
// it that matched, since the start that's as far into the other beats it at that same place.
fn least_rotation<T: Ordered>(ring: [T]) -> Int {
  var one = 0, other = 1
  while max(one, other) < ring.size {
    // If they never differ, the ring repeats, and each later start has been seen already.
    matched = first_difference(ring, one, other) else break
    if item_around(ring, one + matched) > item_around(ring, other + matched) {
      one += matched + 1
    } else {
      other += matched + 1
    }

    if one == other { other += 1 }
  }

  min(one, other)
}

// How many items match, reading around the ring from two starts. It's none if they all do.
fn first_difference<T: Ordered>(ring: [T], one: Int, other: Int) -> Int? {
  for offset in 0..ring.size {
    if item_around(ring, one + offset) != item_around(ring, other + offset) { return offset }
  }

  none
}
