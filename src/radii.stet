// Decides which radii the outline goes through. A wound that's measured to its sunken face would
// shrink the solid trunk too, and so hide some of the loss.
import ./compass { Bearing, clockwise }
import ./reading { Distance, Reading }
import ./survey { Survey }

// A raised radius is rounded up. These extra places keep that from showing, whatever the unit.
pub type FineLength = Decimal(12)

pub data OutlineRadius { bearing: Bearing, length: FineLength, is_raised: Bool }

// Clockwise, in millionths of a degree.
spec fn angle_from(from: Bearing, to: Bearing) -> Int {
  (to.units - from.units).floor_mod(360_000_000)
}

spec fn are_nearest(before: Reading, at: Bearing, after: Reading, drillings: [Reading]) -> Bool {
  every other in drillings {
    angle_from(before.bearing, at) <= angle_from(other.bearing, at)
      and angle_from(at, after.bearing) <= angle_from(at, other.bearing)
  }
}

// Whether a length, in a FineLength's units, is inside the even change. Nothing is rounded here.
spec fn is_sunken(length: Int, before: Reading, at: Bearing, after: Reading) -> Bool {
  (back, ahead) = (angle_from(before.bearing, at), angle_from(at, after.bearing))
  before.radius() is some(from)
    and after.radius() is some(to)
    and length * (back + ahead) < (from.units * ahead + to.units * back) * 1_000_000
}

// It isn't sunken, and if it was raised, then anything less would be.
spec fn is_just_far_enough(used: OutlineRadius, drillings: [Reading]) -> Bool {
  any before in drillings {
    any after in drillings {
      are_nearest(before, used.bearing, after, drillings)
        and not is_sunken(used.length.units, before, used.bearing, after)
        and (not used.is_raised or is_sunken(used.length.units - 1, before, used.bearing, after))
    }
  }
}

spec fn is_used_for(used: OutlineRadius, reading: Reading, drillings: [Reading]) -> Bool {
  written = reading.radius() else return false
  rise = used.length.units - written.units * 1_000_000
  used.bearing == reading.bearing
    and rise >= 0
    and used.is_raised == (rise > 0)
    and if reading.is_wound() { is_just_far_enough(used, drillings) } else { rise == 0 }
}

spec fn is_clockwise(readings: [Reading]) -> Bool {
  every later in 0..readings.size {
    every earlier in 0..later { readings[earlier].bearing < readings[later].bearing }
  }
}

// In clockwise order from north.
pub fn radii_of(survey: Survey) -> List<OutlineRadius> {
  spec sound = survey.readings.filter(reading => not reading.is_wound())

  // Each radius is used as it's written, but a sunken wound's is raised just to the even change.
  claim every reading in survey.readings {
    reading.radius() is none or result.any(used => is_used_for(used, reading, sound))
  }

  claim every used in result {
    survey.readings.any(reading => is_used_for(used, reading, sound))
  }

  drillings = survey.readings.filter(reading => not reading.is_wound())
  survey.readings.filter_map(reading => radius_of(reading, drillings))
}

fn radius_of(reading: Reading, drillings: [Reading]) -> OutlineRadius? {
  proved require is_clockwise(drillings)
  proved require not reading.is_wound() or drillings.all(other => other.bearing != reading.bearing)
  claim (result is none) == (reading.radius() is none)
  claim if result is some(used) { is_used_for(used, reading, drillings) }

  written = fine(try reading.radius())
  least = if reading.is_wound() {
    (before, after) = drillings_beside(reading.bearing, drillings)
    even_radius(before, reading.bearing, after)
  } else {
    written
  }

  OutlineRadius {
    bearing: reading.bearing,
    length: max(written, least),
    is_raised: written < least,
  }
}

// The nearest on each side, across north if need be. They're the same one if there's no other.
fn drillings_beside(bearing: Bearing, drillings: [Reading]) -> (Reading, Reading) {
  proved require is_clockwise(drillings), drillings.all(other => other.bearing != bearing)
  claim drillings.has(result.0) and drillings.has(result.1)
  claim are_nearest(result.0, bearing, result.1, drillings)

  next = drillings.partition_point(drilling => drilling.bearing < bearing)
  if 0 < next < drillings.size {
    (drillings[next - 1], drillings[next])
  } else {
    (drillings[drillings.size - 1], drillings[0])
  }
}

fn even_radius(before: Reading, bearing: Bearing, after: Reading) -> FineLength {
  claim not is_sunken(result.units, before, bearing, after)
  claim is_sunken(result.units - 1, before, bearing, after)

  (some(from), some(to)) = (before.radius(), after.radius()) else panic("a drilling has a radius")
  past = clockwise(before.bearing, bearing)
  width = past + clockwise(bearing, after.bearing)
  change = (fine(to) - fine(from)).mul_div_decimal(past, width, :ceiling)
  fine(from) + (change else panic("a wound isn't at a drilling's angle"))
}

fn fine(radius: Distance) -> FineLength { FineLength.units(radius.units * 1_000_000) }
