// Decides which radii the outline goes through. A wound that's measured to its sunken face would
// shrink the solid trunk too, and so hide some of the loss.
import ./reading { Bearing, Degrees, Distance, Reading, full_turn }
import ./survey { Survey }

// A raised radius is rounded up. These extra places keep that from showing, whatever the unit.
pub type FineLength = Decimal(12)

pub data OutlineRadius { bearing: Bearing, length: FineLength, is_raised: Bool }

// In clockwise order from north.
pub fn radii_of(survey: Survey) -> List<OutlineRadius> {
  drillings = survey.readings.filter(reading => not reading.is_wound())
  survey.readings.filter_map(reading => radius_of(reading, drillings))
}

fn radius_of(reading: Reading, drillings: [Reading]) -> OutlineRadius? {
  written = fine(try reading.radius())
  least = if reading.is_wound() {
    (before, after) = drillings_beside(reading.bearing, drillings)
    even_radius(before, reading.bearing, after)
  } else {
    written
  }

  OutlineRadius {
    bearing: reading.bearing,
    length: max(written, least),
    is_raised: written < least,
  }
}

// The nearest on each side, across north if need be. They're the same one if there's no other.
fn drillings_beside(bearing: Bearing, drillings: [Reading]) -> (Reading, Reading) {
  next = drillings.partition_point(drilling => drilling.bearing < bearing)
  if 0 < next < drillings.size {
    (drillings[next - 1], drillings[next])
  } else {
    (drillings[drillings.size - 1], drillings[0])
  }
}

fn even_radius(before: Reading, bearing: Bearing, after: Reading) -> FineLength {
  (some(from), some(to)) = (before.radius(), after.radius()) else panic("a drilling has a radius")
  past = clockwise(before.bearing, bearing)
  width = past + clockwise(bearing, after.bearing)
  change = (fine(to) - fine(from)).mul_div_decimal(past, width, :ceiling)
  fine(from) + (change else panic("a wound isn't at a drilling's angle"))
}

fn clockwise(from: Bearing, to: Bearing) -> Degrees {
  if from <= to { to - from } else { to + full_turn - from }
}

fn fine(radius: Distance) -> FineLength { FineLength.units(radius.units * 1_000_000) }
