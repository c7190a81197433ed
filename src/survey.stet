// Decides whether the readings, taken together, are enough to describe a trunk.
import ./compass { Bearing, Degrees, clockwise_from, full_turn }
import ./reading { Distance, Reading }

// Readings that are closer than this are the same hole.
pub const min_gap: Degrees = 0.01
pub const max_gap: Degrees = 60

// This allows one wound without a radius among readings that are as far apart as they may be.
pub const max_outline_gap: Degrees = 120

// No radius may be more than this many times another. A slipped decimal point makes it about 10.
pub const max_radius_ratio = 4

// Readings in clockwise order from north. A section can only be built from one of these.
pub type Survey { pub readonly readings: List<Reading> }
  claim is_enough(@readings)
  claim is_in_proportion(@readings)
  claim every later in 0..@readings.size {
    every earlier in 0..later { @readings[earlier].bearing < @readings[later].bearing }
  }

pub type Flaw =
  | no_readings
  | same_angle(Gap)
  | unmeasured(Gap)
  | no_sound_wood
  | unknown_outline(Gap)
  | out_of_proportion(smallest: Radius, largest: Radius)

// A radius as it was written.
pub data Radius { line: Int, length: Distance }

// The stretch from one reading clockwise to the next.
pub data Gap { from: Reading, to: Reading, width: Degrees }

pub fn Gap.middle(self) -> Bearing { clockwise_from(@from.bearing, @width.div(2, :down)) }

// The limits are written out again here, so that a slip in a constant can't change the promise.
spec fn is_enough(readings: [Reading]) -> Bool {
  is_spaced(readings, 0.01, 60)
    and readings.any(reading => not reading.is_wound())
    and is_spaced(readings.filter(reading => reading.radius() is not none), 0.01, 120)
}

// No radius is more than 4 times another.
spec fn is_in_proportion(readings: [Reading]) -> Bool {
  every one in readings {
    every other in readings {
      if one.radius() is some(a) and other.radius() is some(b) { a <= b * 4 }
    }
  }
}

// Each step around the trunk is within the limits, including the one that crosses north.
pub spec fn is_spaced(readings: [Reading], least: Degrees, most: Degrees) -> Bool {
  readings.size > 0
    and least <= readings[0].bearing + 360 - readings[readings.size - 1].bearing <= most
    and every i in 1..readings.size {
      least <= readings[i].bearing - readings[i - 1].bearing <= most
    }
}

pub fn Survey.of(unordered: [Reading]) -> Survey {
  spec clockwise = in_order(unordered)

  // Just the sparse, contradictory and ill-proportioned sets are refused, and no reading is dropped
  // or changed.
  claim succeeds == (is_enough(clockwise) and is_in_proportion(clockwise))
  claim if succeeds { is_permutation(result.readings, unordered) }

  // Any other flaw comes before the radii's proportion.
  claim if fails flaw { (flaw is :out_of_proportion(_, _)) == is_enough(clockwise) }

  readings = in_order(unordered)
  check_enough(readings)
  check_proportion(readings)
  Survey { readings }
}

fn in_order(readings: [Reading]) -> List<Reading> {
  claim is_permutation(result, readings)
  claim every later in 0..result.size {
    every earlier in 0..later { result[earlier].bearing <= result[later].bearing }
  }

  readings.sorted_by(reading => reading.bearing)
}

fn check_enough(readings: [Reading]) {
  claim succeeds == is_enough(readings)
  claim if fails flaw { flaw is not :out_of_proportion(_, _) }

  if readings.is_empty() { fail Flaw.no_readings }
  if first_gap_outside(readings, min_gap, max_gap) is some(gap) {
    fail if gap.width < min_gap { Flaw.same_angle(gap) } else { Flaw.unmeasured(gap) }
  }

  if readings.all(reading => reading.is_wound()) { fail Flaw.no_sound_wood }
  with_radius = readings.filter(reading => reading.radius() is not none)
  if first_gap_outside(with_radius, min_gap, max_outline_gap) is some(gap) {
    fail Flaw.unknown_outline(gap)
  }
}

fn check_proportion(readings: [Reading]) {
  claim succeeds == is_in_proportion(readings)
  claim if fails flaw { flaw is :out_of_proportion(_, _) }

  (smallest, largest) = (smallest_in(readings), largest_in(readings))
  if largest.length > smallest.length * max_radius_ratio {
    fail Flaw.out_of_proportion(smallest, largest)
  }
}

pub fn Survey.smallest_radius(self) -> Distance { smallest_in(@readings).length }

pub fn Survey.largest_radius(self) -> Distance { largest_in(@readings).length }

// Of equal radii, these two give the first in the file.
fn smallest_in(readings: [Reading]) -> Radius {
  radii_in(readings).min_by(radius => (radius.length, radius.line)) else panic("there are radii")
}

fn largest_in(readings: [Reading]) -> Radius {
  radii_in(readings).max_by(radius => (radius.length, -radius.line)) else panic("there are radii")
}

pub fn radii_in(readings: [Reading]) -> List<Radius> {
  readings.filter_map(reading => Radius { line: reading.line, length: try reading.radius() })
}

fn first_gap_outside(readings: [Reading], least: Degrees, most: Degrees) -> Gap? {
  claim if readings.size > 0 { (result is none) == is_spaced(readings, least, most) }

  for index in 0..readings.size {
    gap = gap_after(readings, index)
    if not least <= gap.width <= most { return gap }
  }

  none
}

pub fn gap_after(readings: [Reading], index: Int) -> Gap {
  require 0 <= index < readings.size

  from = readings[index]
  if readings.get(index + 1) is some(to) {
    Gap { from, to, width: to.bearing - from.bearing }
  } else {
    Gap { from, to: readings[0], width: readings[0].bearing + full_turn - from.bearing }
  }
}
