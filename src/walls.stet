// Decides where around the trunk there is wood. Everything that's outside these walls is wound.
import ./compass { Degrees }
import ./reading { Length, Reading }
import ./survey { Gap, Survey, gap_after }

// A stretch of wood whose thickness changes evenly with the angle. It runs clockwise, and its
// angles go on past 360 if it crosses north.
pub data Wall { from: Degrees, to: Degrees, from_thickness: Thickness, to_thickness: Thickness }

// Only a cautious wall can be 0 thick. That's a skin, which has no area but can be the farthest
// wood.
pub type Thickness = Length where it >= 0

pub fn Wall.is_skin(self) -> Bool { @from_thickness == 0 and @to_thickness == 0 }

spec fn covers(wall: Wall, bearing: Degrees) -> Bool {
  wall.from <= bearing <= wall.to or wall.from <= bearing + 360 <= wall.to
}

spec fn misses_wounds(wall: Wall, readings: [Reading]) -> Bool {
  every reading in readings {
    if reading.is_wound() { not covers(wall, reading.bearing) }
  }
}

spec fn starts_at(wall: Wall, reading: Reading) -> Bool {
  reading.finding is :sound(drilling)
    and wall.from == reading.bearing
    and wall.from_thickness == drilling.thickness
}

spec fn has_wall(reading: Reading, walls: [Wall]) -> Bool {
  reading.is_wound() or walls.any(wall => starts_at(wall, reading))
}

// The angles of a reading's neighbors, which go below 0 or past 360 if they're across north.
spec fn angle_before(readings: [Reading], index: Int) -> Degrees {
  if index > 0 { readings[index - 1].bearing } else { readings[readings.size - 1].bearing - 360 }
}

pub spec fn angle_after(readings: [Reading], index: Int) -> Degrees {
  if index + 1 < readings.size { readings[index + 1].bearing } else { readings[0].bearing + 360 }
}

// A wound's whole width is from halfway to one neighbor to halfway to the other. Angles are doubled
// here, so that the halves are exact.
pub spec fn is_clear_of_wounds(wall: Wall, readings: [Reading]) -> Bool {
  every index, reading in readings {
    start = angle_before(readings, index) + reading.bearing
    end = reading.bearing + angle_after(readings, index)
    if reading.is_wound() {
      (wall.to * 2 <= start or end <= wall.from * 2)
        and ((wall.to - 360) * 2 <= start or end <= (wall.from - 360) * 2)
        and ((wall.to + 360) * 2 <= start or end <= (wall.from + 360) * 2)
    }
  }
}

// Whether this is all the wood between a reading and the next. A half may be rounded down.
spec fn fills_gap(wall: Wall, readings: [Reading], index: Int) -> Bool {
  start = readings[index].bearing
  end = angle_after(readings, index)
  next = readings[if index + 1 < readings.size { index + 1 } else { 0 }]
  is_half = end - start - 0.000001 <= (wall.to - wall.from) * 2 <= end - start
  thicknesses = (wall.from_thickness, wall.to_thickness)
  match (readings[index].finding, next.finding) {
    (:sound(first), :sound(second)) =>
      wall.from == start and wall.to == end and thicknesses == (first.thickness, second.thickness)
    (:sound(only), :wound(_)) =>
      wall.from == start and is_half and thicknesses == (only.thickness, only.thickness)
    (:wound(_), :sound(only)) =>
      wall.to == end and is_half and thicknesses == (only.thickness, only.thickness)
    (:wound(_), :wound(_)) => false
  }
}

spec fn is_between_wounds(readings: [Reading], index: Int) -> Bool {
  readings[index].is_wound()
    and readings[if index + 1 < readings.size { index + 1 } else { 0 }].is_wound()
}

pub fn walls_of(survey: Survey) -> List<Wall> {
  // No wall crosses or even touches an angle where a wound was found.
  claim every wall in result { misses_wounds(wall, survey.readings) }

  // Nor is there a wall anywhere else in a wound's width.
  claim every wall in result { is_clear_of_wounds(wall, survey.readings) }

  // Each drilling has a wall that starts there, as thick as was measured.
  claim every reading in survey.readings { has_wall(reading, result) }

  // All the rest of the way around has its wall.
  claim every index in 0..survey.readings.size {
    is_between_wounds(survey.readings, index)
      or result.any(wall => fills_gap(wall, survey.readings, index))
  }

  // The walls go clockwise for one turn at most, so no wood is counted twice.
  claim result.size > 0 and result[0].from < 360
  claim every wall in result { 0 <= wall.from < wall.to <= result[0].from + 360 }
  claim every index in 1..result.size { result[index - 1].to <= result[index].from }

  var walls = List<Wall>()
  for index in 0..survey.readings.size {
    invariant every wall in walls {
      survey.readings[0].bearing <= wall.from < wall.to <= angle_after(survey.readings, index - 1)
    }

    if wall_after(survey, index) is some(wall) { walls.push(wall) }
  }

  walls
}

fn wall_after(survey: Survey, index: Int) -> Wall? {
  require 0 <= index < survey.readings.size
  claim (result is none) == is_between_wounds(survey.readings, index)
  claim if result is some(wall) { fills_gap(wall, survey.readings, index) }
  claim if result is some(wall) {
    survey.readings[index].bearing <= wall.from < wall.to <= angle_after(survey.readings, index)
  }

  claim if result is some(wall) { misses_wounds(wall, survey.readings) }
  claim if result is some(wall) { is_clear_of_wounds(wall, survey.readings) }
  claim survey.readings[index].is_wound()
    or (result is some(wall) and starts_at(wall, survey.readings[index]))

  wall_in(gap_after(survey.readings, index))
}

// A wound takes half of the gap beside it. Tapering the wall to nothing at the wound's own angle
// would shrink a wound that was marked once to a hairline, and so close it.
pub fn wall_in(gap: Gap) -> Wall? {
  claim (result is none) == (gap.from.is_wound() and gap.to.is_wound())
  claim if result is some(wall) and gap.width > 0 and (gap.from.is_wound() or gap.to.is_wound()) {
    (wall.to - wall.from) * 2 <= gap.width and wall.from_thickness == wall.to_thickness
  }

  start: Degrees = gap.from.bearing
  end = start + gap.width
  half = gap.width.div(2, :down)
  match (gap.from.finding, gap.to.finding) {
    (:sound(first), :sound(second)) => Wall {
      from: start,
      to: end,
      from_thickness: first.thickness,
      to_thickness: second.thickness,
    }
    (:sound(drilling), :wound(_)) => even_wall(start, start + half, drilling.thickness)
    (:wound(_), :sound(drilling)) => even_wall(end - half, end, drilling.thickness)
    (:wound(_), :wound(_)) => none
  }
}

pub fn even_wall(from: Degrees, to: Degrees, thickness: Thickness) -> Wall {
  Wall { from, to, from_thickness: thickness, to_thickness: thickness }
}
