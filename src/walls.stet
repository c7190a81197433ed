// Decides where around the trunk there is wood. Everything that's outside these walls is wound.
import ./compass { Degrees, full_turn }
import ./reading { Length, Reading, Tolerance }
import ./survey { Gap, Survey, gap_after }

// A stretch of wood whose thickness changes evenly with the angle. It runs clockwise, and its
// angles go on past 360 if it crosses north.
pub data Wall { from: Degrees, to: Degrees, from_thickness: Thickness, to_thickness: Thickness }

// Only a cautious wall can be 0 thick. That's a skin, which has no area but can be the farthest
// wood.
pub type Thickness = Length where it >= 0

pub fn Wall.is_skin(self) -> Bool { @from_thickness == 0 and @to_thickness == 0 }

spec fn covers(wall: Wall, bearing: Degrees) -> Bool {
  wall.from <= bearing <= wall.to or wall.from <= bearing + 360 <= wall.to
}

spec fn misses_wounds(wall: Wall, readings: [Reading]) -> Bool {
  every reading in readings {
    if reading.is_wound() { not covers(wall, reading.bearing) }
  }
}

spec fn starts_at(wall: Wall, reading: Reading) -> Bool {
  reading.finding is :sound(drilling)
    and wall.from == reading.bearing
    and wall.from_thickness == drilling.thickness
}

spec fn has_wall(reading: Reading, walls: [Wall]) -> Bool {
  reading.is_wound() or walls.any(wall => starts_at(wall, reading))
}

// The angles of a reading's neighbors, which go below 0 or past 360 if they're across north.
spec fn angle_before(readings: [Reading], index: Int) -> Degrees {
  if index > 0 { readings[index - 1].bearing } else { readings[readings.size - 1].bearing - 360 }
}

spec fn angle_after(readings: [Reading], index: Int) -> Degrees {
  if index + 1 < readings.size { readings[index + 1].bearing } else { readings[0].bearing + 360 }
}

// A wound's whole width is from halfway to one neighbor to halfway to the other. Angles are doubled
// here, so that the halves are exact.
pub spec fn is_clear_of_wounds(wall: Wall, readings: [Reading]) -> Bool {
  every index, reading in readings {
    start = angle_before(readings, index) + reading.bearing
    end = reading.bearing + angle_after(readings, index)
    if reading.is_wound() {
      (wall.to * 2 <= start or end <= wall.from * 2)
        and ((wall.to - 360) * 2 <= start or end <= (wall.from - 360) * 2)
        and ((wall.to + 360) * 2 <= start or end <= (wall.from + 360) * 2)
    }
  }
}

// Whether this is all the wood between a reading and the next. A half may be rounded down.
spec fn fills_gap(wall: Wall, readings: [Reading], index: Int) -> Bool {
  start = readings[index].bearing
  end = angle_after(readings, index)
  next = readings[if index + 1 < readings.size { index + 1 } else { 0 }]
  is_half = end - start - 0.000001 <= (wall.to - wall.from) * 2 <= end - start
  thicknesses = (wall.from_thickness, wall.to_thickness)
  match (readings[index].finding, next.finding) {
    (:sound(first), :sound(second)) =>
      wall.from == start and wall.to == end and thicknesses == (first.thickness, second.thickness)
    (:sound(only), :wound(_)) =>
      wall.from == start and is_half and thicknesses == (only.thickness, only.thickness)
    (:wound(_), :sound(only)) =>
      wall.to == end and is_half and thicknesses == (only.thickness, only.thickness)
    (:wound(_), :wound(_)) => false
  }
}

spec fn is_between_wounds(readings: [Reading], index: Int) -> Bool {
  readings[index].is_wound()
    and readings[if index + 1 < readings.size { index + 1 } else { 0 }].is_wound()
}

pub fn walls_of(survey: Survey) -> List<Wall> {
  // No wall crosses or even touches an angle where a wound was found.
  claim every wall in result { misses_wounds(wall, survey.readings) }

  // Nor is there a wall anywhere else in a wound's width.
  claim every wall in result { is_clear_of_wounds(wall, survey.readings) }

  // Each drilling has a wall that starts there, as thick as was measured.
  claim every reading in survey.readings { has_wall(reading, result) }

  // All the rest of the way around has its wall.
  claim every index in 0..survey.readings.size {
    is_between_wounds(survey.readings, index)
      or result.any(wall => fills_gap(wall, survey.readings, index))
  }

  // The walls go clockwise for one turn at most, so no wood is counted twice.
  claim result.size > 0 and result[0].from < 360
  claim every wall in result { 0 <= wall.from < wall.to <= result[0].from + 360 }
  claim every index in 1..result.size { result[index - 1].to <= result[index].from }

  var walls = List<Wall>()
  for index in 0..survey.readings.size {
    invariant every wall in walls {
      survey.readings[0].bearing <= wall.from < wall.to <= angle_after(survey.readings, index - 1)
    }

    if wall_after(survey, index) is some(wall) { walls.push(wall) }
  }

  walls
}

fn wall_after(survey: Survey, index: Int) -> Wall? {
  require 0 <= index < survey.readings.size
  claim (result is none) == is_between_wounds(survey.readings, index)
  claim if result is some(wall) { fills_gap(wall, survey.readings, index) }
  claim if result is some(wall) {
    survey.readings[index].bearing <= wall.from < wall.to <= angle_after(survey.readings, index)
  }

  claim if result is some(wall) { misses_wounds(wall, survey.readings) }
  claim if result is some(wall) { is_clear_of_wounds(wall, survey.readings) }
  claim survey.readings[index].is_wound()
    or (result is some(wall) and starts_at(wall, survey.readings[index]))

  wall_in(gap_after(survey.readings, index))
}

// A wound takes half of the gap beside it. Tapering the wall to nothing at the wound's own angle
// would shrink a wound that was marked once to a hairline, and so close it.
pub fn wall_in(gap: Gap) -> Wall? {
  claim (result is none) == (gap.from.is_wound() and gap.to.is_wound())
  claim if result is some(wall) and gap.width > 0 and (gap.from.is_wound() or gap.to.is_wound()) {
    (wall.to - wall.from) * 2 <= gap.width and wall.from_thickness == wall.to_thickness
  }

  start: Degrees = gap.from.bearing
  end = start + gap.width
  half = gap.width.div(2, :down)
  match (gap.from.finding, gap.to.finding) {
    (:sound(first), :sound(second)) => Wall {
      from: start,
      to: end,
      from_thickness: first.thickness,
      to_thickness: second.thickness,
    }
    (:sound(drilling), :wound(_)) => even_wall(start, start + half, drilling.thickness)
    (:wound(_), :sound(drilling)) => even_wall(end - half, end, drilling.thickness)
    (:wound(_), :wound(_)) => none
  }
}

fn even_wall(from: Degrees, to: Degrees, thickness: Thickness) -> Wall {
  Wall { from, to, from_thickness: thickness, to_thickness: thickness }
}

// Both thicknesses change evenly, so a wall that's no thicker at either end is no thicker between.
spec fn is_within(wall: Wall, other: Wall) -> Bool {
  wall.from == other.from
    and wall.to == other.to
    and wall.from_thickness <= other.from_thickness
    and wall.to_thickness <= other.to_thickness
}

// The wood that's left if each gap is as bad as the worse of its two readings.
pub fn cautious_walls_of(survey: Survey, tolerance: Tolerance) -> List<Wall> {
  // There's never wood where the measured section has none.
  claim every wall in result { walls_of(survey).any(measured => is_within(wall, measured)) }
  claim every wall in result { is_clear_of_wounds(wall, survey.readings) }

  // Each gap that should have a wall has it, and there are no others.
  claim every index in 0..survey.readings.size {
    gap = gap_after(survey.readings, index)
    is_cautious(none, gap, tolerance) or result.any(wall => is_cautious(wall, gap, tolerance))
  }

  claim every wall in result {
    any index in 0..survey.readings.size {
      is_cautious(wall, gap_after(survey.readings, index), tolerance)
    }
  }

  claim every index in 1..result.size { result[index - 1].to <= result[index].from }

  var walls = List<Wall>()
  for index in 0..survey.readings.size {
    invariant every wall in walls { wall.to <= angle_after(survey.readings, index - 1) }

    if cautious_wall_in(gap_after(survey.readings, index), tolerance) is some(wall) {
      walls.push(wall)
    }
  }

  walls
}

pub fn cautious_wall_in(gap: Gap, tolerance: Tolerance) -> Wall? {
  claim is_cautious(result, gap, tolerance)

  (:sound(first), :sound(second)) = (gap.from.finding, gap.to.finding) else return none
  if first.reaches_center() and second.reaches_center() { return wall_in(gap) }
  thickness = max(min(first.thickness, second.thickness) - tolerance, 0)
  even_wall(gap.from.bearing, gap.from.bearing + gap.width, thickness)
}

// Whether this is the wall, or the lack of one, that the cautious section should have in a gap.
spec fn is_cautious(found: Wall?, gap: Gap, tolerance: Tolerance) -> Bool {
  (:sound(first), :sound(second)) = (gap.from.finding, gap.to.finding) else return found is none
  is_solid = first.thickness == first.radius and second.thickness == second.radius
  left = min(first.thickness, second.thickness) - tolerance
  wall = found else return false
  wall.from == gap.from.bearing
    and wall.to - wall.from == gap.width
    and if is_solid {
      wall.from_thickness == first.radius and wall.to_thickness == second.radius
    } else if left <= 0 {
      wall.from_thickness == 0 and wall.to_thickness == 0
    } else {
      wall.from_thickness == left and wall.to_thickness == left
    }
}

// A stretch with no wood. As with a wall, its angles may go on past 360.
pub data Opening { from: Degrees, to: Degrees }

spec fn is_in_opening(bearing: Degrees, openings: [Opening]) -> Bool {
  openings.any(
    opening => opening.from < bearing < opening.to or opening.from < bearing + 360 < opening.to
  )
}

pub fn openings_of(survey: Survey) -> List<Opening> {
  // Every wound is in one of the openings that the report lists.
  claim every reading in survey.readings {
    if reading.is_wound() { is_in_opening(reading.bearing, result) }
  }

  walls = walls_of(survey)
  var openings = List<Opening>()
  for index, wall in walls {
    spec reached = if index < walls.size { walls[index].from } else { walls[0].from + 360 }

    invariant every reading in survey.readings {
      if reading.is_wound()
          and (walls[0].from <= reading.bearing < reached or reading.bearing + 360 < reached) {
        is_in_opening(reading.bearing, openings)
      }
    }

    to = if walls.get(index + 1) is some(next) { next.from } else { walls[0].from + full_turn }
    if wall.to < to { openings.push(Opening { from: wall.to, to }) }
  }

  openings
}
