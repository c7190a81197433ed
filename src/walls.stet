// Decides where around the trunk there is wood. Everything that's outside these walls is wound.
import ./reading { Degrees, Distance, Reading, full_turn }
import ./survey { Gap, Survey, gap_after }

// A stretch of wood whose thickness changes evenly with the angle. It runs clockwise, and its
// angles go on past 360 if it crosses north.
pub data Wall { from: Degrees, to: Degrees, from_thickness: Distance, to_thickness: Distance }

spec fn covers(wall: Wall, bearing: Degrees) -> Bool {
  wall.from <= bearing <= wall.to or wall.from <= bearing + 360 <= wall.to
}

spec fn misses_wounds(wall: Wall, readings: [Reading]) -> Bool {
  every reading in readings {
    if reading.is_wound() { not covers(wall, reading.bearing) }
  }
}

spec fn starts_at(wall: Wall, reading: Reading) -> Bool {
  reading.finding is :sound(drilling)
    and wall.from == reading.bearing
    and wall.from_thickness == drilling.thickness
}

spec fn has_wall(reading: Reading, walls: [Wall]) -> Bool {
  reading.is_wound() or walls.any(wall => starts_at(wall, reading))
}

pub fn walls_of(survey: Survey) -> List<Wall> {
  // No wall crosses or even touches an angle where a wound was found.
  claim every wall in result { misses_wounds(wall, survey.readings) }

  // Each drilling has a wall that starts there, as thick as was measured.
  claim every reading in survey.readings { has_wall(reading, result) }

  var walls = List<Wall>()
  for index in 0..survey.readings.size {
    if wall_after(survey, index) is some(wall) { walls.push(wall) }
  }

  walls
}

fn wall_after(survey: Survey, index: Int) -> Wall? {
  require 0 <= index < survey.readings.size
  claim if result is some(wall) { misses_wounds(wall, survey.readings) }
  claim survey.readings[index].is_wound()
    or (result is some(wall) and starts_at(wall, survey.readings[index]))

  wall_in(gap_after(survey.readings, index))
}

// A wound takes half of the gap beside it. Tapering the wall to nothing at the wound's own angle
// would shrink a wound that was marked once to a hairline, and so close it.
fn wall_in(gap: Gap) -> Wall? {
  claim (result is none) == (gap.from.is_wound() and gap.to.is_wound())
  claim if result is some(wall) and gap.width > 0 and (gap.from.is_wound() or gap.to.is_wound()) {
    (wall.to - wall.from) * 2 <= gap.width and wall.from_thickness == wall.to_thickness
  }

  start: Degrees = gap.from.bearing
  end = start + gap.width
  half = gap.width.div(2, :down)
  match (gap.from.finding, gap.to.finding) {
    (:sound(first), :sound(second)) => Wall {
      from: start,
      to: end,
      from_thickness: first.thickness,
      to_thickness: second.thickness,
    }
    (:sound(drilling), :wound(_)) => even_wall(start, start + half, drilling.thickness)
    (:wound(_), :sound(drilling)) => even_wall(end - half, end, drilling.thickness)
    (:wound(_), :wound(_)) => none
  }
}

fn even_wall(from: Degrees, to: Degrees, thickness: Distance) -> Wall {
  Wall { from, to, from_thickness: thickness, to_thickness: thickness }
}

// A stretch with no wood. As with a wall, its angles may go on past 360.
pub data Opening { from: Degrees, to: Degrees }

pub fn openings_of(survey: Survey) -> List<Opening> {
  walls = walls_of(survey)
  var openings = List<Opening>()
  for index, wall in walls {
    to = if walls.get(index + 1) is some(next) { next.from } else { walls[0].from + full_turn }
    if wall.to < to { openings.push(Opening { from: wall.to, to }) }
  }

  openings
}
