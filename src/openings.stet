// Finds the open stretches between the measured walls, for the report and the sketch.
import ./compass { Degrees, full_turn }
import ./survey { Survey }
import ./walls { walls_of }

// A stretch with no wood. As with a wall, its angles may go on past 360.
pub data Opening { from: Degrees, to: Degrees }

spec fn is_in_opening(bearing: Degrees, openings: [Opening]) -> Bool {
  openings.any(
    opening => opening.from < bearing < opening.to or opening.from < bearing + 360 < opening.to
  )
}

pub fn openings_of(survey: Survey) -> List<Opening> {
  // Every wound is in one of the openings that the report lists.
  claim every reading in survey.readings {
    if reading.is_wound() { is_in_opening(reading.bearing, result) }
  }

  walls = walls_of(survey)
  var openings = List<Opening>()
  for index, wall in walls {
    spec reached = if index < walls.size { walls[index].from } else { walls[0].from + 360 }

    invariant every reading in survey.readings {
      if reading.is_wound()
          and (walls[0].from <= reading.bearing < reached or reading.bearing + 360 < reached) {
        is_in_opening(reading.bearing, openings)
      }
    }

    to = if walls.get(index + 1) is some(next) { next.from } else { walls[0].from + full_turn }
    if wall.to < to { openings.push(Opening { from: wall.to, to }) }
  }

  openings
}
