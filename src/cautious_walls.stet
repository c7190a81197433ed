// The walls that are left if each gap is as bad as the worse of its two readings.
import ./reading { Allowance }
import ./survey { Gap, Survey, gap_after }
import ./walls { Wall, angle_after, even_wall, is_clear_of_wounds, wall_in, walls_of }

// How much a thickness may have been overread.
pub type Tolerance = Allowance

// Both thicknesses change evenly, so a wall that's no thicker at either end is no thicker between.
spec fn is_within(wall: Wall, other: Wall) -> Bool {
  wall.from == other.from
    and wall.to == other.to
    and wall.from_thickness <= other.from_thickness
    and wall.to_thickness <= other.to_thickness
}

pub fn cautious_walls_of(survey: Survey, tolerance: Tolerance) -> List<Wall> {
  // There's never wood where the measured section has none.
  claim every wall in result { walls_of(survey).any(measured => is_within(wall, measured)) }
  claim every wall in result { is_clear_of_wounds(wall, survey.readings) }

  // Each gap that should have a wall has it, and there are no others.
  claim every index in 0..survey.readings.size {
    gap = gap_after(survey.readings, index)
    is_cautious(none, gap, tolerance) or result.any(wall => is_cautious(wall, gap, tolerance))
  }

  claim every wall in result {
    any index in 0..survey.readings.size {
      is_cautious(wall, gap_after(survey.readings, index), tolerance)
    }
  }

  claim every index in 1..result.size { result[index - 1].to <= result[index].from }

  var walls = List<Wall>()
  for index in 0..survey.readings.size {
    invariant every wall in walls { wall.to <= angle_after(survey.readings, index - 1) }

    if cautious_wall_in(gap_after(survey.readings, index), tolerance) is some(wall) {
      walls.push(wall)
    }
  }

  walls
}

pub fn cautious_wall_in(gap: Gap, tolerance: Tolerance) -> Wall? {
  claim is_cautious(result, gap, tolerance)

  (:sound(first), :sound(second)) = (gap.from.finding, gap.to.finding) else return none
  if first.reaches_center() and second.reaches_center() { return wall_in(gap) }
  thickness = max(min(first.thickness, second.thickness) - tolerance, 0)
  even_wall(gap.from.bearing, gap.from.bearing + gap.width, thickness)
}

// Whether this is the wall, or the lack of one, that the cautious section should have in a gap.
spec fn is_cautious(found: Wall?, gap: Gap, tolerance: Tolerance) -> Bool {
  (:sound(first), :sound(second)) = (gap.from.finding, gap.to.finding) else return found is none
  is_solid = first.thickness == first.radius and second.thickness == second.radius
  left = min(first.thickness, second.thickness) - tolerance
  wall = found else return false
  wall.from == gap.from.bearing
    and wall.to - wall.from == gap.width
    and if is_solid {
      wall.from_thickness == first.radius and wall.to_thickness == second.radius
    } else if left <= 0 {
      wall.from_thickness == 0 and wall.to_thickness == 0
    } else {
      wall.from_thickness == left and wall.to_thickness == left
    }
}
