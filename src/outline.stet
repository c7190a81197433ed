// The outside of the trunk, as if it were solid.
import ./radii { radii_of }
import ./survey { Survey }

data Corner { angle: F64, radius: F64 }

// The corners are in order. The last is repeated before 0 and the first after 360.
pub type Outline { corners: List<Corner> }

pub fn Outline.of(survey: Survey) -> Outline {
  var corners = radii_of(survey)
    .map(radius => Corner { angle: F64(radius.bearing), radius: F64(radius.length) })
  [first, .., last] = corners else panic("a survey has at least three radii")
  corners.insert(0, Corner { ..last, angle: last.angle - 360 })
  corners.push(Corner { ..first, angle: first.angle + 360 })
  Outline { corners }
}

// The radius changes evenly with the angle. So equal radii make a circle, and unlike a spline, the
// outline never bulges past the measurements.
pub fn Outline.radius_at(self, degrees: F64) -> F64 {
  require degrees >= 0

  angle = degrees.floor_mod(360)
  next = @corners.partition_point(corner => corner.angle <= angle)
  before = @corners[next - 1]
  after = @corners[next]
  blend(before.radius, after.radius, (angle - before.angle) / (after.angle - before.angle))
}

// The value that's this share of the way from one to the other.
pub fn blend(from: F64, to: F64, share: F64) -> F64 { from + (to - from) * share }
