// A cross-section, and its strength when it's bent in any direction. The origin is the point that
// the drill was aimed at, and angles are in degrees clockwise from north.
import ./cautious_walls { Tolerance, cautious_walls_of }
import ./outline { Outline, blend }
import ./survey { Survey, gap_after }
import ./walls { Wall, walls_of }

// The farthest wood can lie between two rays. On a circle that's an error of 2 parts in a million.
const max_slice_degrees = 0.25

// Three-point Gauss quadrature, as positions from 0 to 1 and their weights. It's exact for
// polynomials up to the fifth degree, and a second moment is of the fourth degree in the radius.
const samples: [(F64, F64)] = [
  (0.5 - 0.15.sqrt(), 5.0 / 18),
  (0.5, 8.0 / 18),
  (0.5 + 0.15.sqrt(), 5.0 / 18),
]

pub data Point { east: F64, north: F64 }

pub fn Point.at(angle: F64, distance: F64) -> Point {
  // A negative distance would put the point across the center, where there may be a wound.
  require distance >= 0

  Point { east: distance * angle.to_radians().sin(), north: distance * angle.to_radians().cos() }
}

pub fn Point.minus(self, other: Point) -> Point {
  Point { east: @east - other.east, north: @north - other.north }
}

pub fn Point.dot(self, other: Point) -> F64 { @east * other.east + @north * other.north }

// The wood along one line toward the center.
pub data Ray { outer: Point, inner: Point }

data Bit { at: Point, area: F64 }

// Sums of each bit's area times the products of its offsets from the balance point.
data Moments { east_east: F64 = 0, east_north: F64 = 0, north_north: F64 = 0 }

// Its figures come from its bits and nothing else, and its moments are about its own balance point.
pub type Section {
  pub readonly area: F64,
  pub readonly balance: Point,
  pub readonly rays: List<Ray>,
  moments: Moments,
  bits: ProofOnly<List<Bit>>,
}
  claim identical(@area, area_of(@bits))
  claim identical(@balance, balance_of(@bits))
  claim identical(@moments, moments_about(@balance, @bits))

// Whether a point's angle is in this range, to within a billionth of a degree for rounding.
spec fn is_between(point: Point, from: F64, to: F64) -> Bool {
  any angle: F64 {
    from - 1e-9 <= angle <= to + 1e-9 and any distance: F64 {
      distance >= 0 and identical(point, Point.at(angle, distance))
    }
  }
}

spec fn is_in_a_wall(point: Point, walls: [Wall]) -> Bool {
  walls.any(wall => is_between(point, F64(wall.from), F64(wall.to)))
}

pub fn Section.of_sound_wood(survey: Survey) -> Section {
  spec walls = walls_of(survey)

  // All the wood that's added up, and all that can be the farthest, lies in the walls.
  claim every bit in result.bits { is_in_a_wall(bit.at, walls) }
  claim every ray in result.rays {
    is_in_a_wall(ray.outer, walls) and is_in_a_wall(ray.inner, walls)
  }

  Section.of_walls(Outline.of(survey), walls_of(survey))
}

// Gives none if no wood is left.
pub fn Section.cautious(survey: Survey, tolerance: Tolerance) -> Section? {
  spec left = cautious_walls_of(survey, tolerance)
  claim (result is none) == left.all(wall => wall.from_thickness + wall.to_thickness == 0)
  claim if result is some(section) { lies_in(section, left) }

  walls = cautious_walls_of(survey, tolerance)
  if walls.all(wall => wall.is_skin()) { return none }
  Section.of_walls(Outline.of(survey), walls)
}

spec fn lies_in(section: Section, walls: [Wall]) -> Bool {
  section.bits.all(bit => is_in_a_wall(bit.at, walls))
    and section.rays.all(ray => is_in_a_wall(ray.outer, walls) and is_in_a_wall(ray.inner, walls))
}

pub fn Section.of_walls(take outline: Outline, walls: [Wall]) -> Section {
  claim lies_in(result, walls)

  var wood = Wood { outline }
  for wall in walls {
    // Beside a wound the outline can narrow while the wall doesn't, so the wood ends at the center.
    wood.add(F64(wall.from), F64(wall.to), (share, radius) => {
      min(blend(F64(wall.from_thickness), F64(wall.to_thickness), share), radius)
    })
  }

  wood.into_section()
}

pub fn Section.if_solid(survey: Survey) -> Section {
  var wood = Wood { outline: Outline.of(survey) }
  for index in 0..survey.readings.size {
    gap = gap_after(survey.readings, index)
    wood.add(F64(gap.from.bearing), F64(gap.from.bearing + gap.width), (_, radius) => radius)
  }

  wood.into_section()
}

// A modulus that wasn't a number would be passed over in the search for the weakest direction.
pub type Modulus = F64 where 0 < it <= F64.max_value()

// The section modulus for bending toward this angle or away from it. The bending axis is at right
// angles to that, through the balance point.
pub fn Section.modulus(self, toward: F64) -> Modulus {
  way = Point.at(toward, 1)

  // The inner ends count too, since they can be the farthest if half of the trunk is open.
  var farthest = 0.0
  for ray in @rays {
    farthest = max(farthest, ray.outer.minus(@balance).dot(way).abs())
    farthest = max(farthest, ray.inner.minus(@balance).dot(way).abs())
  }

  @second_moment(way) / farthest
}

// For bending this way, which has a length of 1.
pub fn Section.second_moment(self, way: Point) -> F64 {
  @moments.east_east * way.east * way.east
    + 2 * @moments.east_north * way.east * way.north
    + @moments.north_north * way.north * way.north
}

// A section that's being built.
type Wood { outline: Outline, bits: List<Bit> = [], rays: List<Ray> = [] }

// Adds the wood between two angles. `thickness` is given the share of the way from one to the
// other, and the radius there.
fn Wood.add(edit self, from: F64, to: F64, thickness: fn(F64, F64) -> F64) {
  require 0 <= from < to <= 720

  // All that's new lies between the two angles.
  claim adds_bits_between(old @bits, @bits, from, to)
  claim adds_rays_between(old @rays, @rays, from, to)

  slices =
    ((to - from) / max_slice_degrees).ceil().to_int(1, 1000) else panic("a gap is at most 60°")
  for index in 0..=slices {
    invariant adds_rays_between(old @rays, @rays, from, to)

    share = F64(index) / F64(slices)
    angle = angle_between(from, to, share)
    radius = @outline.radius_at(angle)
    inner_radius = radius - thickness(share, radius)
    @rays.push(Ray { outer: Point.at(angle, radius), inner: Point.at(angle, inner_radius) })
  }

  slice_radians = (to - from).to_radians() / F64(slices)
  for index in 0..slices {
    invariant adds_bits_between(old @bits, @bits, from, to)

    for (around, around_weight) in samples {
      prove 0 <= around <= 0.9
      share = (F64(index) + around) / F64(slices)
      angle = angle_between(from, to, share)
      radius = @outline.radius_at(angle)
      depth = thickness(share, radius)
      for (inward, inward_weight) in samples {
        distance = radius - depth * inward
        area = distance * slice_radians * around_weight * depth * inward_weight
        @bits.push(Bit { at: Point.at(angle, distance), area })
      }
    }
  }
}

spec fn adds_bits_between(before: [Bit], after: [Bit], from: F64, to: F64) -> Bool {
  every index, bit in after {
    if index < before.size { identical(bit, before[index]) } else { is_between(bit.at, from, to) }
  } and before.size <= after.size
}

spec fn adds_rays_between(before: [Ray], after: [Ray], from: F64, to: F64) -> Bool {
  every index, ray in after {
    if index < before.size {
      identical(ray, before[index])
    } else {
      is_between(ray.outer, from, to) and is_between(ray.inner, from, to)
    }
  } and before.size <= after.size
}

fn angle_between(from: F64, to: F64, share: F64) -> F64 {
  proved require 0 <= from < to <= 720, 0 <= share <= 1 + 1e-14
  claim from - 1e-9 <= result <= to + 1e-9

  blend(from, to, share)
}

fn Wood.into_section(take self) -> Section {
  balance = balance_of(@bits)
  Section {
    area: area_of(@bits),
    balance,
    moments: moments_about(balance, @bits),
    bits: proof_only(@bits),
    rays: @rays,
  }
}

fn area_of(bits: [Bit]) -> F64 { bits.sum(bit => bit.area) }

fn balance_of(bits: [Bit]) -> Point {
  area = area_of(bits)
  Point {
    east: bits.sum(bit => bit.area * bit.at.east) / area,
    north: bits.sum(bit => bit.area * bit.at.north) / area,
  }
}

fn moments_about(balance: Point, bits: [Bit]) -> Moments {
  var moments = Moments {}
  for bit in bits {
    offset = bit.at.minus(balance)
    moments.east_east += bit.area * offset.east * offset.east
    moments.east_north += bit.area * offset.east * offset.north
    moments.north_north += bit.area * offset.north * offset.north
  }

  moments
}
