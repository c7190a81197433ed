// The sound wood's modulus out to its curved faces. A Section only looks along its rays, which is
// enough for a figure, but leaves ripples that are a quarter of the allowance for a tie.
import ./outline { Outline, blend }
import ./section { Modulus, Point, Section }
import ./survey { Survey }
import ./walls { Wall, walls_of }

// Directions are grouped, so that each looks only at the wood that could be its farthest.
const sector_count = 512
const sector_degrees = 180 / F64(sector_count)

// Each doubles the digits that are right, and the first guess is within a few degrees.
const newton_steps = 3

pub type Smooth { section: Section, sectors: List<Sector> }

// The corners are measured from the balance point.
data Sector { corners: List<Point>, faces: List<Face> = [] }

pub fn Smooth.of(survey: Survey) -> Smooth {
  section = Section.of_sound_wood(survey)
  corners =
    section.rays.flat_map(ray => [ray.outer, ray.inner]).map(end => end.minus(section.balance))

  // Each half of a sector needs only some of the whole one's corners.
  var sectors: List<Sector> = [Sector { corners }]
  while sectors.size < sector_count {
    width = 90 / F64(sectors.size)
    sectors = List.filled_by(2 * sectors.size, index => Sector {
      corners: could_be_farthest(sectors[index / 2].corners, F64(index) * width, width),
    })
  }

  // A wall's inner face curves away from the wood, so only its corners can be the farthest.
  outline = Outline.of(survey)
  for wall in walls_of(survey) {
    face = Face.of(wall, outline)
    for index in sector_of(face.normals.0)..=sector_of(face.normals.1) {
      sectors[index.floor_mod(sector_count)].faces.push(face)
    }
  }

  Smooth { section, sectors }
}

pub fn Smooth.modulus(self, toward: F64) -> Modulus {
  way = Point.at(toward, 1)
  sector = @sectors[sector_of(toward).floor_mod(sector_count)]
  var farthest = 0.0
  for corner in sector.corners { farthest = max(farthest, corner.dot(way).abs()) }
  for face in sector.faces {
    if face.point_facing(toward) is some(point) {
      farthest = max(farthest, point.minus(@section.balance).dot(way).abs())
    }
  }

  @section.second_moment(way) / farthest
}

fn sector_of(toward: F64) -> Int {
  (toward / sector_degrees).floor().to_int() else panic("an angle is a modest number")
}

// A corner that's behind another at both edges of a sector is behind it all the way across.
fn could_be_farthest(corners: [Point], from: F64, width: F64) -> List<Point> {
  (first, last) = (Point.at(from, 1), Point.at(from + width, 1))
  leader = corners.max_by(corner => corner.dot(first).abs()) else panic("there's wood")
  side = if leader.dot(first) < 0 { -1.0 } else { 1.0 }
  (at_first, at_last) = (side * leader.dot(first), side * leader.dot(last))
  corners.filter(corner => corner.dot(first).abs() >= at_first or corner.dot(last).abs() >= at_last)
}

// The outside of a wall. Its radius is `radius` at `from`, and grows by `slope` each radian.
// `normals` are the ways that its two ends face.
data Face { from: F64, to: F64, radius: F64, slope: F64, normals: (F64, F64) }

fn Face.of(wall: Wall, outline: Outline) -> Face {
  (from, to) = (F64(wall.from), F64(wall.to))
  (radius, last_radius) = (outline.radius_at(from), outline.radius_at(to))
  slope = (last_radius - radius) / (to - from).to_radians()
  normals = (normal_of(from, radius, slope), normal_of(to, last_radius, slope))
  Face { from, to, radius, slope, normals }
}

fn Face.radius_at(self, angle: F64) -> F64 { @radius + @slope * (angle - @from).to_radians() }

// The way that the outline faces at an angle. This only ever turns clockwise along a wall.
fn normal_of(angle: F64, radius: F64, slope: F64) -> F64 {
  angle - (slope / radius).atan().to_degrees()
}

// Where it faces squarely toward this angle or away from it, if it does anywhere.
fn Face.point_facing(self, toward: F64) -> Point? {
  (first, last) = @normals
  normal = first + (toward - first).floor_mod(180)
  if normal > last { return none }
  var angle = blend(@from, @to, (normal - first) / (last - first))
  for _ in 0..newton_steps {
    steepness = (@slope / @radius_at(angle)).powi(2)
    angle -= (normal_of(angle, @radius_at(angle), @slope) - normal)
      / (1 + steepness / (1 + steepness))
  }

  Point.at(angle, @radius_at(angle))
}
