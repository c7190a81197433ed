// A second slow model, which calls nothing of the program's. It traces each piece of wood as a
// polygon and applies the shoelace formulas, so unlike the grid it's as good on the thinnest shell.
import ./rows { Row }

// Each half of the gap between two readings has this many edges, outside and inside.
const edges = 200

pub type Shape {
  // Positions are measured from the first corner. From the trunk's center, the sums for a speck of
  // wood would cancel out and leave mostly rounding errors.
  origin: (F64, F64) = (0, 0),
  corners: List<(F64, F64)> = [],

  // The outer faces of the walls that a tolerance has taken, measured from the trunk's center.
  skin: List<(F64, F64)> = [],

  // The most that an edge of the wood can bulge between two angles a quarter of a degree apart.
  bulge: F64 = 0,

  // The integrals of 1, x, y, x², xy and y² over the wood, where x is east and y is north.
  pub readonly area: F64 = 0,
  x: F64 = 0,
  y: F64 = 0,
  xx: F64 = 0,
  xy: F64 = 0,
  yy: F64 = 0,
}

pub fn Shape.of_wood(written: [Row]) -> Shape {
  rows = raised(written)
  var shape = Shape {}
  for row in rows { shape.add_measured_gap(rows, row) }
  shape
}

fn Shape.add_measured_gap(edit self, rows: [Row], row: Row) {
  next = neighbors(rows, row.angle).1
  width = (next.angle - row.angle).floor_mod(360)
  middle = (row.thickness + next.thickness) / 2
  if row.thickness > 0 {
    ending = if next.thickness > 0 { middle } else { row.thickness }
    @add(rows, row.angle, width / 2, row.thickness, ending)
  }

  if next.thickness > 0 {
    starting = if row.thickness > 0 { middle } else { next.thickness }
    @add(rows, row.angle + width / 2, width / 2, starting, next.thickness)
  }
}

// Gives none if no wood is left.
pub fn Shape.cautious(written: [Row], tolerance: F64) -> Shape? {
  rows = raised(written)
  var shape = Shape {}
  for row in rows { shape.add_cautious_gap(rows, row, tolerance) }
  if shape.area == 0 { none } else { shape }
}

fn Shape.add_cautious_gap(edit self, rows: [Row], row: Row, tolerance: F64) {
  next = neighbors(rows, row.angle).1
  width = (next.angle - row.angle).floor_mod(360)
  left = min(row.thickness, next.thickness) - tolerance
  if row.radius == row.thickness and next.radius == next.thickness {
    @add(rows, row.angle, width, 1e9, 1e9)
  } else if left > 0 {
    @add(rows, row.angle, width, left, left)
  } else if row.thickness > 0 and next.thickness > 0 {
    @add(rows, row.angle, width, 0, 0)
  }
}

// What the gap after a row has as measured, less what it has in the cautious section.
pub fn doubtful_area(written: [Row], index: Int) -> F64 {
  rows = raised(written)
  var measured = Shape {}, cautious = Shape {}
  measured.add_measured_gap(rows, rows[index])
  cautious.add_cautious_gap(rows, rows[index], 0)
  measured.area - cautious.area
}

pub fn Shape.if_solid(rows: [Row]) -> Shape {
  Shape.of_wood(raised(rows).map(row => Row { ..row, thickness: 1e9 }))
}

// A wound's radius is at least what it would be if the wound weren't there.
fn raised(rows: [Row]) -> List<Row> {
  drillings = rows.filter(row => row.thickness > 0)
  rows.map(row => {
    if row.thickness > 0 { return row }
    (before, after) = neighbors(drillings, row.angle)
    (some(from), some(to)) = (before.radius, after.radius) else panic("both have a radius")
    back = (row.angle - before.angle).floor_mod(360)
    ahead = (after.angle - row.angle).floor_mod(360)
    even = (from * ahead + to * back) / (ahead + back)
    Row { ..row, radius: row.radius.map(radius => max(radius, even)) }
  })
}

// The last row at or before an angle, and the first one after it.
fn neighbors(rows: [Row], angle: F64) -> (Row, Row) {
  (
    rows.min_by(row => (angle - row.angle).floor_mod(360)) else panic("there are rows"),
    rows.max_by(row => (angle - row.angle).floor_mod(360)) else panic("there are rows"),
  )
}

fn Shape.add(edit self, rows: [Row], start: F64, width: F64, first: F64, last: F64) {
  (before, after) = neighbors(rows.filter(row => row.radius is not none), start + width / 2)
  (some(from), some(to)) = (before.radius, after.radius) else panic("both have a radius")
  slope = (to - from) / (after.angle - before.angle).floor_mod(360)
  middle_radius = from + slope * (start + width / 2 - before.angle).floor_mod(360)
  var outside = List<(F64, F64)>(), inside = List<(F64, F64)>()
  for index in 0..=edges {
    share = F64(index) / F64(edges)
    radians = (start + width * share).to_radians()
    radius = middle_radius + slope * width * (share - 0.5)
    hollow = max(radius - first * (1 - share) - last * share, 0)
    outside.push((radius * radians.sin(), radius * radians.cos()))
    inside.push((hollow * radians.sin(), hollow * radians.cos()))
  }

  steepest = max(slope.abs(), (slope - (last - first) / width).abs()).to_degrees()
  arc = min(0.25, 2 * width).to_radians()
  @bulge = max(@bulge, arc * arc / 8 * (max(from, to) + 2 * steepest))
  if first == 0 and last == 0 {
    @skin.append(outside)
    return
  }

  if @corners.is_empty() { @origin = outside[0] }

  // The formulas need the corners counterclockwise.
  polygon = (inside + outside.reversed()).map(((x, y)) => (x - @origin.0, y - @origin.1))
  for index, (x0, y0) in polygon {
    (x1, y1) = polygon[(index + 1) % polygon.size]
    cross = x0 * y1 - x1 * y0
    @area += cross / 2
    @x += cross * (x0 + x1) / 6
    @y += cross * (y0 + y1) / 6
    @xx += cross * (x0 * x0 + x0 * x1 + x1 * x1) / 12
    @xy += cross * (2 * x0 * y0 + x0 * y1 + x1 * y0 + 2 * x1 * y1) / 24
    @yy += cross * (y0 * y0 + y0 * y1 + y1 * y1) / 12
  }

  @corners.append(polygon)
}

// East and north of the center.
pub fn Shape.balance(self) -> (F64, F64) { (@origin.0 + @x / @area, @origin.1 + @y / @area) }

pub fn Shape.modulus(self, toward: F64) -> F64 {
  (east, north) = (toward.to_radians().sin(), toward.to_radians().cos())
  axis = (@x * east + @y * north) / @area
  about_center = @xx * east * east + 2 * @xy * east * north + @yy * north * north
  (about_center - @area * axis * axis) / @farthest(toward)
}

fn Shape.farthest(self, toward: F64) -> F64 {
  (east, north) = (toward.to_radians().sin(), toward.to_radians().cos())
  axis = (@x * east + @y * north) / @area
  var farthest = 0.0
  for (x, y) in @corners {
    farthest = max(farthest, (x * east + y * north - axis).abs())
  }

  for (x, y) in @skin {
    farthest = max(farthest, ((x - @origin.0) * east + (y - @origin.1) * north - axis).abs())
  }

  farthest
}

// The program looks for the farthest wood every quarter of a degree, so it can miss a bulge where
// the outline is steep. That can only raise its modulus. Otherwise they have to agree to 0.01%.
pub fn Shape.agrees_with(self, modulus: F64, toward: F64, rounding: F64 = 0) -> Bool {
  0.9999 - rounding < modulus / @modulus(toward) < 1.0001 + rounding + @bulge / @farthest(toward)
}
