// A slow model, written from the words of the spec and the README. It lays a fine square grid over
// the trunk and counts the cells that are wood. It calls nothing of the program's.
import ./rows { Row }

const cells_per_radius = 150

pub type Model { cells: List<(F64, F64)>, cell_area: F64 }

pub fn Model.of(rows: [Row]) -> Model { Model.on_grid(raised(rows)) }

pub fn Model.if_solid(rows: [Row]) -> Model {
  Model.on_grid(raised(rows).map(row => Row { ..row, thickness: radius_of(row) }))
}

fn radius_of(row: Row) -> F64 {
  row.radius else panic("this model needs every wound's radius")
}

// No wound is inside the even change between the drillings on either side.
fn raised(rows: [Row]) -> List<Row> {
  drillings = rows.filter(row => row.thickness > 0)
  rows.map(row => {
    if row.thickness > 0 { return row }
    back = drillings.map(other => ((row.angle - other.angle).floor_mod(360), radius_of(other)))
    ahead = drillings.map(other => ((other.angle - row.angle).floor_mod(360), radius_of(other)))
    (past, from) = back.min_by(pair => pair.0) else panic("there's a drilling")
    (left, to) = ahead.min_by(pair => pair.0) else panic("there's a drilling")
    Row { ..row, radius: max(radius_of(row), from + (to - from) * past / (past + left)) }
  })
}

fn Model.on_grid(rows: [Row]) -> Model {
  reach = rows.map(radius_of).max() else panic("there are rows")
  side = reach / F64(cells_per_radius)
  var cells = List<(F64, F64)>()
  for column in -cells_per_radius..cells_per_radius {
    for row in -cells_per_radius..cells_per_radius {
      (x, y) = ((F64(column) + 0.37) * side, (F64(row) + 0.61) * side)
      if is_wood(rows, x.atan2(y).to_degrees(), x.hypot(y)) { cells.push((x, y)) }
    }
  }

  Model { cells, cell_area: side * side }
}

fn is_wood(rows: [Row], angle: F64, distance: F64) -> Bool {
  before = rows.min_by(row => (angle - row.angle).floor_mod(360)) else panic("there are rows")
  after = rows.min_by(row => 360 - (angle - row.angle).floor_mod(360)) else panic("there are rows")
  share = (angle - before.angle).floor_mod(360) / (after.angle - before.angle).floor_mod(360)
  radius = radius_of(before) * (1 - share) + radius_of(after) * share
  thickness = if before.thickness > 0 and after.thickness > 0 {
    before.thickness * (1 - share) + after.thickness * share
  } else if share < 0.5 {
    before.thickness
  } else {
    after.thickness
  }

  radius - thickness < distance < radius
}

pub fn Model.modulus(self, toward: F64) -> F64 {
  (east, north) = (toward.to_radians().sin(), toward.to_radians().cos())
  positions = @cells.map(((x, y)) => x * east + y * north)
  axis = positions.sum() / F64(positions.size)
  farthest = positions.map(position => (position - axis).abs()).max() else panic("there's wood")
  positions.sum(position => @cell_area * (position - axis).powi(2)) / farthest
}
