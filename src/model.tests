// A slow model, written from the words of the spec and the README. It lays a fine square grid over
// the trunk and counts the cells that are wood. It calls nothing of the program's.

// A reading as plain numbers. A wound has a thickness of 0.
pub data Mark { angle: F64, radius: F64, thickness: F64 }

const cells_per_radius = 150

pub type Model { cells: List<(F64, F64)>, cell_area: F64 }

pub fn Model.of(marks: [Mark]) -> Model { Model.on_grid(raised(marks)) }

pub fn Model.if_solid(marks: [Mark]) -> Model {
  Model.on_grid(raised(marks).map(mark => Mark { ..mark, thickness: mark.radius }))
}

// No wound is inside the even change between the drillings on either side.
fn raised(marks: [Mark]) -> List<Mark> {
  drillings = marks.filter(mark => mark.thickness > 0)
  marks.map(mark => {
    if mark.thickness > 0 { return mark }
    back = drillings.map(other => ((mark.angle - other.angle).floor_mod(360), other.radius))
    ahead = drillings.map(other => ((other.angle - mark.angle).floor_mod(360), other.radius))
    (past, from) = back.min_by(pair => pair.0) else panic("there's a drilling")
    (left, to) = ahead.min_by(pair => pair.0) else panic("there's a drilling")
    Mark { ..mark, radius: max(mark.radius, from + (to - from) * past / (past + left)) }
  })
}

fn Model.on_grid(marks: [Mark]) -> Model {
  reach = marks.max_by(mark => mark.radius)?.radius else panic("there are marks")
  side = reach / F64(cells_per_radius)
  var cells = List<(F64, F64)>()
  for column in -cells_per_radius..cells_per_radius {
    for row in -cells_per_radius..cells_per_radius {
      (x, y) = ((F64(column) + 0.37) * side, (F64(row) + 0.61) * side)
      if is_wood(marks, x.atan2(y).to_degrees(), x.hypot(y)) { cells.push((x, y)) }
    }
  }

  Model { cells, cell_area: side * side }
}

fn is_wood(marks: [Mark], angle: F64, distance: F64) -> Bool {
  before = marks.min_by(mark => (angle - mark.angle).floor_mod(360)) else panic("there are marks")
  after =
    marks.min_by(mark => 360 - (angle - mark.angle).floor_mod(360)) else panic("there are marks")
  share = (angle - before.angle).floor_mod(360) / (after.angle - before.angle).floor_mod(360)
  radius = before.radius * (1 - share) + after.radius * share
  thickness = if before.thickness > 0 and after.thickness > 0 {
    before.thickness * (1 - share) + after.thickness * share
  } else if share < 0.5 {
    before.thickness
  } else {
    after.thickness
  }

  radius - thickness < distance < radius
}

pub fn Model.modulus(self, toward: F64) -> F64 {
  (east, north) = (toward.to_radians().sin(), toward.to_radians().cos())
  positions = @cells.map(((x, y)) => x * east + y * north)
  axis = positions.sum() / F64(positions.size)
  farthest = positions.map(position => (position - axis).abs()).max() else panic("there's wood")
  positions.sum(position => @cell_area * (position - axis).powi(2)) / farthest
}
