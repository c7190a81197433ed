// Draws the section in text, so that the arborist can see that it's the trunk that they measured.
import ./openings { openings_of }
import ./outline { Outline, blend }
import ./section { Point, Ray }
import ./strength { Assessment }

// The largest radius, in rows. A character is about twice as tall as it's wide.
const radius_rows = 10
const columns_per_row = 2

// One more row on each side holds the marks for the weakest direction.
const middle_row = radius_rows + 1
const middle_column = middle_row * columns_per_row

// This many points along a ray or a wound leave no cell out.
const ray_steps = 50
const wound_steps_per_degree = 4

const legend =
  "North is up.  # wood  . hollow  x wound  + center  o balance point  * weakest direction"

pub fn sketch(assessment: Assessment) -> Text {
  radius = assessment.survey.largest_radius()
  var canvas = Canvas.new(F64(radius) / F64(radius_rows))
  for ray in assessment.solid.rays { canvas.draw_ray(ray, '.') }
  for ray in assessment.wood.rays { canvas.draw_ray(ray, '#') }

  // Wounds are drawn over the wood, so that one which is narrower than a cell still shows as open.
  outline = Outline.of(assessment.survey)
  for opening in openings_of(assessment.survey) {
    middle = blend(F64(opening.from), F64(opening.to), 0.5)
    canvas.draw_ray(Ray { outer: Point.at(middle, outline.radius_at(middle)), inner: center }, '.')
    steps = (opening.to - opening.from).to_int(:up) * wound_steps_per_degree
    for step in 0..=steps {
      angle = blend(F64(opening.from), F64(opening.to), F64(step) / F64(steps))
      canvas.draw(Point.at(angle, outline.radius_at(angle)), 'x')
    }
  }

  if assessment.ties is not :any_direction {
    toward = assessment.weakest().toward
    for angle in [toward, toward + 180] {
      canvas.draw(Point.at(angle, canvas.row_height * F64(middle_row)), '*')
    }
  }

  canvas.draw(center, '+')
  canvas.draw(assessment.wood.balance, 'o')
  "{canvas.text()}\n{legend}\n"
}

const center = Point { east: 0, north: 0 }

type Canvas { row_height: F64, rows: List<List<u8>> }

fn Canvas.new(row_height: F64) -> Canvas {
  blank_row = List.filled(2 * middle_column + 1, u8(' '))
  Canvas { row_height, rows: List.filled(2 * middle_row + 1, blank_row) }
}

fn Canvas.draw(edit self, point: Point, mark: u8) {
  up = nearest(point.north / @row_height)
  right = nearest(point.east / @row_height * F64(columns_per_row))
  @rows[middle_row - up][middle_column + right] = mark
}

fn Canvas.draw_ray(edit self, ray: Ray, mark: u8) {
  for step in 0..=ray_steps {
    share = F64(step) / F64(ray_steps)
    east = blend(ray.outer.east, ray.inner.east, share)
    north = blend(ray.outer.north, ray.inner.north, share)
    @draw(Point { east, north }, mark)
  }
}

fn Canvas.text(self) -> Text {
  lines = @rows.map(row => Text(row.utf8_lossy().trim_end()))
  "{lines.join("\n").trim_chars("\n")}\n"
}

fn nearest(cells: F64) -> Int {
  cells.round().to_int() else panic("a point is inside the picture")
}
