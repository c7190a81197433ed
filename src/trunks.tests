// Trunks for the other tests to use.
import ./bark { Bark }
import ./cautious_walls { Tolerance }
import ./lines { parse_all }
import ./rows { Row, file_of }
import ./strength { Assessment, assess }
import ./survey { Survey }

pub fn survey_of(text: Str) -> Survey { Survey.of(parse_all(text)) }

pub fn survey_of_rows(rows: [Row]) -> Survey { survey_of(file_of(rows)) }

pub fn assessment_of(text: Str) -> Assessment { assess(survey_of(text)) }

pub fn assessment_of_rows(rows: [Row]) -> Assessment { assess(survey_of_rows(rows)) }

// A file with a line every `step` degrees. `finding` gives what follows each angle.
pub fn every_step(step: Int, finding: fn(Int) -> Text) -> Text {
  var text = ""
  for index in 0..360 / step { text.add("{index * step} {finding(index * step)}\n") }
  text
}

// A trunk to generate. Its sites are repeated until they reach all the way around.
pub data Trunk { sites: Sites, start: Thousandths, shell: Shell }

pub type Thousandths = Int where 0 <= it < 360_000
pub type Sites = List<Site> where 1 <= it.size <= 12
pub data Site { step: Step, radius: Radius, wood: Wood }
pub type Radius = Int where 15 <= it <= 60

// The angle to the next reading, in thousandths of a degree.
pub table Step | thousandths: Int {
  widest       | 60_000
  wide         | 41_137
  medium       | 22_500
  narrow       | 7_303
  close        | 371
  closest      | 10
}

// The thickness, as a share of the radius.
pub table Wood | share: F64 {
  thin         | 0.1
  half         | 0.5
  whole        | 1
  wound        | 0
  bare_wound   | 0
}

// Scales every thickness, so that the whole trunk is a thin shell.
pub table Shell | scale: F64 {
  thick         | 1
  thin          | 0.1
  paper         | 0.005
}

// Some of these are exactly a generated wall's thickness, and the last is more than any.
pub table Overread | tolerance: Tolerance {
  nothing          | 0
  hair             | 0.0075
  little           | 0.5
  much             | 7.5
  everything       | 1_000_000
}

// Some of these are exactly a generated wall's thickness, or the smallest radius.
pub table Depth | bark: Bark {
  nothing       | 0
  hair          | 0.0075
  thin          | 0.15
  usual         | 1.5
  thick         | 7.5
  whole         | 15
}

// How many tenths of a point a limit is above a loss, so that the two are often equal or close.
pub type Margin = Int where -2 <= it <= 20

// Readings that are always accepted: the first is sound, and a wound keeps a radius that's needed.
pub fn Trunk.rows(self) -> List<Row> {
  var rows = List<Row>(), at = 0, last_radius_at = 0
  while at <= 359_990 {
    site = @sites[rows.size % @sites.size]
    step = if rows.size < @sites.size {
      site.step.thousandths
    } else {
      max(site.step.thousandths, 22_500)
    }

    // No reading may be within 0.01° of the first, and the last gap may not be over 60°.
    next = if at + step <= 359_990 { at + step } else if at < 300_000 { 359_990 } else { 360_000 }
    share = if at == 0 { max(site.wood.share, 0.1) } else { site.wood.share }
    is_bare = at > 0 and site.wood == :bare_wound and next - last_radius_at <= 120_000
    rows.push(Row {
      line: rows.size + 1,
      angle: F64((@start + at) % 360_000) / 1000,
      radius: if is_bare { none } else { F64(site.radius) },
      thickness: (F64(site.radius) * share * @shell.scale).round_to(6),
    })

    if not is_bare { last_radius_at = at }
    at = next
  }

  rows
}

pub fn Trunk.survey(self) -> Survey { survey_of_rows(@rows()) }

pub fn Trunk.assessment(self) -> Assessment { assess(@survey()) }

// The same trunk from another start, with its lines reversed, and in another unit if it's scaled.
pub fn Trunk.rows_from(self, start: Thousandths, scale: F64 = 1) -> List<Row> {
  Trunk { ..self, start }.rows().reversed().map(row => Row {
    ..row,
    radius: row.radius.map(radius => radius * scale),
    thickness: row.thickness * scale,
  })
}

// The rows with the bark subtracted by hand.
pub fn Trunk.rows_under(self, bark: Bark) -> List<Row> {
  @rows().map(row => Row {
    ..row,
    radius: row.radius.map(radius => (radius - F64(bark)).round_to(6)),
    thickness: max(row.thickness - F64(bark), 0).round_to(6),
  })
}

test "a generated trunk is accepted, even if a step would end just short of a whole turn" {
  steps: List<Step> = [
    :widest,
    :widest,
    :narrow,
    :medium,
    :medium,
    :closest,
    :widest,
    :narrow,
    :closest,
    :close,
  ]
  sites = steps.map(step => Site { step, radius: 15, wood: :half })
  rows = Trunk { sites, start: 0, shell: :thick }.rows()
  expect survey_of_rows(rows).readings.last()?.bearing == 359.99
}
