import ./trunks { Trunk, assessment_of, every_step }

// The row that runs from west to east through the center.
fn middle_of(text: Str) -> Text {
  picture = sketch(assessment_of(text))
  Text(picture.lines().first_where(line => line.has('o')) else panic("the balance point is drawn"))
}

test "a tube is a ring with no direction marked" {
  expect middle_of(every_step(60, _ => "30 6")) == "  #####...............o...............#####"
}

test "a wall that's thinner than a cell still shows" {
  expect middle_of(every_step(60, _ => "30 0.01")) == "  #...................o...................#"
}

test "a wound in the east moves the balance point west" {
  expect middle_of(every_step(45, angle => if angle == 90 { "open" } else { "30 6" }))
    == "  #####............o..+...................x"
}

test "the weakest direction is marked at both ends" {
  row = middle_of(every_step(45, angle => if angle == 90 { "30 2" } else { "30 10" }))
  expect row.starts_with("* #") and row.ends_with("# *")
}

test "a crack that's narrower than a cell is drawn open" {
  expect middle_of(every_step(60, _ => "30 30") + "89.99 30 30\n90 open\n90.01 30 30")
    == "  ####################o...................x"
}

test "north is up, and the marks are on the weakest direction's own slant" {
  assessment =
    assessment_of(every_step(45, angle => if angle == 45 { "30 2" } else { "30 10" }) + "0.01 open")
  rows = sketch(assessment).lines().map(line => Text(line))
  marks = rows.filter_map(row => row.find('*'))
  expect rows[0].has('x')
  expect marks[0] > middle_column and marks[1] < middle_column
}

test "the rows between a mark and the trunk are kept" {
  assessment = assessment_of("0 20 4\n60 20 4\n120 30 10\n180 40 10\n240 40 10\n300 30 10")
  expect sketch(assessment).lines()[..11] == [
    "                                 *",
    "",
    "",
    "",
    "",
    "           ################",
    "         #####################",
    "       ##########.........######",
    "      ########..............######",
    "     #######..................#####",
    "    #######...........+........#####",
  ]
}

// The row and the column of each cell that has this mark.
fn cells_with(mark: u8, rows: [Text]) -> List<(Int, Int)> {
  var cells = List<(Int, Int)>()
  for row, line in rows {
    for column, byte in line.bytes {
      if byte == mark { cells.push((row, column)) }
    }
  }

  cells
}

test "each mark is in the cell that's 11 rows' length from the center in its direction" (
  trunk: Trunk,
) {
  set_time_limit(120s)
  assessment = trunk.assessment()
  text = sketch(assessment)
  rows = text.cut_text("\n\n{legend}").0.split('\n').map(line => Text(line))
  expect not rows[0].is_blank() and not rows[rows.size - 1].is_blank()
  expect rows.all(row => row == row.trim_end())

  // The balance point hides the center if they share a cell.
  (center_row, center_column) = (cells_with('+', rows) + cells_with('o', rows))[0]
  marks = cells_with('*', rows)
  expect marks.size == if assessment.ties is :any_direction { 0 } else { 2 }
  for half_turns in 0..marks.size {
    radians = (assessment.weakest().toward + 180 * F64(half_turns)).to_radians()
    expect marks.any(((row, column)) => {
      F64(center_row - row).is_near(11 * radians.cos(), 0.500001)
        and F64(column - center_column).is_near(22 * radians.sin(), 0.500001)
    })
  }
}
