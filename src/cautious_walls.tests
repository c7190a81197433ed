import ./trunks { survey_of }

const mixed = "0 30 30\n60 20 20\n120 40 25\n180 30 2\n240 30 open\n300 30 8"

test "a cautious wall has the thinner thickness, and there's none beside a wound" {
  expect cautious_walls_of(survey_of(mixed), 0) == [
    Wall { from: 0, to: 60, from_thickness: 30, to_thickness: 20 },
    even_wall(60, 120, 20),
    even_wall(120, 180, 2),
    even_wall(300, 360, 8),
  ]
}

test "the tolerance thins a cautious wall to a skin, but leaves a solid gap alone" {
  survey = survey_of(mixed)
  solid = Wall { from: 0, to: 60, from_thickness: 30, to_thickness: 20 }
  expect cautious_walls_of(survey, 1.999999)[2] == even_wall(120, 180, 0.000001)
  expect cautious_walls_of(survey, 2)
    == [solid, even_wall(60, 120, 18), even_wall(120, 180, 0), even_wall(300, 360, 6)]
  expect cautious_walls_of(survey, 1_000_000)
    == [solid, even_wall(60, 120, 0), even_wall(120, 180, 0), even_wall(300, 360, 0)]
}
