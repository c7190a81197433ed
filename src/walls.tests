import ./trunks { every_step, survey_of }

fn spans(text: Str) -> List<(F64, F64)> {
  walls_of(survey_of(text)).map(wall => (F64(wall.from), F64(wall.to)))
}

test "walls join neighboring drillings all the way around" {
  walls = walls_of(survey_of(every_step(60, angle => "30 {1 + angle / 60}")))
  expect walls.size == 6
  expect walls[0] == Wall { from: 0, to: 60, from_thickness: 1, to_thickness: 2 }
  expect walls[5] == Wall { from: 300, to: 360, from_thickness: 6, to_thickness: 1 }
}

test "a wound reaches halfway to the drillings on either side" {
  expect spans("0 30 5\n60 30 5\n100 open\n120 30 5\n180 30 5\n240 30 5\n300 30 5")
    == [(0, 60), (60, 80), (110, 120), (120, 180), (180, 240), (240, 300), (300, 360)]
}

test "there's no wood between two wounds, even across north" {
  expect spans("10 30 open\n70 30 5\n130 30 5\n190 30 5\n250 30 5\n310 30 open")
    == [(40, 70), (70, 130), (130, 190), (190, 250), (250, 280)]
}

test "the narrowest crack stays open" {
  walls = spans(every_step(60, _ => "30 30") + "0.01 open\n0.02 30 30")
  expect walls[..2] == [(0, 0.005), (0.015, 0.02)]
}

test "neighboring wounds make one opening, even across north" {
  expect openings_of(survey_of(every_step(45, _ => "30 5"))).is_empty()
  survey =
    survey_of(every_step(45, angle => if angle is 0 | 135 | 315 { "30 open" } else { "30 5" }))
  expect openings_of(survey)
    == [Opening { from: 112.5, to: 157.5 }, Opening { from: 292.5, to: 382.5 }]
}

const mixed = "0 30 30\n60 20 20\n120 40 25\n180 30 2\n240 30 open\n300 30 8"

test "a cautious wall has the thinner thickness, and there's none beside a wound" {
  expect cautious_walls_of(survey_of(mixed), 0) == [
    Wall { from: 0, to: 60, from_thickness: 30, to_thickness: 20 },
    even_wall(60, 120, 20),
    even_wall(120, 180, 2),
    even_wall(300, 360, 8),
  ]
}

test "the tolerance thins a cautious wall to a skin, but leaves a solid gap alone" {
  survey = survey_of(mixed)
  solid = Wall { from: 0, to: 60, from_thickness: 30, to_thickness: 20 }
  expect cautious_walls_of(survey, 1.999999)[2] == even_wall(120, 180, 0.000001)
  expect cautious_walls_of(survey, 2)
    == [solid, even_wall(60, 120, 18), even_wall(120, 180, 0), even_wall(300, 360, 6)]
  expect cautious_walls_of(survey, 1_000_000)
    == [solid, even_wall(60, 120, 0), even_wall(120, 180, 0), even_wall(300, 360, 0)]
}
