import ./trunks { every_step, survey_of }

fn spans(text: Str) -> List<(F64, F64)> {
  walls_of(survey_of(text)).map(wall => (F64(wall.from), F64(wall.to)))
}

test "walls join neighboring drillings all the way around" {
  walls = walls_of(survey_of(every_step(60, angle => "30 {1 + angle / 60}")))
  expect walls.size == 6
  expect walls[0] == Wall { from: 0, to: 60, from_thickness: 1, to_thickness: 2 }
  expect walls[5] == Wall { from: 300, to: 360, from_thickness: 6, to_thickness: 1 }
}

test "a wound reaches halfway to the drillings on either side" {
  expect spans("0 30 5\n60 30 5\n100 open\n120 30 5\n180 30 5\n240 30 5\n300 30 5")
    == [(0, 60), (60, 80), (110, 120), (120, 180), (180, 240), (240, 300), (300, 360)]
}

test "there's no wood between two wounds, even across north" {
  expect spans("10 30 open\n70 30 5\n130 30 5\n190 30 5\n250 30 5\n310 30 open")
    == [(40, 70), (70, 130), (130, 190), (190, 250), (250, 280)]
}

test "the narrowest crack stays open" {
  walls = spans(every_step(60, _ => "30 30") + "0.01 open\n0.02 30 30")
  expect walls[..2] == [(0, 0.005), (0.015, 0.02)]
}
