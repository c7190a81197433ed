// The expected values are the textbook formulas for each shape.
import math { pi }
import ./trunks { every_step, survey_of }

fn wood_of(text: Str) -> Section { Section.of_sound_wood(survey_of(text)) }

fn is_close(actual: F64, expected: F64, share: F64 = 0.00001) -> Bool {
  (actual - expected).abs() <= share * expected.abs()
}

test "a tube, and the same outline if solid" {
  survey = survey_of(every_step(each(60, 45, 1), _ => "30 6"))
  toward = each(0.0, 17.3, 90.0)
  wood = Section.of_sound_wood(survey)
  expect is_close(wood.area, pi * (900 - 576))
  expect is_close(wood.modulus(toward), pi / 4 * (810_000 - 331_776) / 30)
  expect is_close(Section.if_solid(survey).modulus(toward), pi / 4 * 27_000)
}

test "a half disk balances away from its flat side" {
  wood = wood_of(every_step(60, angle => if 120 <= angle <= 240 { "30 open" } else { "30 30" }))
  balance = 4 * 30 / (3 * pi)
  expect is_close(wood.balance.north, balance)
  expect is_close(wood.modulus(0), (pi / 8 - 8 / (9 * pi)) * 810_000 / (30 - balance))
  expect is_close(wood.modulus(90), pi / 8 * 27_000)
}

test "an arc's farthest wood is at the wound's edge, outside or inside" {
  // The wall is centered on north, and reaches this far to each side.
  reach = each(165, 135, 75, 45)
  wood = wood_of(every_step(30, angle => if min(angle, 360 - angle) < reach {
    "30 6"
  } else {
    "30 open"
  }))

  half = F64(reach).to_radians()
  area = half * (900 - 576)
  balance = 2.0 / 3 * half.sin() * (27_000 - 13_824) / area
  moment = (half + half.sin() * half.cos()) / 4 * (810_000 - 331_776) - area * balance * balance
  edge = half.cos() * if reach > 90 { 30.0 } else { 24.0 }
  expect is_close(wood.area, area)
  expect is_close(wood.modulus(0), moment / (balance - edge))
}

test "an off-center round cavity pushes the balance point the other way" {
  // The cavity's radius is 20, and its center is 6 to the east.
  wood = wood_of(every_step(1, angle => {
    way = Point.at(F64(angle), 6)
    "30 {30 - way.east - (400 - way.north * way.north).sqrt()}"
  }))

  shift = 6.0 * 400 / (900 - 400)
  moment = pi * (810_000.0 / 4 + 900 * shift * shift - 160_000.0 / 4 - 400 * (6 + shift).powi(2))
  expect is_close(wood.balance.east, -shift, 0.0001)
  expect is_close(wood.modulus(90), moment / (30 + shift), 0.0001)
  expect is_close(wood.modulus(0), pi / 4 * (810_000 - 160_000) / 30, 0.0001)
}

test "a solid ellipse" {
  survey = survey_of(every_step(1, angle => {
    way = Point.at(F64(angle), 1)
    "{1 / (way.east / 40).hypot(way.north / 20)} 5"
  }))

  expect is_close(Section.if_solid(survey).modulus(0), pi / 4 * 40 * 400, 0.001)
  expect is_close(Section.if_solid(survey).modulus(90), pi / 4 * 20 * 1600, 0.001)
}

test "wood beside a wound stops at the center, where the outline narrows" {
  // From 300° to 330° the wall is 30 thick, and the radius falls to 25.
  survey = survey_of("0 20 open\n60 10 10\n120 30 30\n180 30 30\n240 30 30\n300 30 30")
  wood = Section.of_sound_wood(survey)
  western = wood.rays.filter(ray => ray.outer.east < 0)
  expect western.any(ray => ray.outer.east.hypot(ray.outer.north) < 26)
  expect western.all(ray => ray.inner.east == 0 and ray.inner.north == 0)
  expect wood.area < Section.if_solid(survey).area
}

test "a tube's cautious section is thinner by the tolerance, until no wood is left" {
  survey = survey_of(every_step(60, _ => "30 9"))
  section = Section.cautious(survey, 3) else panic("a wall of 6 is left")
  expect is_close(section.modulus(17.3), pi / 4 * (810_000 - 331_776) / 30)
  expect Section.cautious(survey, 9) is none
}
