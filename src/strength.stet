// Bends the trunk every way, and finds where it's weakest.
import ./section { Modulus, Section }
import ./survey { Survey }

pub const steps_per_degree = 10

// If the strongest direction is within this share of the weakest, neither stands out.
const even_share = 0.0005

// Bending toward an angle and away from it have the same modulus, so `toward` is under 180.
pub data Bending { toward: F64, modulus: Modulus, solid_modulus: Modulus }

pub fn Bending.percent_lost(self) -> F64 { 100 * (1 - @modulus / @solid_modulus) }

pub data Assessment { wood: Section, solid: Section, bendings: List<Bending> }

pub fn assess(survey: Survey) -> Assessment {
  // Every tenth of a degree is tried, wherever the drillings were.
  claim result.bendings.size == 1800
  claim every step, bending in result.bendings { identical(bending.toward, F64(step) / 10) }

  // Each has the modulus of this survey's sound wood, and of its solid outline, at that very angle.
  claim identical(result.wood, Section.of_sound_wood(survey))
  claim identical(result.solid, Section.if_solid(survey))
  claim every bending in result.bendings {
    bending.modulus == result.wood.modulus(bending.toward)
      and bending.solid_modulus == result.solid.modulus(bending.toward)
  }

  wood = Section.of_sound_wood(survey)
  solid = Section.if_solid(survey)
  var bendings = List<Bending>()
  for step in 0..180 * steps_per_degree {
    toward = F64(step) / F64(steps_per_degree)
    bendings.push(Bending {
      toward,
      modulus: wood.modulus(toward),
      solid_modulus: solid.modulus(toward),
    })
  }

  Assessment { wood, solid, bendings }
}

pub fn Assessment.weakest(self) -> Bending {
  claim @bendings.any(bending => identical(bending, result))
  claim every bending in @bendings { result.modulus <= bending.modulus }

  var weakest = @bendings[0]
  for bending in @bendings {
    if bending.modulus < weakest.modulus { weakest = bending }
  }

  weakest
}

// On a trunk that isn't round, this can differ from the weakest direction.
pub fn Assessment.greatest_loss(self) -> Bending {
  @bendings.max_by(bending => bending.percent_lost()) else panic("every direction was tried")
}

pub fn Assessment.is_even(self) -> Bool {
  limit = @weakest().modulus * (1 + even_share)
  @bendings.all(bending => bending.modulus <= limit)
}
