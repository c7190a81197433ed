// Bends the trunk every way, and finds where it's weakest.
import ./section { Modulus, Section }
import ./survey { Survey }

pub const steps_per_degree = 10

// If the strongest direction is within this share of the weakest, neither stands out.
const even_share = 0.0005

// Directions that are equally weak can come out this far apart, since the angles are in steps.
const tie_ratio = 1.00001

// Ties that go on for this many steps are a level stretch, and not just the bottom of a dip.
const level_steps = 2 * steps_per_degree

// Losses within this many points of each other count as the same.
const same_loss = 0.01

// Bending toward an angle and away from it have the same modulus, so `toward` is under 180.
pub data Bending { toward: F64, modulus: Modulus, solid_modulus: Modulus }

pub fn Bending.percent_lost(self) -> F64 { 100 * (1 - @modulus / @solid_modulus) }

pub type Percent = Decimal(1)

// The loss as it's printed, which is also how it's compared with a limit.
pub fn Bending.printed_loss(self) -> Percent {
  Percent.units((@percent_lost() * 10).round().to_int() else panic("a loss is a modest number"))
}

pub data Assessment { wood: Section, solid: Section, bendings: List<Bending> }

pub fn assess(survey: Survey) -> Assessment {
  // Every tenth of a degree is tried, wherever the drillings were.
  claim result.bendings.size == 1800
  claim every step, bending in result.bendings { identical(bending.toward, F64(step) / 10) }

  // Each has the modulus of this survey's sound wood, and of its solid outline, at that very angle.
  claim identical(result.wood, Section.of_sound_wood(survey))
  claim identical(result.solid, Section.if_solid(survey))
  claim every bending in result.bendings {
    bending.modulus == result.wood.modulus(bending.toward)
      and bending.solid_modulus == result.solid.modulus(bending.toward)
  }

  wood = Section.of_sound_wood(survey)
  solid = Section.if_solid(survey)
  var bendings = List<Bending>()
  for step in 0..180 * steps_per_degree {
    toward = F64(step) / F64(steps_per_degree)
    bendings.push(Bending {
      toward,
      modulus: wood.modulus(toward),
      solid_modulus: solid.modulus(toward),
    })
  }

  Assessment { wood, solid, bendings }
}

// Two directions can be equally weak and yet have lost different shares, if the outline differs
// inside a wound. Taking the greater loss keeps the figure from depending on where the angles
// start. So this gives the report its direction and its loss, but `lowest` gives it its modulus.
pub fn Assessment.weakest(self) -> Bending {
  spec lowest = @lowest()
  claim @bendings.any(bending => identical(bending, result))

  // It has the lowest modulus, unless it ties with that and has lost more, or no direction stands
  // out from the rest.
  claim identical(result, lowest)
    or is_tie(result, lowest) and result.percent_lost() > lowest.percent_lost() + 0.01
    or @is_even()

  // If the report says that any direction is the weakest, then none has lost more.
  claim if @is_even() {
    every bending in @bendings { bending.percent_lost() <= result.percent_lost() }
  }

  // No other dip or level stretch that ties with the lowest has lost more.
  claim every step, bending in @bendings {
    if is_tie(bending, lowest)
        and @is_rival(step, lowest)
        and bending.percent_lost() > lowest.percent_lost() + 0.01 {
      bending.percent_lost() <= result.percent_lost()
    }
  }

  if @is_even() { return @greatest_loss() }
  first = @lowest()
  var weakest = first
  for step, bending in @bendings {
    if bending.modulus > first.modulus * tie_ratio or not @is_rival(step, first) { continue }
    lost = bending.percent_lost()
    if lost > first.percent_lost() + same_loss and lost > weakest.percent_lost() {
      weakest = bending
    }
  }

  weakest
}

fn Assessment.is_rival(self, step: Int, lowest: Bending) -> Bool {
  @is_other_dip(step, lowest) or @is_in_level_stretch(step, lowest)
}

// The steps beside a dip are nearly as low, and the slices leave ripples close to the lowest. Those
// aren't other directions that tie with it.
fn Assessment.is_other_dip(self, step: Int, lowest: Bending) -> Bool {
  bending = @bendings[step]
  0.5 < (bending.toward - lowest.toward).abs() < 179.5
    and bending.modulus <= @modulus_at(step - 1)
    and bending.modulus <= @modulus_at(step + 1)
}

// Here every step is as weak as the next, and which of them is a dip is just an accident.
fn Assessment.is_in_level_stretch(self, step: Int, lowest: Bending) -> Bool {
  var ties = 0
  for nearby in step - level_steps..=step + level_steps {
    if @modulus_at(nearby) <= lowest.modulus * tie_ratio { ties += 1 }
  }

  ties > level_steps
}

// The steps go on around, past either end.
fn Assessment.modulus_at(self, step: Int) -> Modulus {
  @bendings[step.floor_mod(@bendings.size)].modulus
}

spec fn is_tie(bending: Bending, lowest: Bending) -> Bool {
  bending.modulus <= lowest.modulus * 1.00001
}

pub fn Assessment.lowest(self) -> Bending {
  claim @bendings.any(bending => identical(bending, result))
  claim every bending in @bendings { result.modulus <= bending.modulus }

  var lowest = @bendings[0]
  for bending in @bendings {
    if bending.modulus < lowest.modulus { lowest = bending }
  }

  lowest
}

// On a trunk that isn't round, this can differ from the weakest direction.
pub fn Assessment.greatest_loss(self) -> Bending {
  claim @bendings.any(bending => identical(bending, result))
  claim every bending in @bendings { bending.percent_lost() <= result.percent_lost() }

  @bendings.max_by(bending => bending.percent_lost()) else panic("every direction was tried")
}

pub fn Assessment.is_even(self) -> Bool {
  spec lowest = @lowest()

  // The limit is written out again here, so that a slip in a constant can't change the promise.
  claim result == @bendings.all(bending => bending.modulus <= lowest.modulus * 1.0005)

  limit = @lowest().modulus * (1 + even_share)
  @bendings.all(bending => bending.modulus <= limit)
}

pub spec fn is_greatest(loss: Percent, bendings: [Bending]) -> Bool {
  bendings.any(bending => bending.printed_loss() == loss)
    and bendings.all(bending => bending.printed_loss() <= loss)
}

pub fn greatest_printed_loss(bendings: [Bending]) -> Percent {
  claim is_greatest(result, bendings)

  bendings.map(bending => bending.printed_loss()).max() else panic("every direction was tried")
}
