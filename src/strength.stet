// Bends the trunk every way, and finds where it's weakest.
import ./compass { item_around }
import ./section { Modulus, Section }
import ./survey { Survey }
import ./ties { Tie, Ties, ties_of }

pub const steps_per_degree = 10

// How far the lowest step can be from the bottom of its dip.
const stray_steps = 5.0

// Losses within this many points of each other count as the same.
const same_loss = 0.01

// Bending toward an angle and away from it have the same modulus, so `toward` is under 180.
pub data Bending { toward: F64, modulus: Modulus, solid_modulus: Modulus }

pub fn Bending.percent_lost(self) -> F64 { 100 * (1 - @modulus / @solid_modulus) }

pub type Percent = Decimal(1)

// The loss as it's printed, which is also how it's compared with a limit.
pub fn Bending.printed_loss(self) -> Percent {
  Percent.units((@percent_lost() * 10).round().to_int() else panic("a loss is a modest number"))
}

// A trunk, with all that's been worked out about it. Only `assess` makes one, so its parts belong
// together. Each of the bendings is one step further around than the last.
pub type Assessment {
  pub readonly survey: Survey,
  pub readonly wood: Section,
  pub readonly solid: Section,
  pub readonly bendings: List<Bending>,
  pub readonly ties: Ties,
}

pub fn assess(survey: Survey) -> Assessment {
  claim result.survey == survey

  // Every tenth of a degree is tried, wherever the drillings were.
  claim result.bendings.size == 1800
  claim every step, bending in result.bendings { identical(bending.toward, F64(step) / 10) }

  // Each has the modulus of this survey's sound wood, and of its solid outline, at that very angle.
  claim identical(result.wood, Section.of_sound_wood(survey))
  claim identical(result.solid, Section.if_solid(survey))
  claim every bending in result.bendings {
    bending.modulus == result.wood.modulus(bending.toward)
      and bending.solid_modulus == result.solid.modulus(bending.toward)
  }

  claim identical(result.ties, ties_of(survey))

  wood = Section.of_sound_wood(survey)
  solid = Section.if_solid(survey)
  var bendings = List<Bending>()
  for step in 0..180 * steps_per_degree {
    toward = F64(step) / F64(steps_per_degree)
    bendings.push(Bending {
      toward,
      modulus: wood.modulus(toward),
      solid_modulus: solid.modulus(toward),
    })
  }

  Assessment { survey, wood, solid, bendings, ties: ties_of(survey) }
}

// Two directions can be equally weak and yet have lost different shares, if the outline differs
// inside a wound. Taking the greater loss keeps the figure from depending on where the angles
// start. So this gives the report its direction and its loss, but `lowest` gives it its modulus.
pub fn Assessment.weakest(self) -> Bending {
  claim @bendings.any(bending => identical(bending, result))

  // If the report says that any direction is the weakest, then none has lost more.
  claim if @ties is :any_direction {
    every bending in @bendings { bending.percent_lost() <= result.percent_lost() }
  }

  claim if @ties is :at(ties) { is_named(result, @tied_bendings(ties)) }

  :at(ties) = @ties else return @greatest_loss()
  one_to_name(@tied_bendings(ties))
}

// It has the lowest modulus, unless another has lost over 0.01 more. Then it has lost the most.
spec fn is_named(named: Bending, tied: [Bending]) -> Bool {
  tied.any(bending => identical(bending, named)) and any lowest in tied {
    tied.all(bending => lowest.modulus <= bending.modulus)
      and if tied.any(bending => bending.percent_lost() > lowest.percent_lost() + 0.01) {
        tied.all(bending => bending.percent_lost() <= named.percent_lost())
      } else {
        identical(named, lowest)
      }
  }
}

fn one_to_name(tied: [Bending]) -> Bending {
  claim is_named(result, tied)

  (lowest, most_lost) = (lowest_of(tied), most_lost_of(tied))
  if most_lost.percent_lost() > lowest.percent_lost() + same_loss { most_lost } else { lowest }
}

// The steps that stand for the ties, in order: all those of a level stretch, and each dip's lowest.
fn Assessment.tied_bendings(self, ties: [Tie]) -> List<Bending> {
  claim every tied in result { @bendings.any(bending => identical(bending, tied)) }

  lowest = @lowest()
  var tied =
    ties.flat_map(tie => if tie.is_level { @inside(tie) } else { [lowest_of(@covering(tie))] })
  if ties.any(tie => @has_strayed_from(tie, lowest)) { tied.push(lowest) }
  tied.sorted_by(bending => bending.toward)
}

// A dip that's sharper than a step can have its lowest step a little way off, as a splinter's does.
fn Assessment.has_strayed_from(self, tie: Tie, lowest: Bending) -> Bool {
  not tie.is_level and @covering(tie, margin: stray_steps).any(near => near.toward == lowest.toward)
}

// The steps between a tie's ends.
fn Assessment.inside(self, tie: Tie) -> List<Bending> {
  @between(in_steps(tie.from.toward).ceil(), in_steps(tie.to.toward).floor())
}

// Those and the nearest step on each side, since a dip may fall between two, and `margin` more.
fn Assessment.covering(self, tie: Tie, margin: F64 = 0) -> List<Bending> {
  @between(in_steps(tie.from.toward).floor() - margin, in_steps(tie.to.toward).ceil() + margin)
}

// The steps go on around, past either end.
fn Assessment.between(self, first: F64, last: F64) -> List<Bending> {
  (some(from), some(to)) = (first.to_int(), last.to_int()) else panic("a step is a modest number")
  List.filled_by(to - from + 1, index => item_around(@bendings, from + index))
}

fn in_steps(angle: F64) -> F64 { angle * F64(steps_per_degree) }

pub fn Assessment.lowest(self) -> Bending { lowest_of(@bendings) }

fn lowest_of(bendings: [Bending]) -> Bending {
  claim bendings.any(bending => identical(bending, result))
  claim every bending in bendings { result.modulus <= bending.modulus }

  var lowest = bendings[0]
  for bending in bendings {
    if bending.modulus < lowest.modulus { lowest = bending }
  }

  lowest
}

// On a trunk that isn't round, this can differ from the weakest direction.
pub fn Assessment.greatest_loss(self) -> Bending { most_lost_of(@bendings) }

fn most_lost_of(bendings: [Bending]) -> Bending {
  claim bendings.any(bending => identical(bending, result))
  claim every bending in bendings { bending.percent_lost() <= result.percent_lost() }

  bendings.max_by(bending => bending.percent_lost()) else panic("there's a direction")
}

pub spec fn is_greatest(loss: Percent, bendings: [Bending]) -> Bool {
  bendings.any(bending => bending.printed_loss() == loss)
    and bendings.all(bending => bending.printed_loss() <= loss)
}

pub fn greatest_printed_loss(bendings: [Bending]) -> Percent {
  claim is_greatest(result, bendings)

  bendings.map(bending => bending.printed_loss()).max() else panic("every direction was tried")
}
