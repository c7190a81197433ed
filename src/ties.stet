// Finds the directions that tie for the lowest modulus. That's a matter of the trunk's shape alone,
// so it's settled on the smooth section, at any angle, and counted from the trunk's own start.
import ./section { Modulus }
import ./smooth { Smooth }
import ./start { from_own_start }
import ./survey { Survey }

// If the strongest direction is within this ratio of the weakest, the weakest is "any".
const any_direction_ratio = 1.0005

// Directions within this ratio of the weakest tie with it.
const tie_ratio = 1.00001

// Moduli within this ratio differ only by rounding.
const flat_ratio = 1 + 1e-12

// Ties that go on for this many degrees are a level stretch, and not just the bottom of a dip.
const level_degrees = 2.0

// The search starts from every tenth of a degree, and halves that until it's about 1e-12°.
const sample_count = 1800
const sample_degrees = 180 / F64(sample_count)
const halvings = 36

pub type Ties = any_direction | at(List<Tie>)

// The bottom of one dip, or a level stretch. Its angles may go on past 180.
pub data Tie { from: F64, to: F64, is_level: Bool }

data Sample { toward: F64, modulus: Modulus }

pub fn ties_of(survey: Survey) -> Ties {
  turned = from_own_start(survey)
  smooth = Smooth.of(turned.survey)
  :at(ties) = ties_among(samples_of(smooth), smooth) else return :any_direction
  start = F64(turned.start)
  :at(ties.map(tie => Tie { ..tie, from: tie.from + start, to: tie.to + start }))
}

// Half a turn of directions, with each dip and peak among them.
fn samples_of(smooth: Smooth) -> List<Sample> {
  evenly = List.filled_by(sample_count, index => sample_at(smooth, F64(index) * sample_degrees))
  from_strongest(List.filled_by(sample_count, index => refined(smooth, evenly, index)))
}

fn sample_at(smooth: Smooth, toward: F64) -> Sample {
  Sample { toward, modulus: smooth.modulus(toward) }
}

// The sample that's nearest a dip or a peak is moved right to it. Any other stays where it is.
fn refined(smooth: Smooth, evenly: [Sample], index: Int) -> Sample {
  before = evenly[(index - 1).floor_mod(sample_count)].modulus
  here = evenly[index].modulus
  after = evenly[(index + 1) % sample_count].modulus
  is_flat = max(before, max(here, after)) <= min(before, min(here, after)) * flat_ratio
  if is_flat { return evenly[index] }
  if before > here and here <= after { return narrow_in(smooth, evenly[index], (a, b) => a < b) }
  if before < here and here >= after { return narrow_in(smooth, evenly[index], (a, b) => a > b) }
  evenly[index]
}

// The best direction between a sample's two neighbors.
fn narrow_in(smooth: Smooth, near: Sample, is_better: fn(F64, F64) -> Bool) -> Sample {
  var best = near, reach = sample_degrees
  for _ in 0..halvings {
    reach /= 2
    for toward in [best.toward - reach, best.toward + reach] {
      tried = sample_at(smooth, toward)
      if is_better(tried.modulus, best.modulus) { best = tried }
    }
  }

  best
}

// In order from the strongest direction around to itself, so that no tie is cut in two.
fn from_strongest(samples: [Sample]) -> List<Sample> {
  top = samples.max_by(sample => sample.modulus) else panic("there are samples")
  turned = samples.map(sample => Sample {
    ..sample,
    toward: top.toward + (sample.toward - top.toward).floor_mod(180),
  })

  turned.sorted_by(sample => sample.toward) + [Sample { ..top, toward: top.toward + 180 }]
}

fn ties_among(samples: [Sample], smooth: Smooth) -> Ties {
  // The limit is written out again here, so that a slip in a constant can't change the promise.
  claim any lowest in samples {
    samples.all(sample => lowest.modulus <= sample.modulus)
      and (result is :any_direction)
        == samples.all(sample => sample.modulus <= lowest.modulus * 1.0005)
  }

  bottom = samples.min_by(sample => sample.modulus) else panic("there are samples")
  if samples.all(sample => sample.modulus <= bottom.modulus * any_direction_ratio) {
    return :any_direction
  }

  :at(ties_up_to(bottom.modulus * tie_ratio, samples, smooth))
}

// The first sample and the last are the strongest, so neither is in a tie.
fn ties_up_to(limit: F64, samples: [Sample], smooth: Smooth) -> List<Tie> {
  // `edges` has the start of the current run of ties, and each peak in it so far.
  var ties = List<Tie>(), edges = List<F64>()
  for index, here in samples {
    if here.modulus > limit { continue }
    (before, after) = (samples[index - 1], samples[index + 1])
    if before.modulus > limit {
      edges.push(end_of_ties(smooth, limit, here.toward, before.toward))
    }

    if max(before.modulus, after.modulus) <= here.modulus * flat_ratio { edges.push(here.toward) }
    if after.modulus > limit {
      edges.push(end_of_ties(smooth, limit, here.toward, after.toward))
      ties.append(ties_between(edges))
      edges.clear()
    }
  }

  ties
}

// A run that's too short to be a level stretch has a dip between each edge and the next.
fn ties_between(edges: [F64]) -> List<Tie> {
  [from, .., to] = edges else panic("a run has two ends")
  if to - from >= level_degrees { return [Tie { from, to, is_level: true }] }
  List.filled_by(edges.size - 1, at => Tie { from: edges[at], to: edges[at + 1], is_level: false })
}

// Where the modulus passes the limit, between a direction that ties and one that doesn't.
fn end_of_ties(smooth: Smooth, limit: F64, tied: F64, stronger: F64) -> F64 {
  var end = tied, reach = stronger - tied
  for _ in 0..halvings {
    reach /= 2
    if smooth.modulus(end + reach) <= limit { end += reach }
  }

  end
}
