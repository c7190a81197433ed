// Finds the directions that tie for the lowest modulus. That's a matter of the trunk's shape alone,
// so it's settled on the smooth section, at any angle, and counted from the trunk's own start.
import ./compass { item_around }
import ./section { Modulus }
import ./smooth { Smooth }
import ./start { from_own_start }
import ./survey { Survey }

// If the strongest direction is within this ratio of the weakest, the weakest is "any".
const any_direction_ratio = 1.0005

// Directions within this ratio of the weakest tie with it.
const tie_ratio = 1.00001

// Moduli within this ratio differ only by rounding.
const flat_ratio = 1 + 1e-12

// Ties that go on for this many degrees are a level stretch, and not just the bottom of a dip.
const level_degrees = 2.0

// The search starts from every tenth of a degree, and halves that until it's about 1e-12°.
const sample_count = 1800
const sample_degrees = 180 / F64(sample_count)
const halvings = 36

pub type Ties = any_direction | at(List<Tie>)

// The bottom of one dip, or a level stretch.
pub data Tie { from: Sample, to: Sample, is_level: Bool }

pub data Sample { toward: Angle, modulus: Modulus }

// The search can stray just outside its half turn. Then `from_strongest` adds up to another half,
// and the trunk's own start up to a whole turn.
pub type Angle = F64 where -1 <= it <= 721

fn Sample.turned(self, degrees: F64) -> Sample { Sample { ..self, toward: @toward + degrees } }

pub fn ties_of(survey: Survey) -> Ties {
  turned = from_own_start(survey)
  smooth = Smooth.of(turned.survey)
  :at(ties) = ties_among(samples_of(smooth), smooth) else return :any_direction
  start = F64(turned.start)
  :at(ties.map(tie => Tie { ..tie, from: tie.from.turned(start), to: tie.to.turned(start) }))
}

// Half a turn of directions, with each dip and peak among them.
fn samples_of(smooth: Smooth) -> List<Sample> {
  evenly = List.filled_by(sample_count, index => sample_at(smooth, F64(index) * sample_degrees))
  from_strongest(List.filled_by(sample_count, index => refined(smooth, evenly, index)))
}

fn sample_at(smooth: Smooth, toward: F64) -> Sample {
  Sample { toward, modulus: smooth.modulus(toward) }
}

// The sample that's nearest a dip or a peak is moved right to it. Any other stays where it is.
fn refined(smooth: Smooth, evenly: [Sample], index: Int) -> Sample {
  before = item_around(evenly, index - 1).modulus
  here = evenly[index].modulus
  after = item_around(evenly, index + 1).modulus
  is_flat = max(before, max(here, after)) <= min(before, min(here, after)) * flat_ratio
  if is_flat { return evenly[index] }
  if before > here and here <= after { return narrow_in(smooth, evenly[index], (a, b) => a < b) }
  if before < here and here >= after { return narrow_in(smooth, evenly[index], (a, b) => a > b) }
  evenly[index]
}

// The best direction between a sample's two neighbors.
fn narrow_in(smooth: Smooth, near: Sample, is_better: fn(F64, F64) -> Bool) -> Sample {
  var best = near, reach = sample_degrees
  for _ in 0..halvings {
    reach /= 2
    for toward in [best.toward - reach, best.toward + reach] {
      tried = sample_at(smooth, toward)
      if is_better(tried.modulus, best.modulus) { best = tried }
    }
  }

  best
}

// In order from the strongest direction around to itself, so that no tie is cut in two.
fn from_strongest(samples: [Sample]) -> List<Sample> {
  claim is_in_order(result)

  top = samples.max_by(sample => sample.modulus) else panic("there are samples")
  turned = samples.map(sample => Sample {
    ..sample,
    toward: top.toward + (sample.toward - top.toward).floor_mod(180),
  })

  prove every sample in turned { sample.toward <= top.toward + 180 }
  turned.sorted_by(sample => sample.toward) + [top.turned(180)]
}

spec fn is_in_order(samples: [Sample]) -> Bool {
  every later in 0..samples.size {
    every earlier in 0..later { samples[earlier].toward <= samples[later].toward }
  }
}

// Whether a tie's ends are within the limit, and so is each sample between them. A billionth of a
// degree is allowed for rounding.
spec fn is_within(tie: Tie, limit: F64, samples: [Sample]) -> Bool {
  tie.from.modulus <= limit and tie.to.modulus <= limit and every sample in samples {
    if tie.from.toward + 1e-9 < sample.toward < tie.to.toward - 1e-9 { sample.modulus <= limit }
  }
}

fn ties_among(samples: [Sample], smooth: Smooth) -> Ties {
  proved require is_in_order(samples)

  // The limits are written out again here, so that a slip in a constant can't change the promise.
  claim any lowest in samples {
    samples.all(sample => lowest.modulus <= sample.modulus)
      and (result is :any_direction)
        == samples.all(sample => sample.modulus <= lowest.modulus * 1.0005)
  }

  // Every tie is within 0.001% of the lowest modulus that was found.
  claim if result is :at(ties) {
    any lowest in samples {
      samples.all(sample => lowest.modulus <= sample.modulus)
        and ties.all(tie => is_within(tie, lowest.modulus * 1.00001, samples))
    }
  }

  bottom = samples.min_by(sample => sample.modulus) else panic("there are samples")
  if samples.all(sample => sample.modulus <= bottom.modulus * any_direction_ratio) {
    return :any_direction
  }

  limit = bottom.modulus * tie_ratio
  :at(runs_up_to(limit, samples).flat_map(run => ties_in(run, limit, samples, smooth)))
}

// Neighboring samples, by their indexes.
data Run { first: Int, last: Int }

spec fn is_run(run: Run, limit: F64, samples: [Sample]) -> Bool {
  0 <= run.first <= run.last < samples.size
    and every index in run.first..=run.last { samples[index].modulus <= limit }
}

// The first sample and the last are the strongest, so each run has a stronger one on both sides.
fn runs_up_to(limit: F64, samples: [Sample]) -> List<Run> {
  claim every run in result { is_run(run, limit, samples) }

  var runs = List<Run>(), first = 0
  for index, sample in samples {
    invariant 0 <= first <= index and every at in first..index { samples[at].modulus <= limit }

    if sample.modulus <= limit { continue }
    if first < index { runs.push(Run { first, last: index - 1 }) }
    first = index + 1
  }

  runs
}

// A run that's too short to be a level stretch is cut into dips at its peaks.
fn ties_in(run: Run, limit: F64, samples: [Sample], smooth: Smooth) -> List<Tie> {
  proved require is_in_order(samples), is_run(run, limit, samples)
  claim every tie in result { is_within(tie, limit, samples) }

  var from = end_of_ties(smooth, limit, samples[run.first], samples[run.first - 1])
  to = end_of_ties(smooth, limit, samples[run.last], samples[run.last + 1])
  if to.toward - from.toward >= level_degrees { return [Tie { from, to, is_level: true }] }

  var dips = List<Tie>()
  for index in run.first..run.last + 1 {
    invariant from.modulus <= limit and from.toward >= samples[run.first - 1].toward - 1e-10
    invariant every dip in dips { is_within(dip, limit, samples) }

    if is_peak(samples, index) {
      dips.push(Tie { from, to: samples[index], is_level: false })
      from = samples[index]
    }
  }

  dips + [Tie { from, to, is_level: false }]
}

fn is_peak(samples: [Sample], index: Int) -> Bool {
  max(samples[index - 1].modulus, samples[index + 1].modulus) <= samples[index].modulus * flat_ratio
}

// Where the modulus passes the limit, between a direction that ties and one that doesn't.
fn end_of_ties(smooth: Smooth, limit: F64, tied: Sample, stronger: Sample) -> Sample {
  spec least = min(tied.toward, stronger.toward)
  spec most = max(tied.toward, stronger.toward)
  proved require tied.modulus <= limit
  claim result.modulus <= limit and least - 1e-10 <= result.toward <= most + 1e-10

  var end = tied, reach = stronger.toward - tied.toward
  for done in 0..halvings {
    spec rounding = F64(done + 1) * 1e-12

    invariant least - rounding <= end.toward <= most + rounding
    invariant least - rounding <= end.toward + reach <= most + rounding

    reach /= 2
    tried = sample_at(smooth, end.toward + reach)
    if tried.modulus <= limit { end = tried }
  }

  end
}
