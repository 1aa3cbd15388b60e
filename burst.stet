// One channel's samples, checked once so that measuring and scoring them can't fail.

import ./estimate { Estimate }
import ./grid { Grid, Sample }
import ./layout { bits_per_block, block_size }
import ./measuring { measure_burst }
import ./noiseless { is_all_zero }
import ./scoring { is_scored, score_bits }

// `not_whole_blocks` holds the number of samples, and `not_finite` the index of the first bad one.
pub type BadBurst = not_whole_blocks(Size) | not_finite(Size)

BadBurst is Shown {
  fn text(self) -> Text {
    match self {
      :not_whole_blocks(size) => "a burst is one or more blocks of {block_size} samples, not {size}"
      :not_finite(at) => "sample {at} isn't finite"
    }
  }
}

pub type Burst { channel: Size, samples: [Sample] }
  where samples.size >= block_size and samples.size % block_size == 0
  // A sample that isn't finite is never measured or scored.
  claim all_usable(@samples)

pub spec fn all_usable(samples: [Sample]) -> Bool {
  every sample in samples { sample.is_usable() }
}

pub spec fn is_first_unusable(samples: [Sample], at: Int) -> Bool {
  0 <= at < samples.size
    and not samples[at].is_usable()
    and every i in 0..at { samples[i].is_usable() }
}

// Borrows the samples that arrived on one channel. Channels are numbered from 0, as in a plan.
pub fn Burst.new(channel: Size, samples: [Sample]) -> Burst fails BadBurst {
  spec is_whole = samples.size > 0 and samples.size % 36 == 0

  claim never panics

  // It refuses just what can't be used, and says why.
  claim succeeds == (is_whole and all_usable(samples))
  claim if fails :not_whole_blocks(size) { not is_whole and size == samples.size }
  claim if fails :not_finite(at) { is_whole and is_first_unusable(samples, at) }
  claim if succeeds {
    result.channel == channel and identical(result.samples, samples)
  }

  if samples.is_empty() or samples.size % block_size != 0 { fail :not_whole_blocks(samples.size) }
  if first_not_finite(samples) is some(at) { fail :not_finite(at) }
  Burst { channel, samples }
}

// Measures the channel. The grid that the burst was sent on only matters to the data ratio, and the
// rest comes from the test points alone. With `follow_drift`, the drift is measured too, and undone
// for the rest.
pub fn Burst.measure(self, grid: Grid, follow_drift: Bool = false) -> Estimate {
  claim never allocates
  claim never panics
  claim identical(result, measure_burst(@channel, grid, @samples, follow_drift))
  claim if is_all_zero(@samples) and not follow_drift { result.is_silent() }

  measure_burst(@channel, grid, @samples, follow_drift)
}

// How many bits the burst carries, if it was sent on this grid.
pub fn Burst.bit_count(self, grid: Grid) -> Size {
  @samples.size / block_size * bits_per_block(grid)
}

// Writes each bit's score, in the order that the bits were sent. It's positive for a 0, and
// negative for a 1. If the estimate has a drift, the scores follow it.
pub fn Burst.score(self, grid: Grid, estimate: Estimate, edit scores: [i8]) {
  require scores.size == @bit_count(grid)
  claim never allocates
  claim never panics
  claim is_scored(grid, estimate, @samples, scores)

  score_bits(grid, estimate, @samples, edit scores)
}

// A finite number times 0 is 0, and any other is NaN. So a sum of those products tests every sample
// without a branch, and only a burst that fails is searched.
simd fn first_not_finite(samples: [Sample]) -> Size? {
  require samples.size % block_size == 0
  claim if result is some(at) { is_first_unusable(samples, at) } else { all_usable(samples) }

  var sums = [F32(0); 2 * block_size]
  for block in 0..samples.size / block_size {
    invariant if all_zero(sums) {
      every i in 0..block * block_size { samples[i].is_usable() }
    }

    invariant zero_or_nan(sums)

    points = samples[block * block_size..(block + 1) * block_size]
    spec before = sums
    for k in 0..block_size {
      invariant zero_or_nan(sums)
      invariant every j in 0..2 * block_size {
        if sums[j] == 0.0 { before[j] == 0.0 }
      }

      invariant every j in 0..k {
        if sums[2 * j] == 0.0 and sums[2 * j + 1] == 0.0 { points[j].is_usable() }
      }

      sums[2 * k] += points[k].re * 0.0
      sums[2 * k + 1] += points[k].im * 0.0
    }
  }

  var folded = [F32(0); 8]
  for part in 0..sums.size / 8 {
    invariant zero_or_nan(folded)
    invariant every j in 0..8 * part {
      if folded[j % 8] == 0.0 { sums[j] == 0.0 }
    }

    for k in 0..8 {
      invariant zero_or_nan(folded)
      invariant every j in 0..8 * part + k {
        if folded[j % 8] == 0.0 { sums[j] == 0.0 }
      }

      folded[k] += sums[8 * part + k]
    }
  }

  if folded.sum() == 0.0 { return none }
  samples.find_where(sample => not (sample.re.is_finite() and sample.im.is_finite()))
}

spec fn all_zero(sums: [F32]) -> Bool {
  every sum in sums { sum == 0.0 }
}

spec fn zero_or_nan(sums: [F32]) -> Bool {
  every sum in sums { sum == 0.0 or sum.is_nan() }
}
