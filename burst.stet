// One channel's samples, checked once so that measuring and scoring them can't fail.

import ./estimate as measuring { Estimate }
import ./grid { Grid, Sample }
import ./layout { bits_per_block, block_size }
import ./scoring { score_bits }

// `not_whole_blocks` holds the number of samples, and `not_finite` the index of the first bad one.
pub type BadBurst = not_whole_blocks(Size) | not_finite(Size)

BadBurst is Shown {
  fn text(self) -> Text {
    match self {
      :not_whole_blocks(size) => "a burst is one or more blocks of {block_size} samples, not {size}"
      :not_finite(at) => "sample {at} isn't finite"
    }
  }
}

pub type Burst { samples: [Sample] }
  where samples.size >= block_size and samples.size % block_size == 0

// Borrows the samples that arrived on one channel.
pub fn Burst.new(samples: [Sample]) -> Burst fails BadBurst {
  if samples.is_empty() or samples.size % block_size != 0 { fail :not_whole_blocks(samples.size) }
  if first_not_finite(samples) is some(at) { fail :not_finite(at) }
  Burst { samples }
}

// Measures the channel from the test points alone, so it needn't know the grid.
pub fn Burst.measure(self) -> Estimate {
  claim never allocates

  measuring.measure(@samples)
}

// How many bits the burst carries, if it was sent on this grid.
pub fn Burst.bit_count(self, grid: Grid) -> Size {
  @samples.size / block_size * bits_per_block(grid)
}

// Writes each bit's score, in the order that the bits were sent. It's positive for a 0, and
// negative for a 1.
pub fn Burst.score(self, grid: Grid, estimate: Estimate, edit scores: [i8]) {
  require scores.size == @bit_count(grid)
  claim never allocates

  score_bits(grid, estimate, @samples, edit scores)
}

// A finite number times 0 is 0, and any other is NaN. So a sum of those products tests every sample
// without a branch, and only a burst that fails is searched.
simd fn first_not_finite(samples: [Sample]) -> Size? {
  require samples.size % block_size == 0

  var sums = [F32(0); 2 * block_size]
  for block in 0..samples.size / block_size {
    row = samples[block * block_size..(block + 1) * block_size]
    for k in 0..block_size {
      sums[2 * k] = row[k].re.mul_add(0.0, sums[2 * k])
      sums[2 * k + 1] = row[k].im.mul_add(0.0, sums[2 * k + 1])
    }
  }

  var folded = [F32(0); 8]
  for part in 0..sums.size / 8 {
    for k in 0..8 { folded[k] += sums[8 * part + k] }
  }

  if folded.sum() == 0.0 { return none }
  samples.find_where(sample => not (sample.re.is_finite() and sample.im.is_finite()))
}
