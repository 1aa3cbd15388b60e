// What a score should be, by a plain search for the nearest points. The claims about scores are in
// these terms, and none of this is ever compiled.

import ./complex { Complex }
import ./estimate { Estimate }
import ./grid { Grid, Sample, label_has_one, position_of }

// A block's scores are each within a step of the plain one, for every sample that the proof covers.
pub spec fn has_plain_scores(
  grid: Grid,
  estimate: Estimate,
  points: [Sample],
  words: [i8],
) -> Bool {
  spec bits = grid.bits_per_axis
  points.size == 32 and words.size == 64 * bits and every depth in 0..bits {
    every k in 0..64 {
      if is_covered(estimate, points[k % 32]) {
        is_plain_score(
          words[64 * depth + k],
          bits,
          depth,
          in_grid_units(grid, estimate.response, points[k % 32], k < 32),
          sharpness_of(grid, estimate),
        )
      }
    }
  }
}

// The prover only follows rounding where it knows that nothing overflows. So the proof covers gains
// from 1e-9 to 1e9, and samples whose parts are up to 50 times the gain. No point's are over 1.8.
pub spec fn is_covered(estimate: Estimate, sample: Sample) -> Bool {
  spec power = estimate.response.power()
  spec most = 50.0 * power.sqrt()
  1e-18 <= power <= 1e18
    and estimate.snr() > 0.0
    and F64(sample.re).abs() <= most
    and F64(sample.im).abs() <= most
}

// Where a sample lies along one axis, once the channel's gain and rotation are undone.
pub spec fn in_grid_units(grid: Grid, response: Sample, sample: Sample, is_re: Bool) -> F64 {
  (re, im, along, across) = (F64(sample.re), F64(sample.im), F64(response.re), F64(response.im))
  spec turned = if is_re { re.mul_add(along, im * across) } else { im.mul_add(along, re * -across) }
  turned * (grid.mean_power().sqrt() / response.power())
}

// The same for a channel that drifts. The proof covers gains from 1e-24 to 1e38, and coordinates
// up to 6,000 grid units from the center, which is over 100 times the gain.
pub spec fn has_plain_drifting_scores(
  grid: Grid,
  estimate: Estimate,
  drift: F64,
  block: Int,
  points: [Sample],
  words: [i8],
) -> Bool {
  spec bits = grid.bits_per_axis
  points.size == 32 and words.size == 64 * bits and every depth in 0..bits {
    every k in 0..64 {
      spec x = without_drift(grid, estimate.response, drift, block, points, k)
      if 1e-48 <= estimate.response.power() <= 1e78 and estimate.snr() > 0.0 and x.abs() <= 6000.0 {
        is_plain_score(words[64 * depth + k], bits, depth, x, sharpness_of(grid, estimate))
      }
    }
  }
}

// Where one of a block's coordinates lies in grid units, once the gain, rotation and drift are
// undone. The `re` parts of its data points come first.
pub spec fn without_drift(
  grid: Grid,
  response: Sample,
  drift: F64,
  block: Int,
  points: [Sample],
  k: Int,
) -> F64 {
  require points.size == 32, 0 <= k < 64

  spec here =
    block_response(grid, response, drift, block).times(Complex.turn(F64(4 + k % 32) * drift))
  spec place = Complex.of(points[k % 32]).turned_back(here)
  if k < 32 { place.re } else { place.im }
}

// The response at a block's first sample, scaled so that turning back by it gives grid units.
pub spec fn block_response(grid: Grid, response: Sample, drift: F64, block: Int) -> Complex {
  if block <= 0 {
    return Complex.of(response).scaled(grid.mean_power().sqrt() / response.power())
  }

  block_response(grid, response, drift, block - 1).times(Complex.turn(36.0 * drift))
}

pub spec fn sharpness_of(grid: Grid, estimate: Estimate) -> F64 {
  estimate.snr() / grid.mean_power()
}

// Whether `x` is on this point's side of the midpoint between it and the other.
pub spec fn is_nearer(bits: Int, x: F64, point: Int, other: Int) -> Bool {
  require 1 <= bits <= 6, 0 <= point < 64, 0 <= other < 64

  spec midpoint = F64(point + other + 1 - (1 << bits))
  (point >= other or x <= midpoint) and (point <= other or x >= midpoint)
}

// Of the points along an axis whose labels have this bit at this depth, none is nearer to `x`.
pub spec fn is_nearest_with(is_one: Bool, bits: Int, depth: Int, x: F64, point: Int) -> Bool {
  1 <= bits <= 6
    and 0 <= point < 1 << bits
    and label_has_one(bits, point, depth) == is_one
    and every other in 0..1 << bits {
      if label_has_one(bits, other, depth) == is_one { is_nearer(bits, x, point, other) }
    }
}

// The square of the distance to `one`, less that of the distance to `zero`. It's in factors, so
// that rounding can't swamp it when `x` is far out.
pub spec fn squares_apart(bits: Int, x: F64, zero: Int, one: Int) -> F64 {
  require 1 <= bits <= 6, 0 <= zero < 64, 0 <= one < 64

  (a, b) = (position_of(bits, zero), position_of(bits, one))
  F64(a - b) * (2.0 * x - F64(a + b))
}

pub spec fn is_within_a_step(score: i8, steps: F64) -> Bool {
  (F64(score) - steps.clamp(-127.0, 127.0)).abs() <= 1.0
}

// `x` is in grid units, and `sharpness` is 1 over the power of the noise in those units.
pub spec fn is_plain_score(score: i8, bits: Int, depth: Int, x: F64, sharpness: F64) -> Bool {
  1 <= bits <= 6 and any zero in 0..1 << bits {
    any one in 0..1 << bits {
      is_nearest_with(false, bits, depth, x, zero)
        and is_nearest_with(true, bits, depth, x, one)
        and is_within_a_step(score, 4.0 * squares_apart(bits, x, zero, one) * sharpness)
    }
  }
}
