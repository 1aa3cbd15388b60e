// Measures how far a burst's data points are from its grid, which shows damage that spares the test
// points.
//
// Distances are in cells. A cell is 2 grid units wide, so counting from the lowest point along an
// axis puts each at a whole number, and rounding finds the nearest.

import ./complex { Complex }
import ./grid { Grid, Sample }
import ./layout { block_size, coordinates, data_points, data_points_per_block }
import ./tracking { Tracker }

// An F32 sum is passed on to an F64 after this many blocks, before its rounding can matter.
const blocks_per_sum = 64

// A grid, measured in cells.
type Cells {
  // The number of the highest point along an axis.
  last: F64,

  // The grid's mean power, and so the response's, in square cells.
  power: F64,
}

// Returns the power of `response`, over the mean squared distance from each data point to the
// nearest point of the grid, as that response would deliver it. It's infinite if they're all there.
// If there's a drift, `response` is the first sample's.
pub fn data_ratio(grid: Grid, response: Sample, burst: [Sample], drift: F64? = none) -> F64 {
  claim never allocates
  claim never panics

  cells = Cells { last: F64((1 << grid.bits_per_axis) - 1), power: grid.mean_power() / 4.0 }
  squares = if drift is some(rate) {
    cells.drifting_squares(grid, response, rate, burst)
  } else {
    cells.steady_squares(response, burst)
  }

  cells.power * F64(burst.size / block_size * data_points_per_block) / squares
}

// Returns how far a place along an axis is from the nearest of the points, which are at 0 to
// `last`.
inline fn off_grid<T: Float + Ordered>(place: T, last: T) -> T {
  place - place.clamp(0.0, last).round_half_even()
}

// Adds up the squared distances of a burst's data points.
fn Cells.steady_squares(self, response: Sample, burst: [Sample]) -> F64 {
  // Turning a sample back by this gives cells from the center.
  delivery = Complex.of(response).scaled(@power.sqrt() / response.power())

  // F32s overflow if the gain is tiny or a sample is huge.
  quick = @squares_in_f32(delivery, burst)
  if quick.is_finite() { quick } else { @squares_in_f64(delivery, burst) }
}

// If anything overflows, the result isn't finite.
simd fn Cells.squares_in_f32(self, delivery: Complex, burst: [Sample]) -> F64 {
  // The lanes have `re` and then `im` for each data point of a block, in the order that they
  // arrive.
  (along, last, center) = (F32(delivery.re), F32(@last), F32(@last / 2.0))
  var across = [F32(0); coordinates]
  for k in 0..coordinates {
    across[k] = F32(if k % 2 == 0 { delivery.im } else { -delivery.im })
  }

  blocks = burst.size / block_size
  var total = 0.0
  for first in 0..blocks by blocks_per_sum {
    var sums = [F32(0); coordinates]
    for block in first..min(first + blocks_per_sum, blocks) {
      points = data_points(burst, block)
      var parts = [F32(0); coordinates]
      for k in 0..data_points_per_block {
        (parts[2 * k], parts[2 * k + 1]) = (points[k].re, points[k].im)
      }

      for k in 0..coordinates {
        off = off_grid(parts[k].mul_add(along, parts[k ^ 1].mul_add(across[k], center)), last)
        sums[k] = off.mul_add(off, sums[k])
      }
    }

    var folded = [F32(0); 8]
    for part in 0..sums.size / 8 {
      for k in 0..8 { folded[k] += sums[8 * part + k] }
    }

    total += F64(folded.sum())
  }

  total
}

// The same in F64, which no finite samples can overflow.
fn Cells.squares_in_f64(self, delivery: Complex, burst: [Sample]) -> F64 {
  var total = 0.0
  for block in 0..burst.size / block_size {
    for point in data_points(burst, block) {
      (re, im) = (F64(point.re), F64(point.im))
      for turned in [re * delivery.re + im * delivery.im, im * delivery.re - re * delivery.im] {
        total += off_grid(turned + @last / 2.0, @last).powi(2)
      }
    }
  }

  total
}

// The same for a channel that drifts. A Tracker works in F64, so there's no quick try.
simd fn Cells.drifting_squares(
  self,
  grid: Grid,
  response: Sample,
  drift: F64,
  burst: [Sample],
) -> F64 {
  var tracker = Tracker.new(grid, response, drift), sums = [0.0; 16]
  for block in 0..burst.size / block_size {
    places = tracker.place_next(data_points(burst, block))
    for part in 0..coordinates / sums.size {
      for k in 0..sums.size {
        off = off_grid((places[sums.size * part + k] + @last) / 2.0, @last)
        sums[k] = off.mul_add(off, sums[k])
      }
    }
  }

  sums.sum()
}
