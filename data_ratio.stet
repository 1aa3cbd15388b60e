// Measures how far a burst's data points are from its grid, which shows damage that spares the test
// points.
//
// Distances are in cells. A cell is 2 grid units wide, so counting from the lowest point along an
// axis puts each at a whole number, and rounding finds the nearest.

import ./grid { Grid, Sample }
import ./layout { block_size, coordinates, data_points_per_block, test_points_per_block }
import ./tracking { Tracker }

// An F32 sum is passed on to an F64 after this many blocks, before its rounding can matter.
const blocks_per_sum = 64

// The grid as a channel delivers it.
type Cells {
  // These turn a sample into cells from the center.
  along: F64,
  across: F64,

  // The number of the highest point along an axis.
  last: F64,
}

// Returns the power of `response`, over the mean squared distance from each data point to the
// nearest point of the grid, as that response would deliver it. It's infinite if they're all there.
pub fn data_ratio(grid: Grid, response: Sample, burst: [Sample]) -> F64 {
  claim never allocates
  claim never panics

  // This is a grid's mean power, and so the response's, in square cells.
  power = grid.mean_power() / 4.0
  scale = power.sqrt() / response.power()
  cells = Cells {
    along: scale * F64(response.re),
    across: scale * F64(response.im),
    last: F64((1 << grid.bits_per_axis) - 1),
  }

  // F32s overflow if the gain is tiny or a sample is huge.
  quick = cells.squares_in_f32(burst)
  squares = if quick.is_finite() { quick } else { cells.squares_in_f64(burst) }
  power * F64(burst.size / block_size * data_points_per_block) / squares
}

// The same for a channel that drifts, where `response` is the first sample's.
pub simd fn drifting_data_ratio(grid: Grid, response: Sample, drift: F64, burst: [Sample]) -> F64 {
  claim never allocates
  claim never panics

  last = F64((1 << grid.bits_per_axis) - 1)
  blocks = burst.size / block_size
  var tracker = Tracker.new(grid, response, drift), sums = [0.0; 16]
  for block in 0..blocks {
    places = tracker.place_next(data_points(burst, block))
    for part in 0..coordinates / sums.size {
      for k in 0..sums.size {
        x = (places[sums.size * part + k] + last) / 2.0
        off = x - x.clamp(0.0, last).round_half_even()
        sums[k] = off.mul_add(off, sums[k])
      }
    }
  }

  grid.mean_power() / 4.0 * F64(blocks * data_points_per_block) / sums.sum()
}

// Adds up the squared distances. If anything overflows, the result isn't finite.
simd fn Cells.squares_in_f32(self, burst: [Sample]) -> F64 {
  // A row has `re` and then `im` for each of a block's data points, in the order that they arrive.
  (along, last, center) = (F32(@along), F32(@last), F32(@last / 2.0))
  var across = [F32(0); coordinates]
  for k in 0..coordinates {
    across[k] = F32(if k % 2 == 0 { @across } else { -@across })
  }

  blocks = burst.size / block_size
  var total = 0.0
  for first in 0..blocks by blocks_per_sum {
    var sums = [F32(0); coordinates]
    for block in first..min(first + blocks_per_sum, blocks) {
      points = data_points(burst, block)
      var parts = [F32(0); coordinates]
      for k in 0..data_points_per_block {
        (parts[2 * k], parts[2 * k + 1]) = (points[k].re, points[k].im)
      }

      for k in 0..coordinates {
        x = parts[k].mul_add(along, parts[k ^ 1].mul_add(across[k], center))
        off = x - x.clamp(0.0, last).round_half_even()
        sums[k] = off.mul_add(off, sums[k])
      }
    }

    var folded = [F32(0); 8]
    for part in 0..sums.size / 8 {
      for k in 0..8 { folded[k] += sums[8 * part + k] }
    }

    total += F64(folded.sum())
  }

  total
}

// The same in F64, which no finite samples can overflow.
fn Cells.squares_in_f64(self, burst: [Sample]) -> F64 {
  var total = 0.0
  for block in 0..burst.size / block_size {
    for point in data_points(burst, block) {
      (re, im) = (F64(point.re), F64(point.im))
      for turned in [re * @along + im * @across, im * @along - re * @across] {
        x = turned + @last / 2.0
        total += (x - x.clamp(0.0, @last).round_half_even()).powi(2)
      }
    }
  }

  total
}

inline fn data_points(burst: [Sample], block: Size) -> [Sample] {
  proved require (block + 1) * block_size <= burst.size

  burst[block * block_size + test_points_per_block..(block + 1) * block_size]
}
