// Slow and obvious versions for the tests to compare against. They share no arithmetic with the
// package.

import ./grid { Grid, Sample }

// Returns the position along an axis of the point at `index`, counting from the lowest, for a grid
// whose mean power is 1.
pub fn position(grid: Grid, index: Int) -> F64 {
  side = 1 << grid.bits_per_axis
  F64(2 * index + 1 - side) / (2.0 * F64(side * side - 1) / 3.0).sqrt()
}

// Returns one bit of the label of the point at `index` along an axis, where depth 0 is the
// coarsest. Labels are the textbook Gray code, inverted.
pub fn label_bit(grid: Grid, index: Int, depth: Int) -> Int {
  1 - (((index ^ (index >> 1)) >> (grid.bits_per_axis - 1 - depth)) & 1)
}

// Returns where in a burst's bits the given bit of a data point is.
pub fn bit_index(grid: Grid, point: Int, axis: Int, depth: Int) -> Int {
  point / 32 * 64 * grid.bits_per_axis + (2 * depth + axis) * 32 + point % 32
}

// Returns where in a burst's samples a data point is.
pub fn sample_index(point: Int) -> Int { point / 32 * 36 + 4 + point % 32 }

// Returns bytes that visit each of the grid's points in turn, with `re` changing fastest.
pub fn bytes_for_every_point(grid: Grid) -> List<u8> {
  side = 1 << grid.bits_per_axis
  points = (side * side).round_up(32)
  var bytes = List.filled(points * 2 * grid.bits_per_axis / 8, u8(0))
  for point in 0..points {
    for axis, index in [point % side, point / side % side] {
      for depth in 0..grid.bits_per_axis {
        at = bit_index(grid, point, axis, depth)
        bytes[at / 8] |= u8(label_bit(grid, index, depth) << (at % 8))
      }
    }
  }

  bytes
}

// Returns the burst with a drift undone, and rounded to F32s again.
pub fn without_drift(burst: [Sample], drift: F64) -> List<Sample> {
  List.filled_by(burst.size, at => {
    (re, im, angle) = (F64(burst[at].re), F64(burst[at].im), -drift * F64(at))
    Sample {
      re: F32(re * angle.cos() - im * angle.sin()),
      im: F32(re * angle.sin() + im * angle.cos()),
    }
  })
}

// Returns what the channel multiplies a sample by, once it has drifted through this angle.
fn response_after(angle: F64, response: Sample) -> (F64, F64) {
  (re, im) = (F64(response.re), F64(response.im))
  (re * angle.cos() - im * angle.sin(), re * angle.sin() + im * angle.cos())
}

// Scores one sample by measuring its distance to every point of the grid, as the channel would have
// delivered that point. The result is indexed by axis and then by depth. `turned` is how far the
// channel has drifted by this sample.
pub fn scores(
  grid: Grid,
  response: Sample,
  noise: F64,
  sample: Sample,
  turned: F64,
) -> List<List<Int>> {
  (along, across) = response_after(turned, response)
  side = 1 << grid.bits_per_axis
  positions = List.filled_by(side, index => position(grid, index))

  // The squared distance to the nearest point in each column, and in each row.
  var nearest = List.filled(2, List.filled(side, F64.infinity()))
  for column, x in positions {
    for row, y in positions {
      off_re = F64(sample.re) - (x * along - y * across)
      off_im = F64(sample.im) - (x * across + y * along)
      square = off_re * off_re + off_im * off_im
      nearest[0][column] = min(nearest[0][column], square)
      nearest[1][row] = min(nearest[1][row], square)
    }
  }

  nearest.map(squares => List.filled_by(grid.bits_per_axis, depth => {
    var by_bit = [F64.infinity(); 2]
    for index, square in squares {
      bit = label_bit(grid, index, depth)
      by_bit[bit] = min(by_bit[bit], square)
    }

    steps = (4.0 * (by_bit[1] - by_bit[0]) / noise).clamp(-127.0, 127.0)
    steps.round().to_int() else panic("a score isn't a number")
  }))
}

// Returns a burst's data ratio, by measuring each data point's distance to every point of the grid,
// as the channel would have delivered that point.
pub fn data_ratio_db(grid: Grid, response: Sample, burst: [Sample], drift: F64 = 0.0) -> F64 {
  positions = List.filled_by(1 << grid.bits_per_axis, index => position(grid, index))
  points = burst.size / 36 * 32
  var total = 0.0
  for point in 0..points {
    sample = burst[sample_index(point)]
    (along, across) = response_after(drift * F64(sample_index(point)), response)
    var nearest = F64.infinity()
    for x in positions {
      for y in positions {
        off_re = F64(sample.re) - (x * along - y * across)
        off_im = F64(sample.im) - (x * across + y * along)
        nearest = min(nearest, off_re * off_re + off_im * off_im)
      }
    }

    total += nearest
  }

  power = F64(response.re).powi(2) + F64(response.im).powi(2)
  min(10.0 * (power / (total / F64(points))).log10(), 60.0)
}

// Returns the share of bits that Gaussian noise makes wrong, by adding up the chance that each
// point along an axis lands nearest to each other one.
pub fn error_rate(grid: Grid, snr_db: F64) -> F64 {
  side = 1 << grid.bits_per_axis
  root_noise = 10.0.pow(-snr_db / 20.0)
  half_gap = position(grid, side / 2)
  var wrong_bits = 0.0
  for sent in 0..side {
    for heard in 0..side {
      distance = (position(grid, heard) - position(grid, sent)).abs()
      var chance = ((distance - half_gap) / root_noise).erfc() / 2.0
      if 0 < heard < side - 1 { chance -= ((distance + half_gap) / root_noise).erfc() / 2.0 }
      for depth in 0..grid.bits_per_axis {
        if label_bit(grid, sent, depth) != label_bit(grid, heard, depth) { wrong_bits += chance }
      }
    }
  }

  wrong_bits / F64(side * grid.bits_per_axis)
}

// Returns the ratios at which a grid is advised, from the first up to but not including the second.
fn range_of(grid: Grid, margin_db: F64) -> (F64, F64) {
  edges = [-F64.infinity(), 9.8, 16.6, 22.6, 28.5, 34.3, 40.2, F64.infinity()]
  (edges[grid.bits_per_axis] + margin_db, edges[grid.bits_per_axis + 1] + margin_db)
}

// Returns the present grid if the ratio is in its range, or above that by less than the slack, and
// otherwise the grid whose range it's in.
pub fn advice(ratio_db: F64, margin_db: F64, present: Grid, slack_db: F64) -> Grid {
  (low, high) = range_of(present, margin_db)
  if low <= ratio_db < high + slack_db { return present }
  Grid.all.first_where(grid => ratio_db < range_of(grid, margin_db).1) else panic("it has no range")
}
