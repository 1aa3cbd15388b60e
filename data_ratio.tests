import random
import ./helpers { any_channel, data_grids, random_burst, sparing_test_points, zero }
import ./measuring { measure_burst }
import ./plain
import ./simulator { Channel }

fn expect_plain_ratio(grid: Grid, burst: [Sample], follow_drift: Bool = false) {
  estimate = measure_burst(0, grid, burst, follow_drift)
  expect (estimate.data_ratio_db is none) == (estimate.gain() == 0.0)
  if estimate.data_ratio_db is some(found) {
    expected = plain.data_ratio_db(grid, estimate.response, burst, estimate.drift else 0.0)
    expect found.is_near(expected, 0.05)
  }
}

test "a data ratio, worked by hand" {
  // In grid units the points are at (2.5, -7), which is 0.5 and 4 from the nearest, at (3, -3).
  // The channel doubles them and turns them a quarter turn, and the grid's mean power is 10.
  unit = 2.0 / F32(10).sqrt()
  burst = List.filled(36, Sample { re: 7.0 * unit, im: 2.5 * unit })
  expect data_ratio(:qam16, Sample { re: 0.0, im: 2.0 }, burst).is_near(10.0 / 16.25, 1e-6)
}

test "at any gain and noise, the data ratio is the plain version's" (seed: u32) {
  grid = each(data_grids)
  var rng = random.new(seed)

  // The second and third ranges are where an F32 overflows or loses digits.
  (lowest, decades) = each((-45.0, 83.0), (-45.0, 9.0), (37.0, 1.0))
  gain = 10.0.pow(lowest + decades * rng.float())
  channel = Channel.with_snr(10.0 + 55.0 * rng.float(), gain, 7.0 * rng.float())
  expect_plain_ratio(grid, random_burst(grid, 1 + rng.below(2), channel, edit rng))
}

test "with wild samples, the data ratio is the plain version's" (parts: List<F32>, seed: u32) {
  (grid, follow_drift, is_measured_exactly) =
    (each(data_grids), each(false, true), each(true, false))
  var rng = random.new(seed)
  clean = any_channel(-45.0, 83.0, follow_drift, edit rng)
  noise = if is_measured_exactly {
    0.0
  } else {
    clean.gain.powi(2) / 10.0.pow(1.0 + 5.5 * rng.float())
  }

  var burst = random_burst(grid, 2 + rng.below(2), Channel { ..clean, noise }, edit rng)
  expect_plain_ratio(grid, burst, follow_drift)

  tame = copy burst
  for part in parts.filter(part => part.is_finite()) {
    edit sample = burst[rng.below(burst.size)]
    if rng.chance(0.5) { sample.re = part } else { sample.im = part }
  }

  if is_measured_exactly { burst = sparing_test_points(tame, burst) }
  expect_plain_ratio(grid, burst, follow_drift)
}

test "the largest sample on the faintest channel has a finite data ratio" {
  var rng = random.new(1)
  var burst = random_burst(:qam4096, 1, Channel { gain: 1.4e-45 }, edit rng)
  burst[35] = Sample { re: F32.max_value(), im: -F32.max_value() }
  expect measure_burst(0, :qam4096, burst).data_ratio_db is some(found)
    and found.is_near(-1655.7, 0.1)
}

test "every block of a long burst counts, and only its data points" {
  blocks = each(63, 64, 65, 129)
  var rng = random.new(1)
  clean = random_burst(:qam4, blocks, Channel {}, edit rng)
  for block in 0..blocks {
    var burst = copy clean
    burst[36 * block + block % 4] = zero
    burst[36 * block + 4 + block % 32] = zero
    ratio = data_ratio(:qam4, Sample { re: 1.0, im: 0.0 }, burst)
    expect ratio.is_near(F64(32 * blocks), 0.01)
  }
}

test "a channel that's off or silent has no data ratio" {
  var rng = random.new(1)
  expect measure_burst(0, :off, random_burst(:qam4, 1, Channel {}, edit rng)).data_ratio_db is none
  expect measure_burst(0, each(data_grids), List.filled(36, zero)).data_ratio_db is none
}
