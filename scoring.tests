import math { pi }
import random
import ./deciding { decide }
import ./helpers { any_channel, burst_of, data_grids, random_burst, zero }
import ./measuring { measure_burst }
import ./plain
import ./simulator { Channel }
import ./untuned

fn scores_of(grid: Grid, estimate: Estimate, burst: [Sample]) -> List<i8> {
  // No score is -128, so one that's left unwritten shows.
  var scores = List.filled(burst.size / block_size * bits_per_block(grid), i8(-128))
  score_bits(grid, estimate, burst, edit scores)
  scores
}

// Returns the most by which any score differs from the plain version's.
fn worst_difference(grid: Grid, estimate: Estimate, burst: [Sample]) -> Int {
  scores = scores_of(grid, estimate, burst)
  var worst = 0
  for point in 0..burst.size / 36 * 32 {
    sample = burst[plain.sample_index(point)]
    turned = (estimate.drift else 0.0) * F64(plain.sample_index(point))
    for axis, expected in plain.scores(grid, estimate.response, estimate.noise, sample, turned) {
      for depth, score in expected {
        worst = max(worst, (Int(scores[plain.bit_index(grid, point, axis, depth)]) - score).abs())
      }
    }
  }

  worst
}

test to_score {
  0.49   => 0
  0.51   => 1
  -0.51  => -1
  126.6  => 127
  128.0  => 127
  -300.0 => -127
}

test "scores, worked by hand" {
  // In grid units the sample is at (2.5, -0.5), and the noise is 2. For the first bit, the nearest
  // points are at -1 and 3, so its score is 4 * (3.5 * 3.5 - 0.5 * 0.5) / 2.
  root = F32(10).sqrt()
  burst = List.filled(36, Sample { re: 2.5 / root, im: -0.5 / root })
  scores = scores_of(:qam16, Estimate.of(Sample { re: 1.0, im: 0.0 }, 0.2, 4), burst)
  expect [scores[0], scores[32], scores[64], scores[96]] == [24, -4, -4, 12]
}

test "without noise, every point of every grid comes back, with full confidence" {
  grid = each(data_grids)
  (follow_drift, drift) = each((false, 0.0), (true, -0.04), (true, 0.0), (true, 0.04))

  // Following takes two blocks.
  bytes = plain.bytes_for_every_point(grid) + plain.bytes_for_every_point(grid)
  var burst = burst_of(grid, bytes), rng = random.new(1)
  channel = Channel { gain: each(1e-35, 1.0, 1e38), rotation: each(0.0, 2.5), drift }
  channel.carry(edit burst, edit rng)

  scores = scores_of(grid, measure_burst(0, grid, burst, follow_drift), burst)
  expect decide(scores) == bytes
  expect scores.all(score => score == 127 or score == -127)
}

test "noisy scores are within a step of the plain version's" (seed: u32) {
  (grid, follow_drift) = (each(data_grids), each(false, true))
  var rng = random.new(seed)
  clean = any_channel(-42.0, 75.0, follow_drift, edit rng)
  channel = Channel { ..clean, noise: clean.gain.powi(2) / 10.0.pow(7.0 * rng.float() - 0.5) }
  burst = random_burst(grid, 2, channel, edit rng)
  expect worst_difference(grid, measure_burst(0, grid, burst, follow_drift), burst) <= 1
}

// Rounding matters most where the noise is least, and the sample so near a boundary that its score
// doesn't reach the limit. Random samples are seldom there, so this returns a burst whose data
// points all are. Along the other axis, they're about `far_out` times as far out as a grid's own.
fn beside_boundaries(grid: Grid, snr: F64, far_out: F64, edit rng: random.Rng) -> List<Sample> {
  side = 1 << grid.bits_per_axis
  unit = plain.position(grid, side / 2)
  var burst = random_burst(grid, 2, Channel {}, edit rng)
  for point in 0..64 {
    boundary = plain.position(grid, point % (side - 1)) + unit
    (near, far) = (boundary + (rng.float() - 0.5) * 16.0 / (snr * unit), far_out * rng.normal())
    (re, im) = if rng.chance(0.5) { (near, far) } else { (far, near) }
    burst[plain.sample_index(point)] = Sample { re: F32(re), im: F32(im) }
  }

  burst
}

test "scores beside a boundary are within a step of the plain version's" {
  (grid, snr) = (each(data_grids), each(1e2, 1e4, 1e6))
  var rng = random.new(1 << grid.bits_per_axis)
  var burst = beside_boundaries(grid, snr, 100.0, edit rng)
  Channel { gain: 0.37, rotation: 0.9 }.carry(edit burst, edit rng)
  response = Sample { re: F32(0.37 * 0.9.cos()), im: F32(0.37 * 0.9.sin()) }
  expect worst_difference(grid, Estimate.of(response, 0.37 * 0.37 / snr, 4), burst) <= 1
}

// Undoing the drift in F32 would fail this one.
test "when following, scores beside a boundary are within a step of the plain version's" (
  seed: u32,
) {
  grid = each(data_grids)
  var rng = random.new(seed)
  var burst = beside_boundaries(grid, 1e6, 10.0, edit rng)
  any_channel(-30.0, 60.0, drifts: true, edit rng).carry(edit burst, edit rng)
  expect worst_difference(grid, measure_burst(0, grid, burst, follow_drift: true), burst) <= 1
}

// A data point has the highest scores, with the signs of the corner that lies toward this angle.
fn expect_corner(grid: Grid, scores: [i8], point: Size, toward: F64) {
  for axis, lean in [toward.cos(), toward.sin()] {
    corner = if lean > 0.0 { (1 << grid.bits_per_axis) - 1 } else { 0 }
    for depth in 0..grid.bits_per_axis {
      expected = if plain.label_bit(grid, corner, depth) == 0 { 127 } else { -127 }
      expect scores[plain.bit_index(grid, point, axis, depth)] == expected
    }
  }
}

test "a huge sample gets the highest scores, with the signs of the nearest corner" {
  grid = each(data_grids)
  gain: F32 = each(1e-44, 1e-20, 1.0)
  size = each(1e12, F32.max_value())
  estimate = Estimate.of(Sample { re: gain, im: 0.0 }, F64(gain).powi(2) * each(0.0, 1.0, 9e5), 4)
  scores = scores_of(grid, estimate, List.filled(36, Sample { re: size, im: -size }))
  expect_corner(grid, scores, 0, toward: -pi / 4.0)
}

test "a sample that's huge along one axis leaves the other's scores alone" {
  grid = each(data_grids)
  estimate = Estimate.of(Sample { re: 0.3, im: 0.7 }, 0.01, 4)
  at_center = scores_of(grid, estimate, List.filled(36, zero))
  huge = Sample { re: F32(0.3).ldexp(120), im: F32(0.7).ldexp(120) }
  far_out = scores_of(grid, estimate, List.filled(36, huge))
  for depth in 0..grid.bits_per_axis {
    at = plain.bit_index(grid, 0, 1, depth)
    expect far_out[at] == at_center[at]
  }
}

test "where no signal was heard, every score is 0" {
  estimate = Estimate.of(zero, each(0.0, 1.0), 4)
  burst = List.filled(36, Sample { re: each(0.0, 3e38), im: -1.0 })
  expect scores_of(each(data_grids), estimate, burst).all(score => score == 0)
}

// A block skips the full arithmetic if all of its scores are the highest. Here one coordinate in
// each block is about where its score drops to 126, and the others are at their points.
test "scores at the edge of the highest are exactly the untuned code's" (grid: Grid, seed: u32) {
  if grid is :off { return }
  var rng = random.new(seed)
  side = 1 << grid.bits_per_axis
  unit = plain.position(grid, side / 2)
  snr = min(10.0.pow((grid.needed_snr_db - 2.0 + 60.0 * rng.float().powi(2)) / 10.0), 1e6)
  edge = 126.5 / (16.0 * snr * unit)

  var burst = random_burst(grid, 8, Channel {}, edit rng)
  for block in 0..8 {
    boundary = plain.position(grid, rng.below(side + 1)) - unit
    offset = edge + rng.normal() * unit * 10.0.pow(-2.0 - 5.0 * rng.float())
    position = F32(if rng.chance(0.5) { boundary + offset } else { boundary - offset })
    edit sample = burst[plain.sample_index(32 * block + rng.below(32))]
    if rng.chance(0.5) { sample.re = position } else { sample.im = position }
  }

  (gain, rotation) = (10.0.pow(78.0 * rng.float() - 40.0), 7.0 * rng.float())
  Channel { gain, rotation }.carry(edit burst, edit rng)
  response = Sample { re: F32(gain * rotation.cos()), im: F32(gain * rotation.sin()) }
  estimate = Estimate.of(response, gain * gain / snr, 4)
  expect scores_of(grid, estimate, burst) == untuned.scores(grid, estimate, burst)
}

// The rest are for what the proof leaves out, which is extreme gains and samples that are far out.
// Their blocks arrive without noise, and so would otherwise take the shortcut.

// Returns an estimate of the channel that has any ratio of signal to noise from -59 dB to 60 dB.
fn any_estimate(channel: Channel, edit rng: random.Rng) -> Estimate {
  (gain, rotation) = (channel.gain, channel.rotation)
  response = Sample { re: F32(gain * rotation.cos()), im: F32(gain * rotation.sin()) }
  Estimate.of(response, response.power() / 10.0.pow(11.9 * rng.float() - 5.9), 4)
}

test "at any gain, a sample far off the grid scores within a step of the plain version" (
  seed: u32,
) {
  grid = each(data_grids)
  var rng = random.new(seed)
  channel = any_channel(-42.0, 75.0, drifts: false, edit rng)
  var block = random_burst(grid, 1, channel, edit rng)

  // Any further out, the plain version's own rounding would be worth a step.
  size = channel.gain * 10.0.pow(3.0 * rng.float())
  block[plain.sample_index(rng.below(32))] = Sample {
    re: F32(size * rng.normal()),
    im: F32(size * rng.normal()),
  }

  expect worst_difference(grid, any_estimate(channel, edit rng), block) <= 1
}

test "one wild sample in a clean block gets the signs of its corner, however it's turned" (
  seed: u32,
) {
  grid = each(data_grids)
  var rng = random.new(seed)
  exponent = 60.0 * rng.float() - 40.0
  channel = Channel { gain: 10.0.pow(exponent), rotation: 7.0 * rng.float() }
  var block = random_burst(grid, 1, channel, edit rng)

  // It's from 1e12 times the gain up to the largest F32s, and well inside its quadrant.
  size = 10.0.pow(exponent + 12.0 + (26.5 - exponent) * rng.float())
  (point, toward) = (rng.below(32), 7.0 * rng.float())
  if min(toward.cos().abs(), toward.sin().abs()) < 0.01 { return }
  angle = toward + channel.rotation
  block[plain.sample_index(point)] = Sample {
    re: F32(size * angle.cos()),
    im: F32(size * angle.sin()),
  }

  scores = scores_of(grid, any_estimate(channel, edit rng), block)
  expect_corner(grid, scores, point, toward)
}

test "when following, the largest samples get the signs of their corners" (seed: u32) {
  grid = each(data_grids)
  var rng = random.new(seed)
  channel = any_channel(-40.0, 66.0, drifts: true, edit rng)
  var burst = random_burst(grid, 3, channel, edit rng)

  point = rng.below(96)
  at = plain.sample_index(point)
  burst[at] = Sample { re: F32.max_value(), im: F32.max_value() }
  toward = 1.0.atan() - channel.rotation - F64(at) * channel.drift
  if min(toward.cos().abs(), toward.sin().abs()) < 0.01 { return }

  scores = scores_of(grid, measure_burst(0, grid, burst, follow_drift: true), burst)
  expect_corner(grid, scores, point, toward)
}
