// Joins the lemmas about one score to the ways in which `score_bits` scores a block.

part of scoring

spec fn scale_for(grid: Grid, estimate: Estimate) -> F64 {
  grid.mean_power().sqrt() / estimate.response.power()
}

spec fn weight_for(grid: Grid, estimate: Estimate) -> F32 {
  F32(4.0 * F64(steps_per_nat) * estimate.snr() / grid.mean_power())
}

spec fn is_equalized(points: [Sample], response: Sample, scale: F64, positions: Positions) -> Bool {
  points.size == 32 and every k in 0..64 {
    identical(positions[k], F32(exact_place(points[k % 32], response, scale, k < 32)))
  }
}

// In these two, the words for the first `done` depths have been written.
spec fn are_scored_in_full(
  positions: Positions,
  bits: Int,
  done: Int,
  weight: F32,
  words: [i8],
) -> Bool {
  done <= bits <= 6 and words.size == 64 * bits and every depth in 0..done {
    every k in 0..64 {
      words[64 * depth + k]
        == rounded(full_steps(folded(positions[k], bits, depth), bits, depth, weight))
    }
  }
}

spec fn are_labels_scored(labels: [u8; coordinates], bits: Int, done: Int, words: [i8]) -> Bool {
  done <= bits <= 6 and words.size == 64 * bits and every depth in 0..done {
    every k in 0..64 {
      words[64 * depth + k] == if has_bit(labels[k], bits - 1 - depth) { 127 } else { -127 }
    }
  }
}

proof fn full_scores_are_plain(
  grid: Grid,
  estimate: Estimate,
  points: [Sample],
  positions: Positions,
  words: [i8],
) {
  spec bits = grid.bits_per_axis
  spec scale = scale_for(grid, estimate)
  spec weight = weight_for(grid, estimate)

  require grid is not :off,
    is_equalized(points, estimate.response, scale, positions),
    are_scored_in_full(positions, bits, bits, weight, words)

  claim has_plain_scores(grid, estimate, points, words)

  spec sharpness = sharpness_of(grid, estimate)
  prove every depth in 0..bits {
    every k in 0..64 {
      if is_covered(estimate, points[k % 32]) {
        is_plain_score(
          words[64 * depth + k],
          bits,
          depth,
          in_grid_units(grid, estimate.response, points[k % 32], k < 32),
          sharpness,
        )
      }
    }
  } by {
    covered(grid, estimate, points[k % 32], k < 32)
    full_score(
      bits,
      depth,
      in_grid_units(grid, estimate.response, points[k % 32], k < 32),
      weight,
      sharpness,
    )
  }
}

proof fn drifting_scores_are_plain(
  grid: Grid,
  estimate: Estimate,
  drift: F64,
  block: Int,
  points: [Sample],
  positions: Positions,
  words: [i8],
) {
  spec bits = grid.bits_per_axis
  spec weight = weight_for(grid, estimate)

  require grid is not :off,
    points.size == 32,
    are_scored_in_full(positions, bits, bits, weight, words)
  require every k in 0..64 {
    identical(positions[k], F32(without_drift(grid, estimate.response, drift, block, points, k)))
  }

  claim has_plain_drifting_scores(grid, estimate, drift, block, points, words)

  spec sharpness = sharpness_of(grid, estimate)
  if 1e-48 <= estimate.response.power() <= 1e78 and estimate.snr() > 0.0 {
    weight_is_close(grid, estimate.snr())
    prove every depth in 0..bits {
      every k in 0..64 {
        spec x = without_drift(grid, estimate.response, drift, block, points, k)
        if x.abs() <= 6000.0 {
          is_plain_score(words[64 * depth + k], bits, depth, x, sharpness)
        }
      }
    } by {
      full_score(
        bits,
        depth,
        without_drift(grid, estimate.response, drift, block, points, k),
        weight,
        sharpness,
      )
    }
  }
}

proof fn shortcut_is_plain(
  grid: Grid,
  estimate: Estimate,
  points: [Sample],
  labels: [u8; coordinates],
  words: [i8],
) {
  spec bits = grid.bits_per_axis
  spec weight = weight_for(grid, estimate)
  spec ruler = Ruler.new(grid, estimate.response, scale_for(grid, estimate), 127 / weight)

  require grid is not :off,
    weight >= 220.0,
    points.size == 32,
    are_labels_scored(labels, bits, bits, words)
  require every k in 0..64 {
    ruler.is_clear(ruler.reading(points[k % 32], k < 32), labels[k])
  }

  claim has_plain_scores(grid, estimate, points, words)

  prove every depth in 0..bits {
    every k in 0..64 {
      if is_covered(estimate, points[k % 32]) {
        is_plain_score(
          words[64 * depth + k],
          bits,
          depth,
          in_grid_units(grid, estimate.response, points[k % 32], k < 32),
          sharpness_of(grid, estimate),
        )
      }
    }
  } by {
    label_is_plain(grid, estimate, points[k % 32], k < 32, labels[k], depth)
  }
}

proof fn label_is_plain(
  grid: Grid,
  estimate: Estimate,
  sample: Sample,
  is_re: Bool,
  label: u8,
  depth: Int,
) {
  spec bits = grid.bits_per_axis
  spec scale = scale_for(grid, estimate)
  spec weight = weight_for(grid, estimate)
  spec ruler = Ruler.new(grid, estimate.response, scale, 127 / weight)
  spec reading = ruler.reading(sample, is_re)

  require 0 <= depth < bits,
    weight >= 220.0,
    is_covered(estimate, sample),
    ruler.is_clear(reading, label)

  spec x = in_grid_units(grid, estimate.response, sample, is_re)
  spec score = if has_bit(label, bits - 1 - depth) { i8(127) } else { i8(-127) }
  claim is_plain_score(score, bits, depth, x, sharpness_of(grid, estimate))

  covered(grid, estimate, sample, is_re)
  clearance_is_enough(weight)
  ruling.clear_is_inside(grid, estimate.response, scale, 127 / weight, sample, is_re, label)
  clear_score(
    bits,
    depth,
    ruling.cell_at(reading),
    x,
    F64(127 / weight),
    weight,
    sharpness_of(grid, estimate),
  )
}

proof fn clearance_is_enough(weight: F32) {
  require 220.0 <= weight <= 8.2e6

  spec clearance = 127 / weight
  claim 0.0 <= clearance <= 0.6
    and 1e-6 <= F64(clearance) <= 1.0
    and F64(clearance) * F64(weight) >= 126.99
}

// What the other lemmas need of a sample and an estimate.
proof fn covered(grid: Grid, estimate: Estimate, sample: Sample, is_re: Bool) {
  require grid is not :off, is_covered(estimate, sample)

  spec scale = scale_for(grid, estimate)
  spec x = in_grid_units(grid, estimate.response, sample, is_re)
  claim is_moderate(sample, estimate.response, scale)
  claim identical(x, exact_place(sample, estimate.response, scale, is_re)) and x.abs() <= 6000.0
  claim is_weight(weight_for(grid, estimate), sharpness_of(grid, estimate))
    and is_in_reach(grid.bits_per_axis, sharpness_of(grid, estimate))

  weight_is_close(grid, estimate.snr())
  moderate(sample, estimate.response, grid.mean_power().sqrt())
  ruling.place_is_bounded(sample, estimate.response, scale, is_re)
}

proof fn weight_is_close(grid: Grid, snr: F64) {
  require grid is not :off, 0.0 <= snr <= 1.001e6

  spec power = grid.mean_power()
  claim 1.0 <= power.sqrt() <= 52.3 by { cases grid }
  claim is_weight(F32(4.0 * F64(4) * snr / power), snr / power) by { cases grid }
  claim is_in_reach(grid.bits_per_axis, snr / power) by { cases grid }
}

proof fn moderate(sample: Sample, response: Sample, root: F64) {
  spec power = response.power()
  spec gain = power.sqrt()

  require 1e-18 <= power <= 1e18,
    1.0 <= root <= 52.3,
    F64(sample.re).abs() <= 50.0 * gain,
    F64(sample.im).abs() <= 50.0 * gain

  claim is_moderate(sample, response, root / power)

  parts_are_under_gain(response.re, response.im)

  // The sample's `re` part is multiplied by each part of the response.
  small(sample.re, response.re, gain, power, root)
  small(sample.re, response.im, gain, power, root)

  // The same goes for its `im` part.
  small(sample.im, response.re, gain, power, root)
  small(sample.im, response.im, gain, power, root)
}

proof fn parts_are_under_gain(a: F32, b: F32) {
  spec power = F64(a) * F64(a) + F64(b) * F64(b)
  spec gain = power.sqrt()

  require 1e-18 <= power <= 1e18

  claim F64(a).abs() <= 1.001 * gain
  claim F64(b).abs() <= 1.001 * gain
  claim 9e-10 <= gain <= 1.01e9 and 0.999 * gain * gain <= power
}

proof fn small(part: F32, by: F32, gain: F64, power: F64, root: F64) {
  require 9e-10 <= gain <= 1.01e9,
    1e-18 <= power <= 1e18,
    0.999 * gain * gain <= power,
    1.0 <= root <= 52.3
  require F64(by).abs() <= 1.001 * gain, F64(part).abs() <= 50.0 * gain
  claim ruling.is_small(part, by, root / power) by { cases part >= 0.0 }

  prove part.abs() <= 1e11 and by.abs() <= 1.1e9
}

proof fn halves(shift: Int) {
  require 0 <= shift <= 4
  claim identical(F32(1 << (shift + 1)) * 0.5, F32(1 << shift))
}
